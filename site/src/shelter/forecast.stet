// A shelter and its outlook, in one value. What's worked out from both takes this, and so can't be
// given the outlook of another shelter.
import ../rules/answer { days_left, ending_by }
import ../rules/barn { Weight, added_stock, given_to, needed }
import ../rules/herd { gives_within_limits, limited_in, usable }
import ../rules/lack { those_that_end_lack_the_most }
import ../rules/limit_bound { covers_its_parts, parts_lack_at_most_what_is_added }
import ../rules/outlook { Outlook, fewer_days_fit, outlook_of }
import ../rules/part_rations { one_percent }
import ./shelter { Shelter, is_herd_of }

pub type Forecast { pub readonly shelter: Shelter, pub readonly outlook: Outlook }
  claim is_herd_of(@outlook.herd, @shelter)
  claim is_within_limits(@outlook, @shelter)

// No animal has more of its limited feeds in a day than its limit. A part ration is for one day.
pub spec fn is_within_limits(outlook: Outlook, shelter: Shelter) -> Bool {
  every at, group in shelter.groups {
    limited_in(outlook.herd, outlook.rations.amounts, at)
      <= max(outlook.own_days[at] else 0, 1) * group.limit()
  }
}

pub fn Forecast.new(shelter: Shelter) -> Forecast {
  spec herd = result.outlook.herd
  claim result.shelter == shelter

  // Nobody goes hungry beside feed: whatever part of a day could be given to everyone within the
  // limits, is.
  claim every percent in 0..=100 {
    every other: List<List<Weight>> {
      if gives_within_limits(herd, other, percent) {
        gives_within_limits(herd, result.outlook.rations.amounts, percent)
      }
    }
  }

  outlook = outlook_of(shelter.herd())
  prove every percent in 0..=100 {
    every other: List<List<Weight>> {
      if gives_within_limits(outlook.herd, other, percent) {
        gives_within_limits(outlook.herd, outlook.rations.amounts, percent)
      }
    }
  } by {
    no_sharing_gives_everyone_more(outlook, percent, other)
    the_rations_give_the_lowest(outlook, percent)
  }

  Forecast { shelter, outlook }
}

// A sharing that gave everyone more than the lowest percent would have what the parts that end
// there lack.
proof fn no_sharing_gives_everyone_more(outlook: Outlook, percent: Int, other: [List<Weight>]) {
  spec herd = outlook.herd

  require every need in herd.barn.needs { need == 100 * one_percent(need) }
  require gives_within_limits(herd, other, percent)

  claim every own in outlook.percents.days { (own else percent) >= percent }

  small = outlook.percents.shares.barn
  if days_left(outlook.percents) is some(lowest) and lowest < percent {
    prove every group in 0..herd.limits.size {
      covers_its_parts(herd, small, other, group, lowest + 1)
    } by {
      (step, allowance) = (one_percent(herd.barn.needs[group]), herd.allowance(group))
      eaten = (lowest + 1) * step
      prove eaten <= percent * step <= usable(herd, other, group, 1)
      prove limited_in(herd, other, group) <= given_to(herd.barn, other, group)
      prove needed(small, herd.remainder_of(group), lowest + 1) <= max(eaten - allowance, 0)
      prove needed(small, herd.allowance_of(group), lowest + 1) <= min(eaten, allowance)
    }

    short = ending_by(outlook.percents, lowest)
    those_that_end_lack_the_most(outlook.percents, lowest)
    parts_lack_at_most_what_is_added(herd, small, short, lowest + 1, herd.barn, other)
    prove added_stock(herd.barn, herd.barn) == 0
  }
}

proof fn the_rations_give_the_lowest(outlook: Outlook, percent: Int) {
  spec herd = outlook.herd

  require 0 <= percent <= 100 and every need in herd.barn.needs { need == 100 * one_percent(need) }
  require every own in outlook.percents.days { (own else percent) >= percent }

  claim gives_within_limits(herd, outlook.rations.amounts, percent)

  amounts = outlook.rations.amounts
  prove every group, need in herd.barn.needs {
    100 * usable(herd, amounts, group, 1) >= percent * need
  } by {
    (given, limited) = (given_to(herd.barn, amounts, group), limited_in(herd, amounts, group))
    if outlook.part_ration(group) is some(own) {
      prove usable(herd, amounts, group, 1) == own * one_percent(need)
      prove percent * need <= own * need <= own * (100 * one_percent(need))
    } else if outlook.own_days[group] is some(own) {
      fewer_days_fit(given, limited, need, herd.limits[group], own, 1)
    }
  }
}
