// A shelter and its outlook, in one value. What's worked out from both takes this, and so can't be
// given the outlook of another shelter.
import ../rules/answer { days_left, feeds_everyone, gives_everyone }
import ../rules/barn { Weight, given_to }
import ../rules/outlook { Outlook, outlook_of }
import ../rules/part_rations { one_percent }
import ./shelter { Shelter, is_herd_of }

pub type Forecast { pub readonly shelter: Shelter, pub readonly outlook: Outlook }
  claim is_herd_of(@outlook.herd, @shelter)

pub fn Forecast.new(shelter: Shelter) -> Forecast {
  spec rations = result.outlook.rations
  claim result.shelter == shelter

  // Nobody goes hungry beside feed: whatever part of a day could be given to everyone, is.
  claim every percent in 0..=100 {
    every other: List<List<Weight>> {
      if gives_everyone(rations.barn, other, percent) {
        gives_everyone(rations.barn, rations.amounts, percent)
      }
    }
  }

  outlook = outlook_of(shelter.herd())
  prove every need in outlook.rations.barn.needs { need == 100 * one_percent(need) }
  prove every percent in 0..=100 {
    every other: List<List<Weight>> {
      if gives_everyone(outlook.rations.barn, other, percent) {
        gives_everyone(outlook.rations.barn, outlook.rations.amounts, percent)
      }
    }
  } by {
    no_sharing_gives_everyone_more(outlook, percent, other)
  }

  Forecast { shelter, outlook }
}

// A sharing that gave everyone more than the lowest percent would last a hundredth of a day longer
// than the plan of percents, which none can.
proof fn no_sharing_gives_everyone_more(outlook: Outlook, percent: Int, other: [List<Weight>]) {
  spec barn = outlook.rations.barn

  require 0 <= percent <= 100 and every need in barn.needs { need == 100 * one_percent(need) }

  claim if gives_everyone(barn, other, percent) {
    gives_everyone(barn, outlook.rations.amounts, percent)
  }

  small = outlook.percents.shares.barn
  if gives_everyone(barn, other, percent) {
    if days_left(outlook.percents) is some(lowest) and lowest < percent {
      prove every group in 0..barn.needs.size {
        given_to(small, other, group) >= (lowest + 1) * small.needs[group]
      }

      prove feeds_everyone(small, other, lowest + 1)
    }

    prove every own in outlook.percents.days { (own else percent) >= percent }
  }
}
