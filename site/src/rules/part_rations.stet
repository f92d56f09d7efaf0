// A group with no whole day of feed gets a percent of one. The percents are the days of a second
// plan, which has just the parts with no whole day, and a hundredth of a day in place of a day.
import ./allotment { Allotment }
import ./answer { ending_by }
import ./barn { Band, Barn, Weight, amount_at, given_to, needed, taken_from }
import ./herd { Herd, is_parts_of }
import ./lack { lack_of, need_of, stock_for, those_that_end_lack_the_most }
import ./plan { Plan }
import ./rations { puts_the_short_first, rations_of }

// This is exact for any need that can be entered, since those have only two decimals.
pub fn one_percent(need: Weight) -> Weight {
  claim need <= 100 * result < need + 100

  need.ceil_div(100)
}

// The limit doesn't shrink with a part ration, so the allowance has the first of what the group
// eats, and the remainder has only what's beyond that.
pub fn band_of(herd: Herd, part: Size) -> Band {
  require part < 2 * herd.limits.size

  group = herd.group_of(part)
  allowance = herd.allowance(group)
  if part == herd.remainder_of(group) { Band { skip: allowance } } else { Band { most: allowance } }
}

pub spec fn is_in_percents(small: Barn, plan: Plan, herd: Herd) -> Bool {
  barn = plan.shares.barn
  is_parts_of(barn, herd)
    and small.stocks == barn.stocks
    and small.suits == barn.suits
    and small.bands.size == barn.needs.size
    and every part, days in plan.days {
      small.bands[part] == band_of(herd, part)
        and small.needs[part]
          == if days == 0 { one_percent(herd.barn.needs[herd.group_of(part)]) } else { 0 }
    }
}

// An allowance that has a whole day is left out, since it can give all that a part ration may take.
pub fn plan_percents(herd: Herd, plan: Plan) -> Plan {
  proved require is_parts_of(plan.shares.barn, herd)
  claim is_in_percents(result.shares.barn, plan, herd)
  claim every percent in result.days { (percent else 0) < 100 }

  needs = List<Weight>.filled_by(plan.days.size, part => if plan.days[part] == 0 {
    one_percent(herd.barn.needs[herd.group_of(part)])
  } else {
    0
  })

  bands = List.filled_by(plan.days.size, part => band_of(herd, part))
  percents = Plan(Barn { ..plan.shares.barn, needs, bands })
  proof no_part_is_a_whole_day(herd, plan, percents)
  percents
}

// The parts under 100% lack as much for a day as all those with no whole day do, so they're the
// same parts.
proof fn no_part_is_a_whole_day(herd: Herd, plan: Plan, percents: Plan) {
  require is_in_percents(percents.shares.barn, plan, herd)
  claim every percent in percents.days { (percent else 0) < 100 }

  (barn, small) = (plan.shares.barn, percents.shares.barn)
  (short, under) = (ending_by(plan, 0), ending_by(percents, 99))
  those_that_end_lack_the_most(plan, 0)
  those_that_end_lack_the_most(percents, 99)
  prove stock_for(small, short) == stock_for(barn, short)
  prove need_of(barn, short, 1) - need_of(barn, under, 1)
    <= need_of(small, short, 100) - need_of(small, under, 100)

  // No set lacks more for 100% than those that end under it.
  prove lack_of(small, short, 100) <= lack_of(small, under, 100)
  prove lack_of(barn, under, 1) == lack_of(barn, short, 1)
}

// Each part's whole days, or else its percent of one. The two never draw on the same feed, since
// all that a part with no whole day may eat is kept for it.
pub fn all_rations(herd: Herd, plan: Plan, percents: Plan) -> Allotment {
  proved require is_in_percents(percents.shares.barn, plan, herd)
  spec barn = plan.shares.barn
  claim result.barn == barn and puts_the_short_first(result, plan.days)
  claim puts_the_short_first(result, percents.days)
  claim every part, need in barn.needs {
    given_to(barn, result.amounts, part)
      == (plan.days[part] else 0) * need
        + needed(percents.shares.barn, part, percents.days[part] else 0)
  }

  var rations = rations_of(plan)
  in_percents = rations_of(percents)
  prove every part in 0..barn.needs.size {
    every feed in 0..barn.stocks.size {
      if plan.days[part] == 0 {
        rations.amounts[part][feed] == 0
      } else {
        in_percents.amounts[part][feed] == 0
      }
    }
  } by {
    prove amount_at(rations.amounts, part, feed) <= given_to(barn, rations.amounts, part)
    prove amount_at(in_percents.amounts, part, feed)
      <= given_to(in_percents.barn, in_percents.amounts, part)
  }

  prove every feed in 0..barn.stocks.size {
    if any part in 0..barn.needs.size { plan.days[part] == 0 and barn.suits[part][feed] } {
      taken_from(barn, rations.amounts, feed) == 0
    } else {
      taken_from(in_percents.barn, in_percents.amounts, feed) == 0
    }
  }

  rations.add(in_percents)
  rations
}
