// The page's answer, and the proof that it's the greatest that any sharing of the stock could give.
import ./barn { Barn, Weight, given_to, is_allowed, needed }
import ./bound { hold_all_they_may_eat, only_stock_gives_more, none_gains_alone }
import ./plan { Days, Plan }

pub spec fn feeds_everyone(barn: Barn, amounts: [List<Weight>], days: Int) -> Bool {
  is_allowed(barn, amounts) and every group in 0..barn.needs.size {
    given_to(barn, amounts, group) >= needed(barn, group, days)
  }
}

// The days on which every group is fully fed, or none if nobody needs any feed.
pub fn days_left(plan: Plan) -> Days? {
  spec barn = plan.shares.barn
  claim (result is none) == every need in barn.needs { need == 0 }
  claim if result is some(days) { feeds_everyone(barn, plan.shares.amounts, days) }
  claim if result is some(days) {
    every other: List<List<Weight>> { not feeds_everyone(barn, other, days + 1) }
  }

  days = try least(plan.days)
  prove every other: List<List<Weight>> { not feeds_everyone(barn, other, days + 1) } by {
    one_more_day_is_too_many(plan, days, other)
  }

  days
}

pub fn least(all_days: [Days?]) -> Days? {
  claim (result is none) == every days in all_days { days is none }
  claim if result is some(fewest) {
    all_days.has(fewest) and every days in all_days { (days else fewest) >= fewest }
  }

  all_days.filter_map(days => days).min()
}

// Says, of each group, whether it's fed for no more than `last` days.
pub fn ending_by(plan: Plan, last: Int) -> List<Bool> {
  claim result.size == plan.days.size
  claim every group, days in plan.days { result[group] == (days is some(own) and own <= last) }
  claim hold_all_they_may_eat(plan.shares, result)

  plan.days.map(days => days is some(own) and own <= last)
}

// The groups that run short first hold all that they may eat, and it isn't enough for another day.
proof fn one_more_day_is_too_many(plan: Plan, days: Days, other: [List<Weight>]) {
  require plan.days.has(days)

  spec barn = plan.shares.barn
  claim not feeds_everyone(barn, other, days + 1)

  if feeds_everyone(barn, other, days + 1) {
    short = ending_by(plan, days)
    only_stock_gives_more(plan.shares, short, barn, other)

    // Another day would take at least what each of them has, and they can't have more between them.
    prove every group in 0..short.size {
      if short[group] {
        given_to(barn, plan.shares.amounts, group) <= given_to(barn, other, group)
      }
    }

    // So each has just what it had, and for one of them that's too little.
    prove every group in 0..short.size {
      not short[group] or given_to(barn, plan.shares.amounts, group) >= given_to(barn, other, group)
    } by {
      if short[group] {
        none_gains_alone(barn, plan.shares.amounts, other, short, group)
      }
    }
  }
}
