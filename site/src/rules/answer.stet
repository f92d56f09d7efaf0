// How long a plan feeds everyone. `outlook_of` makes that the page's answer.
import ./allotment { hold_all_they_may_eat }
import ./barn { Barn, Weight, given_to, is_allowed, needed }
import ./lack { no_sharing_outlasts_the_plan }
import ./plan { Days, Plan }

pub spec fn feeds_everyone(barn: Barn, amounts: [List<Weight>], days: Int) -> Bool {
  is_allowed(barn, amounts) and every part in 0..barn.needs.size {
    given_to(barn, amounts, part) >= needed(barn, part, days)
  }
}

// The days on which every part is fully fed, or none if nobody needs any feed.
pub fn days_left(plan: Plan) -> Days? {
  spec barn = plan.shares.barn
  claim (result is none) == every need in barn.needs { need == 0 }
  claim if result is some(days) { feeds_everyone(barn, plan.shares.amounts, days) }

  // This knows nothing of limits, and is for request_proofs.stet, which adds to a plan's shares.
  // `outlook_of` claims the same of every sharing within the limits.
  claim if result is some(days) {
    every other: List<List<Weight>> { not feeds_everyone(barn, other, days + 1) }
  }

  days = try least(plan.days)
  prove every other: List<List<Weight>> { not feeds_everyone(barn, other, days + 1) } by {
    no_sharing_outlasts_the_plan(plan, days, other)
  }

  days
}

pub fn least(all_days: [Days?]) -> Days? {
  claim (result is none) == every days in all_days { days is none }
  claim if result is some(fewest) {
    all_days.has(fewest) and every days in all_days { (days else fewest) >= fewest }
  }

  all_days.filter_map(days => days).min()
}

// Says, of each part, whether it's fed for no more than `last` days.
pub fn ending_by(plan: Plan, last: Int) -> List<Bool> {
  claim result.size == plan.days.size
  claim every part, days in plan.days { result[part] == (days is some(own) and own <= last) }
  claim hold_all_they_may_eat(plan.shares, result)

  plan.days.map(days => days is some(own) and own <= last)
}
