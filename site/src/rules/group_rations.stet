// Puts each group's two parts back together. An allowance may outlast its remainder, so it's cut
// down to what the group eats in its own days, or in its part ration.
import ./allotment { Allotment }
import ./barn { Weight, given_to }
import ./herd { Herd, limited_in }
import ./part_rations { all_rations, band_of, is_in_percents, one_percent }
import ./plan { Days, Plan }
import ./rations { cut_to }

// The percent of a day's need that a group gets, or none unless it needs feed and has no whole day.
pub fn percent_of(herd: Herd, percents: Plan, group: Size) -> Days? {
  require group < herd.limits.size and percents.days.size == 2 * herd.limits.size

  own = try percents.days[group]
  min(own, percents.days[herd.allowance_of(group)] else own)
}

// Returns the groups' rations, and what's kept of each feed for the allowances' later whole days.
pub fn group_rations(herd: Herd, plan: Plan, percents: Plan) -> (Allotment, List<Weight>) {
  proved require is_in_percents(percents.shares.barn, plan, herd)

  all = all_rations(herd, plan, percents)
  own = cut_to(all, List<Weight>.filled_by(plan.days.size, part => {
    all.total(part) - later_days(herd, plan, part) * all.barn.needs[part]
  }))

  eaten = cut_to(own, List.filled_by(plan.days.size, part => eaten_by(herd, plan, percents, part)))
  kept = List<Weight>.filled_by(herd.barn.stocks.size, feed => own.left(feed) - all.left(feed))
  (joined(herd, eaten), kept)
}

// The whole days that a part has after its group's. A part ration takes up the first day.
fn later_days(herd: Herd, plan: Plan, part: Size) -> Days {
  max((plan.days[part] else 0) - max(plan.days[herd.group_of(part)] else 0, 1), 0)
}

fn eaten_by(herd: Herd, plan: Plan, percents: Plan, part: Size) -> Weight {
  group = herd.group_of(part)
  match percent_of(herd, percents, group) {
    some(percent) => band_of(herd, part).slice(percent * one_percent(herd.barn.needs[group]))
    none => (plan.days[group] else 0) * plan.shares.barn.needs[part]
  }
}

fn joined(herd: Herd, parts: Allotment) -> Allotment {
  Allotment.of(herd.barn, List.filled_by(herd.limits.size, group => {
    (remainder, allowance) = (parts.amounts[group], parts.amounts[herd.allowance_of(group)])
    List<Weight>.filled_by(remainder.size, feed => remainder[feed] + allowance[feed])
  }))
}
