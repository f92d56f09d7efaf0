// Puts each group's two parts back together. An allowance may outlast its remainder, so it's cut
// down to what the group eats in its own days, or in its part ration. `plan`, `percents` and
// `parts` are by part, and `amounts` is by group.
import ./allotment { Allotment }
import ./barn { Weight, given_to, sliced, taken_from }
import ./group_proofs {
  a_group_has_its_days, a_group_keeps_to_its_limit, a_group_reaches_its_limit,
  a_part_has_what_it_eats, joined_parts_are_allowed, the_order_is_kept,
}
import ./herd { Herd, is_parts_of, limited_in }
import ./part_rations { all_rations, band_of, is_in_percents, one_percent }
import ./plan { Days, Plan }
import ./rations { cut_to }

// A group lasts as long as its remainder, since its allowance never ends first.
pub fn days_of(herd: Herd, plan: Plan, group: Size) -> Days? {
  require group < herd.limits.size and plan.days.size == 2 * herd.limits.size

  plan.days[herd.remainder_of(group)]
}

// The percent of a day's need that a group gets, or none unless it needs feed and has no whole day.
pub fn percent_of(herd: Herd, percents: Plan, group: Size) -> Days? {
  require group < herd.limits.size and percents.days.size == 2 * herd.limits.size

  own = try percents.days[herd.remainder_of(group)]
  min(own, percents.days[herd.allowance_of(group)] else own)
}

pub spec fn are_rations(herd: Herd, plan: Plan, percents: Plan, amounts: [List<Weight>]) -> Bool {
  puts_the_worst_fed_first(herd, plan, percents, amounts) and every group in 0..herd.limits.size {
    has_its_days(herd, plan, percents, amounts, group)
      and (if is_exact(herd, plan, group) { keeps_to_its_limit(herd, plan, amounts, group) })
      and if outlasts_its_group(herd, plan, percents, group) {
        is_at_limit(herd, plan, amounts, group)
      }
  }
}

// The group has whole days, or a need whose percents aren't rounded up. Every need that can be
// entered is like that, so a Forecast keeps to the limits with no exception.
pub spec fn is_exact(herd: Herd, plan: Plan, group: Size) -> Bool {
  days_of(herd, plan, group) != 0
    or herd.barn.needs[group] == 100 * one_percent(herd.barn.needs[group])
}

// The group has exactly its own days of need, or its part ration.
pub spec fn has_its_days(
  herd: Herd,
  plan: Plan,
  percents: Plan,
  amounts: [List<Weight>],
  group: Size,
) -> Bool {
  need = herd.barn.needs[group]
  given_to(herd.barn, amounts, group)
    == (days_of(herd, plan, group) else 0) * need
      + (percent_of(herd, percents, group) else 0) * one_percent(need)
}

// It has no more limited feed than its limit for those days. A part ration is for one day.
pub spec fn keeps_to_its_limit(
  herd: Herd,
  plan: Plan,
  amounts: [List<Weight>],
  group: Size,
) -> Bool {
  limited_in(herd, amounts, group) <= max(days_of(herd, plan, group) else 0, 1) * herd.limits[group]
}

// It has all of its limit on each of those days, or too much of it for one more percent.
pub spec fn is_at_limit(herd: Herd, plan: Plan, amounts: [List<Weight>], group: Size) -> Bool {
  (limited, limit) = (limited_in(herd, amounts, group), herd.limits[group])
  if days_of(herd, plan, group) == 0 {
    limited + one_percent(herd.barn.needs[group]) > limit
  } else {
    limited == (days_of(herd, plan, group) else 0) * limit
  }
}

// The group's allowance goes on after its remainder has ended, or needs nothing.
pub spec fn outlasts_its_group(herd: Herd, plan: Plan, percents: Plan, group: Size) -> Bool {
  (remainder, allowance) = (herd.remainder_of(group), herd.allowance_of(group))
  herd.is_divided(group)
    and (plan.days[allowance] != plan.days[remainder]
      or (percents.days[allowance] else 0) > (percents.days[remainder] else 0))
}

// No group eats a feed that a part with fewer days, or a lower percent, could have had.
pub spec fn puts_the_worst_fed_first(
  herd: Herd,
  plan: Plan,
  percents: Plan,
  amounts: [List<Weight>],
) -> Bool {
  every eater in 0..herd.limits.size {
    every part in 0..plan.days.size {
      every feed in 0..herd.barn.stocks.size {
        if amounts[eater][feed] > 0 and plan.shares.barn.suits[part][feed] {
          (if plan.days[part] is some(last) {
            days_of(herd, plan, eater) is some(own) and own <= last
          })
            and if percents.days[part] is some(last) {
              percent_of(herd, percents, eater) is some(own) and own <= last
            }
        }
      }
    }
  }
}

// Returns the groups' rations, and what's kept of each feed for the allowances' later whole days.
pub fn group_rations(herd: Herd, plan: Plan, percents: Plan) -> (Allotment, List<Weight>) {
  proved require is_in_percents(percents.shares.barn, plan, herd)
  proved require every percent in percents.days { (percent else 0) < 100 }
  claim result.0.barn == herd.barn and are_rations(herd, plan, percents, result.0.amounts)
  claim result.1.size == herd.barn.stocks.size
  claim every feed, kept in result.1 {
    taken_from(herd.barn, result.0.amounts, feed) + kept <= herd.barn.stocks[feed]
  }

  all = all_rations(herd, plan, percents)
  own = cut_to(all, List<Weight>.filled_by(plan.days.size, part => {
    all.total(part) - later_days(herd, plan, part) * all.barn.needs[part]
  }))

  prove every part in 0..plan.days.size {
    eaten_in(herd, plan, percents, part) <= given_to(own.barn, own.amounts, part)
  } by {
    a_part_has_what_it_eats(herd, plan, percents, part)
  }

  eaten = cut_to(own, List.filled_by(plan.days.size, part => eaten_by(herd, plan, percents, part)))
  kept = List<Weight>.filled_by(herd.barn.stocks.size, feed => own.left(feed) - all.left(feed))
  rations = joined(herd, eaten)
  proof joined_parts_are_allowed(herd, eaten, rations.amounts)
  prove every feed in 0..kept.size {
    taken_from(eaten.barn, eaten.amounts, feed) <= taken_from(own.barn, own.amounts, feed)
  }

  proof the_order_is_kept(herd, plan, percents, eaten, rations.amounts)
  prove every group in 0..herd.limits.size {
    has_its_days(herd, plan, percents, rations.amounts, group)
      and (if is_exact(herd, plan, group) {
        keeps_to_its_limit(herd, plan, rations.amounts, group)
      })
      and if outlasts_its_group(herd, plan, percents, group) {
        is_at_limit(herd, plan, rations.amounts, group)
      }
  } by {
    a_group_has_its_days(herd, plan, percents, eaten, rations.amounts, group)
    a_group_keeps_to_its_limit(herd, plan, percents, eaten, rations.amounts, group)
    if outlasts_its_group(herd, plan, percents, group) {
      a_group_reaches_its_limit(herd, plan, percents, eaten, rations.amounts, group)
    }
  }

  (rations, kept)
}

// The whole days that a part has after its group's. A part ration takes up the first day.
pub fn later_days(herd: Herd, plan: Plan, part: Size) -> Days {
  require part < plan.days.size == 2 * herd.limits.size

  max((plan.days[part] else 0) - max(days_of(herd, plan, herd.group_of(part)) else 0, 1), 0)
}

// What a part eats in its group's whole days, or in its part ration.
pub spec fn eaten_in(herd: Herd, plan: Plan, percents: Plan, part: Size) -> Int {
  group = herd.group_of(part)
  match percent_of(herd, percents, group) {
    some(percent) => sliced(band_of(herd, part), percent * one_percent(herd.barn.needs[group]))
    none => (days_of(herd, plan, group) else 0) * plan.shares.barn.needs[part]
  }
}

fn eaten_by(herd: Herd, plan: Plan, percents: Plan, part: Size) -> Weight {
  proved require is_in_percents(percents.shares.barn, plan, herd) and part < plan.days.size
  claim result == eaten_in(herd, plan, percents, part)

  group = herd.group_of(part)
  match percent_of(herd, percents, group) {
    some(percent) => band_of(herd, part).slice(percent * one_percent(herd.barn.needs[group]))
    none => (days_of(herd, plan, group) else 0) * plan.shares.barn.needs[part]
  }
}

pub spec fn is_joined(amounts: [List<Weight>], parts: Allotment, herd: Herd) -> Bool {
  (groups, feeds) = (herd.limits.size, herd.barn.stocks.size)
  amounts.size == groups and every group in 0..groups {
    amounts[group].size == feeds and every feed in 0..feeds {
      amounts[group][feed]
        == parts.amounts[herd.remainder_of(group)][feed]
          + parts.amounts[herd.allowance_of(group)][feed]
    }
  }
}

fn joined(herd: Herd, parts: Allotment) -> Allotment {
  proved require is_parts_of(parts.barn, herd)
  claim result.barn == herd.barn and is_joined(result.amounts, parts, herd)

  amounts = List.filled_by(herd.limits.size, group => {
    (remainder, allowance) =
      (parts.amounts[herd.remainder_of(group)], parts.amounts[herd.allowance_of(group)])
    List<Weight>.filled_by(remainder.size, feed => remainder[feed] + allowance[feed])
  })

  proof joined_parts_are_allowed(herd, parts, amounts)
  Allotment.of(herd.barn, amounts)
}
