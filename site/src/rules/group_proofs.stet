// Why what's true of the parts' rations is true of the groups'. Nothing here is ever run.
import ./allotment { Allotment }
import ./barn { Weight, amount_at, given_to, is_allowed, needed, taken_from }
import ./group_rations {
  days_of, eaten_in, has_its_days, is_at_limit, is_exact, is_joined, keeps_to_its_limit, later_days,
  outlasts_its_group, percent_of, puts_the_worst_fed_first,
}
import ./herd { Herd, is_parts_of, limited_at, limited_in }
import ./limit_bound { halves_add_up }
import ./part_rations { is_in_percents, one_percent }
import ./plan { Days, Plan, takes_in_rivals_on }
import ./rations { puts_the_short_first }

// An allowance may eat all that its remainder may, so it never ends first.
pub proof fn allowances_last(herd: Herd, plan: Plan) {
  require is_parts_of(plan.shares.barn, herd)
  claim every group in 0..herd.limits.size { is_no_shorter(herd, plan, group) }

  prove every group in 0..herd.limits.size { is_no_shorter(herd, plan, group) } by {
    (shares, remainder, allowance) =
      (plan.shares, herd.remainder_of(group), herd.allowance_of(group))
    if plan.days[allowance] is some(last) and plan.days[remainder] is some(own) and own > last {
      prove given_to(shares.barn, shares.amounts, remainder) > 0
      prove every feed in 0..shares.barn.stocks.size {
        amount_at(shares.amounts, remainder, feed) == 0
      }
    }
  }
}

pub spec fn is_no_shorter(herd: Herd, plan: Plan, group: Size) -> Bool {
  (remainder, allowance) = (herd.remainder_of(group), herd.allowance_of(group))
  (plan.days[remainder] is none) == (herd.barn.needs[group] == 0)
    and if plan.days[allowance] is some(last) { plan.days[remainder] is some(own) and own <= last }
}

// What a part eats is there to be eaten, after its later days have been set aside.
pub proof fn a_part_has_what_it_eats(herd: Herd, plan: Plan, percents: Plan, part: Size) {
  require is_in_percents(percents.shares.barn, plan, herd) and part < plan.days.size
  claim eaten_in(herd, plan, percents, part)
    <= ((plan.days[part] else 0) - later_days(herd, plan, part)) * plan.shares.barn.needs[part]
      + needed(percents.shares.barn, part, percents.days[part] else 0)

  allowances_last(herd, plan)
}

pub proof fn joined_parts_are_allowed(herd: Herd, parts: Allotment, amounts: [List<Weight>]) {
  require is_parts_of(parts.barn, herd) and is_joined(amounts, parts, herd)
  claim is_allowed(herd.barn, amounts)
  claim every feed in 0..herd.barn.stocks.size {
    taken_from(herd.barn, amounts, feed) == taken_from(parts.barn, parts.amounts, feed)
  }

  prove every feed in 0..herd.barn.stocks.size {
    taken_from(herd.barn, amounts, feed) == taken_from(parts.barn, parts.amounts, feed)
  } by {
    halves_add_up(herd.limits.size, part => amount_at(parts.amounts, part, feed))
  }
}

// `parts` has just what each part eats, and `amounts` has the same by group.
spec fn is_eaten(
  herd: Herd,
  plan: Plan,
  percents: Plan,
  parts: Allotment,
  amounts: [List<Weight>],
) -> Bool {
  is_in_percents(percents.shares.barn, plan, herd)
    and parts.barn == plan.shares.barn
    and is_joined(amounts, parts, herd)
    and puts_the_short_first(parts, plan.days)
    and puts_the_short_first(parts, percents.days)
    and (every percent in percents.days { (percent else 0) < 100 })
    and every part in 0..plan.days.size {
      given_to(parts.barn, parts.amounts, part) == eaten_in(herd, plan, percents, part)
    }
}

pub proof fn a_group_has_its_days(
  herd: Herd,
  plan: Plan,
  percents: Plan,
  parts: Allotment,
  amounts: [List<Weight>],
  group: Size,
) {
  require is_eaten(herd, plan, percents, parts, amounts) and group < herd.limits.size
  claim has_its_days(herd, plan, percents, amounts, group)

  (remainder, allowance) = (herd.remainder_of(group), herd.allowance_of(group))
  prove given_to(herd.barn, amounts, group)
    == given_to(parts.barn, parts.amounts, remainder)
      + given_to(parts.barn, parts.amounts, allowance)
  prove (percent_of(herd, percents, group) is not none) == (days_of(herd, plan, group) == 0)
}

pub proof fn a_group_keeps_to_its_limit(
  herd: Herd,
  plan: Plan,
  percents: Plan,
  parts: Allotment,
  amounts: [List<Weight>],
  group: Size,
) {
  require is_eaten(herd, plan, percents, parts, amounts) and group < herd.limits.size
  claim if is_exact(herd, plan, group) { keeps_to_its_limit(herd, plan, amounts, group) }

  (allowance, need, days) =
    (herd.allowance_of(group), herd.barn.needs[group], max(days_of(herd, plan, group) else 0, 1))
  if herd.is_divided(group) {
    prove every feed in 0..herd.barn.stocks.size {
      limited_at(herd, amounts, group, feed) <= amount_at(parts.amounts, allowance, feed)
    }

    prove limited_in(herd, amounts, group) <= given_to(parts.barn, parts.amounts, allowance)
    prove eaten_in(herd, plan, percents, allowance) <= days * herd.limits[group]
  } else if herd.limits[group] >= need and is_exact(herd, plan, group) {
    a_group_has_its_days(herd, plan, percents, parts, amounts, group)
    prove limited_in(herd, amounts, group) <= given_to(herd.barn, amounts, group)
    prove (percent_of(herd, percents, group) is not none) == (days_of(herd, plan, group) == 0)
    prove (percent_of(herd, percents, group) else 0) * one_percent(need) <= 100 * one_percent(need)
    prove given_to(herd.barn, amounts, group) <= days * need
    prove days * need <= days * herd.limits[group]
  } else if herd.limits[group] < need {
    prove every feed in 0..herd.barn.stocks.size { limited_at(herd, amounts, group, feed) == 0 }
  }
}

// An allowance that outlasts its remainder has left all the unlimited feed to it.
pub proof fn a_group_reaches_its_limit(
  herd: Herd,
  plan: Plan,
  percents: Plan,
  parts: Allotment,
  amounts: [List<Weight>],
  group: Size,
) {
  require is_eaten(herd, plan, percents, parts, amounts) and group < herd.limits.size
  require outlasts_its_group(herd, plan, percents, group)
  claim is_at_limit(herd, plan, amounts, group)

  (remainder, allowance) = (herd.remainder_of(group), herd.allowance_of(group))
  allowances_last(herd, plan)
  prove is_no_shorter(herd, plan, group)
  prove every feed in 0..herd.barn.stocks.size {
    limited_at(herd, amounts, group, feed) == amount_at(parts.amounts, allowance, feed)
  }

  prove limited_in(herd, amounts, group) == eaten_in(herd, plan, percents, allowance)
  if percents.days[remainder] is some(percent) {
    those_that_end_want_more(percents, remainder, percent)

    // The remainder has a share of the next percent, so that percent is beyond the limit.
    prove (percent + 1) * one_percent(herd.barn.needs[group]) > herd.limits[group]
  }
}

// One that needed nothing for the day after would be neither short of it nor anyone's rival.
proof fn those_that_end_want_more(plan: Plan, part: Size, last: Days) {
  require part < plan.days.size and plan.days[part] == last
  claim needed(plan.shares.barn, part, last + 1) > 0

  shares = plan.shares
  if needed(shares.barn, part, last + 1) <= 0 {
    prove every feed in 0..shares.barn.stocks.size { shares.amounts[part][feed] == 0 } by {
      prove amount_at(shares.amounts, part, feed) <= given_to(shares.barn, shares.amounts, part)
    }

    others = List.filled_by(plan.days.size, other => other != part)
    prove takes_in_rivals_on(shares, plan.days, last, others)
  }
}

pub proof fn the_order_is_kept(
  herd: Herd,
  plan: Plan,
  percents: Plan,
  parts: Allotment,
  amounts: [List<Weight>],
) {
  require is_eaten(herd, plan, percents, parts, amounts)
  claim puts_the_worst_fed_first(herd, plan, percents, amounts)

  allowances_last(herd, plan)
}
