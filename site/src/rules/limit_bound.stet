// Why planning by parts loses nothing: what lack.stet shows that some parts lack, their groups lack
// too, however the stock is shared within the limits. `parts` and `chosen` are by part, and any
// amounts are by group. Nothing here is ever run.
import ./answer { days_left, ending_by }
import ./barn {
  Barn, Weight, added_stock, amount_at, given_to, has_more_stock, is_allowed, needed, taken_from,
}
import ./herd {
  Herd, feeds_within_limits, has_feeds_of_parts, is_parts_of, is_restocked, limited_at, limited_in,
}
import ./lack { lack_of, need_of, stock_for, those_that_end_lack_the_most, within_reach }
import ./plan { Plan }

// A group's amounts have enough for its remainder in unlimited feed, and enough for both its parts.
pub spec fn covers_its_parts(
  herd: Herd,
  parts: Barn,
  amounts: [List<Weight>],
  group: Size,
  days: Int,
) -> Bool {
  given = given_to(herd.barn, amounts, group)
  barred = if herd.is_divided(group) { limited_in(herd, amounts, group) } else { 0 }
  remainder = needed(parts, herd.remainder_of(group), days)
  remainder <= given - barred and remainder + needed(parts, herd.allowance_of(group), days) <= given
}

// If such amounts can be shared out of a larger stock, no parts lack more than was added.
pub proof fn parts_lack_at_most_what_is_added(
  herd: Herd,
  parts: Barn,
  chosen: [Bool],
  days: Int,
  richer: Barn,
  other: [List<Weight>],
) {
  require has_feeds_of_parts(parts, herd) and chosen.size == parts.needs.size and days >= 0
  require has_more_stock(richer, herd.barn) and is_allowed(richer, other)
  require every group in 0..herd.limits.size { covers_its_parts(herd, parts, other, group, days) }
  claim lack_of(parts, chosen, days) <= added_stock(richer, herd.barn)

  (groups, feeds) = (range_list(0, herd.limits.size), range_list(0, parts.stocks.size))
  count = herd.limits.size
  halves_add_up(count, part => chosen_need(parts, chosen, part, days))
  prove need_of(parts, chosen, days) == groups.sum(group => {
    chosen_need(parts, chosen, herd.remainder_of(group), days)
      + chosen_need(parts, chosen, herd.allowance_of(group), days)
  })

  // What the groups have of the chosen parts' feeds is added up by group, and then by feed.
  prove every group in 0..count {
    chosen_need(parts, chosen, herd.remainder_of(group), days)
        + chosen_need(parts, chosen, herd.allowance_of(group), days)
      <= drawn_by(parts, chosen, other, group)
  } by {
    a_group_draws_its_need(herd, parts, chosen, days, richer, other, group)
  }

  prove need_of(parts, chosen, days) <= groups.sum(group => drawn_by(parts, chosen, other, group))
  sum_by_rows_or_columns(
    groups,
    feeds,
    (group, feed) => drawn(parts, chosen, other, group, feed),
    group => drawn_by(parts, chosen, other, group),
    feed => if is_reached(parts, chosen, feed) { taken_from(richer, other, feed) } else { 0 },
  )
  prove every feed in 0..parts.stocks.size {
    (if is_reached(parts, chosen, feed) { taken_from(richer, other, feed) } else { 0 })
      <= within_reach(parts, chosen, feed) + richer.stocks[feed] - herd.barn.stocks[feed]
  }

  prove feeds.sum(feed => if is_reached(parts, chosen, feed) {
    taken_from(richer, other, feed)
  } else {
    0
  }) <= stock_for(parts, chosen) + added_stock(richer, herd.barn)
}

spec fn chosen_need(parts: Barn, chosen: [Bool], part: Int, days: Int) -> Int {
  if chosen.get(part) == true { needed(parts, part, days) } else { 0 }
}

spec fn is_reached(parts: Barn, chosen: [Bool], feed: Int) -> Bool {
  0 <= feed < parts.stocks.size
    and any part in 0..parts.needs.size { chosen.get(part) == true and parts.suits[part][feed] }
}

spec fn drawn(parts: Barn, chosen: [Bool], amounts: [List<Weight>], group: Int, feed: Int) -> Int {
  if is_reached(parts, chosen, feed) { amount_at(amounts, group, feed) } else { 0 }
}

spec fn drawn_by(parts: Barn, chosen: [Bool], amounts: [List<Weight>], group: Int) -> Int {
  range_list(0, parts.stocks.size).sum(feed => drawn(parts, chosen, amounts, group, feed))
}

proof fn a_group_draws_its_need(
  herd: Herd,
  parts: Barn,
  chosen: [Bool],
  days: Int,
  richer: Barn,
  other: [List<Weight>],
  group: Size,
) {
  require has_feeds_of_parts(parts, herd) and chosen.size == parts.needs.size and days >= 0
  require has_more_stock(richer, herd.barn) and is_allowed(richer, other)
  require group < herd.limits.size and covers_its_parts(herd, parts, other, group, days)

  spec remainder = herd.remainder_of(group)
  spec allowance = herd.allowance_of(group)
  claim chosen_need(parts, chosen, remainder, days) + chosen_need(parts, chosen, allowance, days)
    <= drawn_by(parts, chosen, other, group)

  if chosen[allowance] or (chosen[remainder] and not herd.is_divided(group)) {
    prove every feed in 0..parts.stocks.size {
      drawn(parts, chosen, other, group, feed) == amount_at(other, group, feed)
    }
  } else if chosen[remainder] {
    prove every feed in 0..parts.stocks.size {
      drawn(parts, chosen, other, group, feed) + limited_at(herd, other, group, feed)
        >= amount_at(other, group, feed)
    }
  }
}

pub proof fn halves_add_up(count: Int, term: fn(Int) -> Int) {
  require count >= 0
  claim range_list(0, 2 * count).sum(term)
    == range_list(0, count).sum(at => term(at) + term(count + at))

  sum_join(range_list(0, count), range_list(count, 2 * count), term)
}

// So whole days within the limits are whole days for the parts.
pub proof fn whole_days_cover_the_parts(
  herd: Herd,
  parts: Barn,
  richer: Herd,
  other: [List<Weight>],
  days: Int,
) {
  require is_parts_of(parts, herd) and is_restocked(richer, herd)
  require days >= 0 and feeds_within_limits(richer, other, days)
  claim every group in 0..herd.limits.size { covers_its_parts(herd, parts, other, group, days) }
}

pub proof fn no_sharing_within_limits_outlasts_the_plan(
  herd: Herd,
  plan: Plan,
  other: [List<Weight>],
) {
  require is_parts_of(plan.shares.barn, herd)
  claim if days_left(plan) is some(days) { not feeds_within_limits(herd, other, days + 1) }

  if days_left(plan) is some(days) and feeds_within_limits(herd, other, days + 1) {
    parts = plan.shares.barn
    those_that_end_lack_the_most(plan, days)
    whole_days_cover_the_parts(herd, parts, herd, other, days + 1)
    parts_lack_at_most_what_is_added(herd, parts, ending_by(plan, days), days + 1, herd.barn, other)
    prove added_stock(herd.barn, herd.barn) == 0
  }
}
