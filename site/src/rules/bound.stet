// Why a plan can't be bettered. If some groups already hold every scrap of every feed that they
// may eat, then only more stock can give them more between them. Nothing here is ever run.
import ./allotment { Allotment, is_held_by }
import ./barn { Barn, Weight, amount_at, given_to, is_allowed, taken_from }

pub spec fn hold_all_they_may_eat(allotment: Allotment, chosen: [Bool]) -> Bool {
  barn = allotment.barn
  chosen.size == barn.needs.size and every group in 0..barn.needs.size {
    every feed in 0..barn.stocks.size {
      if chosen[group] and barn.suits[group][feed] {
        is_held_by(allotment, feed, holder => chosen[holder])
      }
    }
  }
}

// The same groups, needs and marks, and at least as much of each feed.
pub spec fn has_more_stock(richer: Barn, barn: Barn) -> Bool {
  richer.needs == barn.needs
    and richer.bands == barn.bands
    and richer.suits == barn.suits
    and richer.stocks.size == barn.stocks.size
    and every feed in 0..barn.stocks.size { richer.stocks[feed] >= barn.stocks[feed] }
}

pub spec fn added_stock(richer: Barn, barn: Barn) -> Int {
  range_list(0, barn.stocks.size)
    .sum(feed => (richer.stocks.get(feed) else 0) - (barn.stocks.get(feed) else 0))
}

pub spec fn given_to_all(barn: Barn, amounts: [List<Weight>], chosen: [Bool]) -> Int {
  range_list(0, barn.needs.size)
    .sum(group => if chosen.get(group) == true { given_to(barn, amounts, group) } else { 0 })
}

spec fn chosen_amount(amounts: [List<Weight>], chosen: [Bool], group: Int, feed: Int) -> Int {
  if chosen.get(group) == true { amount_at(amounts, group, feed) } else { 0 }
}

pub spec fn taken_by(barn: Barn, amounts: [List<Weight>], chosen: [Bool], feed: Int) -> Int {
  range_list(0, barn.needs.size).sum(group => chosen_amount(amounts, chosen, group, feed))
}

// What the chosen groups get can be added up by group or by feed.
pub proof fn add_up_by_feed(barn: Barn, amounts: [List<Weight>], chosen: [Bool]) {
  claim given_to_all(barn, amounts, chosen)
    == range_list(0, barn.stocks.size).sum(feed => taken_by(barn, amounts, chosen, feed))

  sum_by_rows_or_columns(
    range_list(0, barn.needs.size),
    range_list(0, barn.stocks.size),
    (group, feed) => chosen_amount(amounts, chosen, group, feed),
    group => if chosen.get(group) == true { given_to(barn, amounts, group) } else { 0 },
    feed => taken_by(barn, amounts, chosen, feed),
  )
}

proof fn one_feed_gives_no_more(
  allotment: Allotment,
  chosen: [Bool],
  richer: Barn,
  other: [List<Weight>],
  feed: Int,
) {
  require hold_all_they_may_eat(allotment, chosen)
  require has_more_stock(richer, allotment.barn) and is_allowed(richer, other)
  require 0 <= feed < allotment.barn.stocks.size

  spec barn = allotment.barn
  claim taken_by(richer, other, chosen, feed)
    <= taken_by(barn, allotment.amounts, chosen, feed) + richer.stocks[feed] - barn.stocks[feed]

  if any group in 0..barn.needs.size { chosen[group] and barn.suits[group][feed] } {
    prove taken_by(barn, allotment.amounts, chosen, feed)
      == taken_from(barn, allotment.amounts, feed)
    prove taken_by(richer, other, chosen, feed) <= taken_from(richer, other, feed)
  } else {
    prove taken_by(richer, other, chosen, feed) == 0
  }
}

pub proof fn only_stock_gives_more(
  allotment: Allotment,
  chosen: [Bool],
  richer: Barn,
  other: [List<Weight>],
) {
  require hold_all_they_may_eat(allotment, chosen)
  require has_more_stock(richer, allotment.barn) and is_allowed(richer, other)

  spec barn = allotment.barn
  claim given_to_all(richer, other, chosen)
    <= given_to_all(barn, allotment.amounts, chosen) + added_stock(richer, barn)

  // Both sides are added up by feed, and then compared one feed at a time.
  add_up_by_feed(richer, other, chosen)
  add_up_by_feed(barn, allotment.amounts, chosen)
  prove every feed in 0..barn.stocks.size {
    taken_by(richer, other, chosen, feed)
      <= taken_by(barn, allotment.amounts, chosen, feed) + richer.stocks[feed] - barn.stocks[feed]
  } by {
    one_feed_gives_no_more(allotment, chosen, richer, other, feed)
  }
}

// If the chosen groups have no more between them, and none has less, then none has more.
pub proof fn none_gains_alone(
  barn: Barn,
  amounts: [List<Weight>],
  other: [List<Weight>],
  chosen: [Bool],
  group: Int,
) {
  require chosen.size == barn.needs.size and 0 <= group < chosen.size and chosen[group]
  require given_to_all(barn, other, chosen) <= given_to_all(barn, amounts, chosen)
  require every g in 0..chosen.size {
    if chosen[g] { given_to(barn, amounts, g) <= given_to(barn, other, g) }
  }

  claim given_to(barn, other, group) == given_to(barn, amounts, group)

  groups = range_list(0, barn.needs.size)
  sum_without(groups, group, g => if chosen.get(g) == true {
    given_to(barn, amounts, g)
  } else {
    0
  })
}
