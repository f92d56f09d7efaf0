// Why no sharing does better than a plan: the parts that it ends first would lack feed for another
// day even with all that they may eat. This is the only such proof, and limit_bound.stet carries it
// over to daily limits. Nothing here is ever run.
import ./allotment { Allotment, hold_all_they_may_eat, is_held_by }
import ./answer { ending_by, feeds_everyone }
import ./barn { Barn, Weight, amount_at, given_to, needed }
import ./plan { Days, Plan, takes_in_rivals_on }

// What the chosen parts need for so many days, between them.
pub spec fn need_of(barn: Barn, chosen: [Bool], days: Int) -> Int {
  range_list(0, barn.needs.size)
    .sum(part => if chosen.get(part) == true { needed(barn, part, days) } else { 0 })
}

// All the stock that any of them may eat.
pub spec fn stock_for(barn: Barn, chosen: [Bool]) -> Int {
  range_list(0, barn.stocks.size).sum(feed => within_reach(barn, chosen, feed))
}

pub spec fn within_reach(barn: Barn, chosen: [Bool], feed: Int) -> Int {
  if 0 <= feed < barn.stocks.size
      and any part in 0..barn.needs.size { chosen.get(part) == true and barn.suits[part][feed] } {
    barn.stocks[feed]
  } else {
    0
  }
}

// What they would lack for so many days, even with all of that stock to themselves.
pub spec fn lack_of(barn: Barn, chosen: [Bool], days: Int) -> Int {
  need_of(barn, chosen, days) - stock_for(barn, chosen)
}

// No set of parts lacks more than `short` does, and any that lacks as much has all of `short` in
// it. Only one set can be like that.
pub spec fn lack_the_most(barn: Barn, short: [Bool], days: Int) -> Bool {
  every other: List<Bool> {
    if other.size == barn.needs.size {
      lack_of(barn, other, days) <= lack_of(barn, short, days)
        and if lack_of(barn, other, days) == lack_of(barn, short, days) {
          every part in 0..barn.needs.size {
            if short[part] { other[part] }
          }
        }
    }
  }
}

// This settles every part's days, and not just the days of those that run short first.
pub proof fn those_that_end_lack_the_most(plan: Plan, last: Days) {
  spec barn = plan.shares.barn
  spec short = ending_by(plan, last)
  claim lack_the_most(barn, short, last + 1)
  claim if plan.days.has(last) { lack_of(barn, short, last + 1) > 0 }

  add_up_hunger(plan.shares, short, last + 1)
  no_more_than_their_stock(plan.shares, short)
  prove every part in 0..barn.needs.size { hunger(plan.shares, short, last + 1, part) >= 0 }

  // One of those that end on that day is short of the next, so their lack is above zero.
  prove if plan.days.has(last) {
    any part in 0..barn.needs.size { hunger(plan.shares, short, last + 1, part) > 0 }
  }

  prove every other: List<Bool> {
    if other.size == barn.needs.size {
      lack_of(barn, other, last + 1) <= lack_of(barn, short, last + 1)
        and if lack_of(barn, other, last + 1) == lack_of(barn, short, last + 1) {
          every part in 0..barn.needs.size {
            if short[part] { other[part] }
          }
        }
    }
  } by {
    compare_lacks(plan, last, short, other)
  }
}

// A sharing that fed everyone for another day would leave no set of parts lacking anything.
pub proof fn no_sharing_outlasts_the_plan(plan: Plan, last: Days, other: [List<Weight>]) {
  require plan.days.has(last)

  spec barn = plan.shares.barn
  claim not feeds_everyone(barn, other, last + 1)

  if feeds_everyone(barn, other, last + 1) {
    short = ending_by(plan, last)
    those_that_end_lack_the_most(plan, last)
    prove need_of(barn, short, last + 1) <= given_to_all(barn, other, short)
    add_up_by_feed(barn, other, short)
    prove every feed in 0..barn.stocks.size {
      taken_by(barn, other, short, feed) <= within_reach(barn, short, feed)
    }
  }
}

// How far a chosen part's share is below its need for so many days. It's negative if it has more.
pub spec fn hunger(shares: Allotment, chosen: [Bool], days: Int, part: Int) -> Int {
  if chosen.get(part) == true {
    needed(shares.barn, part, days) - given_to(shares.barn, shares.amounts, part)
  } else {
    0
  }
}

pub spec fn hunger_of_all(shares: Allotment, chosen: [Bool], days: Int) -> Int {
  range_list(0, shares.barn.needs.size).sum(part => hunger(shares, chosen, days, part))
}

pub proof fn what_they_lack_is_their_hunger(shares: Allotment, chosen: [Bool], days: Int) {
  require hold_all_they_may_eat(shares, chosen)
  claim lack_of(shares.barn, chosen, days) == hunger_of_all(shares, chosen, days)

  // Their hunger is their need less what they hold, and what they hold is all of their stock.
  add_up_hunger(shares, chosen, days)
  no_more_than_their_stock(shares, chosen)
}

proof fn add_up_hunger(shares: Allotment, chosen: [Bool], days: Int) {
  claim hunger_of_all(shares, chosen, days)
    == need_of(shares.barn, chosen, days) - given_to_all(shares.barn, shares.amounts, chosen)
}

// Some parts can't be given more than all that they may eat, and to be given that they have to
// hold it all.
proof fn no_more_than_their_stock(shares: Allotment, chosen: [Bool]) {
  require chosen.size == shares.barn.needs.size

  spec barn = shares.barn
  claim given_to_all(barn, shares.amounts, chosen) <= stock_for(barn, chosen)
  claim (given_to_all(barn, shares.amounts, chosen) == stock_for(barn, chosen))
    == hold_all_they_may_eat(shares, chosen)

  add_up_by_feed(barn, shares.amounts, chosen)
  prove every feed in 0..barn.stocks.size {
    taken_by(barn, shares.amounts, chosen, feed) <= within_reach(barn, chosen, feed)
  }

  if given_to_all(barn, shares.amounts, chosen) == stock_for(barn, chosen) {
    prove every feed in 0..barn.stocks.size {
      taken_by(barn, shares.amounts, chosen, feed) == within_reach(barn, chosen, feed)
    }

    prove every feed in 0..barn.stocks.size {
      if taken_by(barn, shares.amounts, chosen, feed) == barn.stocks[feed] {
        is_held_by(shares, feed, holder => chosen[holder])
      }
    } by {
      hold_it_all(shares, chosen, feed)
    }
  }
}

// If the chosen parts have the whole stock of a feed, nobody else has any.
proof fn hold_it_all(shares: Allotment, chosen: [Bool], feed: Int) {
  require chosen.size == shares.barn.needs.size and 0 <= feed < shares.barn.stocks.size
  require taken_by(shares.barn, shares.amounts, chosen, feed) == shares.barn.stocks[feed]
  claim is_held_by(shares, feed, holder => chosen[holder])
}

// A set's lack is at most its hunger, and `short` has all of the hunger and lacks just that.
proof fn compare_lacks(plan: Plan, last: Days, short: [Bool], other: [Bool]) {
  require short == ending_by(plan, last) and other.size == short.size

  spec barn = plan.shares.barn
  claim lack_of(barn, other, last + 1) <= lack_of(barn, short, last + 1)
  claim if lack_of(barn, other, last + 1) == lack_of(barn, short, last + 1) {
    every part in 0..barn.needs.size {
      if short[part] { other[part] }
    }
  }

  shares = plan.shares
  add_up_hunger(shares, short, last + 1)
  add_up_hunger(shares, other, last + 1)
  no_more_than_their_stock(shares, short)
  no_more_than_their_stock(shares, other)
  prove every part in 0..short.size {
    hunger(shares, other, last + 1, part) <= hunger(shares, short, last + 1, part)
  }

  prove hunger_of_all(shares, other, last + 1) <= hunger_of_all(shares, short, last + 1)

  // To lack as much, the others must have every hungry part, and leave no rival out.
  if lack_of(barn, other, last + 1) == lack_of(barn, short, last + 1) {
    prove every part in 0..short.size {
      hunger(shares, other, last + 1, part) == hunger(shares, short, last + 1, part)
    }

    prove every days in plan.days {
      if days is some(own) and own <= last { takes_in_rivals_on(shares, plan.days, own, other) }
    }
  }
}

spec fn given_to_all(barn: Barn, amounts: [List<Weight>], chosen: [Bool]) -> Int {
  range_list(0, barn.needs.size)
    .sum(part => if chosen.get(part) == true { given_to(barn, amounts, part) } else { 0 })
}

spec fn chosen_amount(amounts: [List<Weight>], chosen: [Bool], part: Int, feed: Int) -> Int {
  if chosen.get(part) == true { amount_at(amounts, part, feed) } else { 0 }
}

spec fn taken_by(barn: Barn, amounts: [List<Weight>], chosen: [Bool], feed: Int) -> Int {
  range_list(0, barn.needs.size).sum(part => chosen_amount(amounts, chosen, part, feed))
}

// What the chosen parts get can be added up by part or by feed.
proof fn add_up_by_feed(barn: Barn, amounts: [List<Weight>], chosen: [Bool]) {
  claim given_to_all(barn, amounts, chosen)
    == range_list(0, barn.stocks.size).sum(feed => taken_by(barn, amounts, chosen, feed))

  sum_by_rows_or_columns(
    range_list(0, barn.needs.size),
    range_list(0, barn.stocks.size),
    (part, feed) => chosen_amount(amounts, chosen, part, feed),
    part => if chosen.get(part) == true { given_to(barn, amounts, part) } else { 0 },
    feed => taken_by(barn, amounts, chosen, feed),
  )
}
