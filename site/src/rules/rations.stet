// Turns a plan's shares into something that volunteers can follow: whole days, of few feeds.
import ./allotment { Allotment }
import ./barn { Weight, amount_at, given_to, needed }
import ./plan { Days, Plan }

// No part eats a feed that one which runs short sooner could have had.
pub spec fn puts_the_short_first(rations: Allotment, days: [Days?]) -> Bool {
  barn = rations.barn
  days.size == barn.needs.size and every eater in 0..days.size {
    every other in 0..days.size {
      every feed in 0..barn.stocks.size {
        if rations.amounts[eater][feed] > 0
            and barn.suits[other][feed]
            and days[other] is some(last) {
          days[eater] is some(own) and own <= last
        }
      }
    }
  }
}

spec fn keeps_the_order(before: Allotment, after: Allotment) -> Bool {
  every days: List<Days?> {
    if puts_the_short_first(before, days) { puts_the_short_first(after, days) }
  }
}

// What each part eats in all of its whole days.
pub fn rations_of(plan: Plan) -> Allotment {
  spec barn = plan.shares.barn
  claim result.barn == barn and puts_the_short_first(result, plan.days)
  claim every part, days in plan.days {
    given_to(barn, result.amounts, part) == needed(barn, part, days else 0)
  }

  var rations = plan.shares
  sort_out(edit rations, :suitable)

  // The first round can leave two parts splitting the same two feeds, which this one ends.
  sort_out(edit rations, :eaten)
  for part, days in plan.days {
    invariant every p in 0..plan.days.size {
      given_to(barn, rations.amounts, p)
        == if p < part {
          needed(barn, p, plan.days[p] else 0)
        } else {
          given_to(barn, plan.shares.amounts, p)
        }
    }

    cut_down(edit rations, part, plan.shares.barn.need_for(part, days else 0))
  }

  rations
}

spec fn has_same_totals(a: Allotment, b: Allotment) -> Bool {
  a.barn == b.barn and every part in 0..a.barn.needs.size {
    given_to(a.barn, a.amounts, part) == given_to(a.barn, b.amounts, part)
  }
}

// Which feeds two parts may trade: any that suit them both, or only those that both already eat.
type Among = suitable | eaten

// Each two parts trade, so that the earlier part has the earlier feeds. Many sharings are equally
// good, and this keeps the choice among them from turning on how the search happened to go.
fn sort_out(edit rations: Allotment, among: Among) {
  claim has_same_totals(old rations, rations) and keeps_the_order(old rations, rations)

  for first in 0..rations.barn.needs.size {
    for second in first + 1..rations.barn.needs.size {
      // Most allowances are empty, and so are most shares of a plan of percents.
      if rations.total(second) == 0 { continue }
      while next_trade(rations, first, second, among) is some((gained, given)) {
        decreases lateness(rations, first)

        trade(edit rations, first, second, gained, given)
      }
    }
  }
}

// Finds the earliest feed that the second part could hand over, and the latest that the first
// could.
fn next_trade(rations: Allotment, first: Size, second: Size, among: Among) -> (Size, Size)? {
  proved require first < second < rations.barn.needs.size
  claim if result is some((gained, given)) { can_trade(rations, first, second, gained, given) }

  (suits, amounts) = (rations.barn.suits, rations.amounts)
  feeds = List<Size>.filled_by(rations.barn.stocks.size, feed => feed).filter(feed => match among {
    :suitable => suits[first][feed] and suits[second][feed]
    :eaten => amounts[first][feed] > 0 and amounts[second][feed] > 0
  })

  gained = try feeds.first_where(feed => amounts[second][feed] > 0)
  given = try feeds.last_where(feed => amounts[first][feed] > 0)
  if gained < given { some((gained, given)) } else { none }
}

spec fn can_trade(rations: Allotment, first: Int, second: Int, gained: Int, given: Int) -> Bool {
  suits = rations.barn.suits
  0 <= first < second < rations.barn.needs.size
    and 0 <= gained < given < rations.barn.stocks.size
    and suits[first][gained]
    and suits[second][gained]
    and suits[first][given]
    and suits[second][given]
    and rations.amounts[first][given] > 0
    and rations.amounts[second][gained] > 0
}

// A part's amounts, with the later feeds counting for more. Each trade lowers it, so the trading
// ends.
spec fn lateness(rations: Allotment, part: Int) -> Int {
  range_list(0, rations.barn.stocks.size).sum(feed => feed * amount_at(rations.amounts, part, feed))
}

// The first part swaps as much of `given` as it can for the second's `gained`.
fn trade(edit rations: Allotment, first: Size, second: Size, gained: Size, given: Size) {
  proved require can_trade(rations, first, second, gained, given)
  claim has_same_totals(old rations, rations) and keeps_the_order(old rations, rations)
  claim 0 <= lateness(rations, first) < lateness(old rations, first)

  weight = min(rations.amounts[first][given], rations.amounts[second][gained])
  rations.adjust(first, given, -weight)
  rations.adjust(second, gained, -weight)
  rations.adjust(first, gained, weight)
  rations.adjust(second, given, weight)
  proof earlier_feed_is_less_late(old rations, rations, first, gained, given, weight)
}

proof fn earlier_feed_is_less_late(
  before: Allotment,
  after: Allotment,
  part: Int,
  gained: Int,
  given: Int,
  weight: Int,
) {
  require after.barn == before.barn and 0 <= gained < given < before.barn.stocks.size and weight > 0
  require every feed in 0..before.barn.stocks.size {
    amount_at(after.amounts, part, feed) - amount_at(before.amounts, part, feed)
      == (if feed == gained { weight } else { 0 }) - (if feed == given { weight } else { 0 })
  }

  claim 0 <= lateness(after, part) < lateness(before, part)

  feeds = range_list(0, before.barn.stocks.size)
  sum_differs_at(
    feeds,
    given,
    feed => feed * amount_at(before.amounts, part, feed),
    feed => feed * (amount_at(before.amounts, part, feed) - if feed == given { weight } else { 0 }),
  )
  sum_differs_at(
    feeds,
    gained,
    feed => feed * amount_at(after.amounts, part, feed),
    feed => feed * (amount_at(before.amounts, part, feed) - if feed == given { weight } else { 0 }),
  )
}

// The same rations, with each part's cut down to its weight in `keep`.
pub fn cut_to(rations: Allotment, keep: [Weight]) -> Allotment {
  spec barn = rations.barn
  proved require keep.size == barn.needs.size
  proved require every part, weight in keep { weight <= given_to(barn, rations.amounts, part) }
  claim result.barn == barn and has_no_more(result, rations)
  claim every part, weight in keep { given_to(barn, result.amounts, part) == weight }

  var smaller = rations
  for part, weight in keep { cut_down(edit smaller, part, weight) }
  smaller
}

pub spec fn has_no_more(after: Allotment, before: Allotment) -> Bool {
  every part in 0..before.barn.needs.size {
    every feed in 0..before.barn.stocks.size {
      after.amounts[part][feed] <= before.amounts[part][feed]
    }
  }
}

// Takes a part's smallest portions away first, so that it isn't left with a handful of something.
fn cut_down(edit rations: Allotment, part: Size, keep: Weight) {
  spec before = old rations
  proved require part < rations.barn.needs.size
    and keep <= given_to(rations.barn, rations.amounts, part)
  claim rations.barn == before.barn and keeps_the_order(before, rations)
  claim has_no_more(rations, before)
  claim every p in 0..before.barn.needs.size {
    given_to(before.barn, rations.amounts, p)
      == if p == part { keep } else { given_to(before.barn, before.amounts, p) }
  }

  while rations.total(part) > keep {
    decreases given_to(before.barn, rations.amounts, part) - keep
    invariant rations.barn == before.barn and given_to(before.barn, rations.amounts, part) >= keep

    feed = smallest_portion(rations.amounts[part]) else panic("a part with feed has a portion")
    rations.adjust(part, feed, -min(rations.amounts[part][feed], rations.total(part) - keep))
  }
}

fn smallest_portion(amounts: [Weight]) -> Size? {
  claim if result is some(feed) { feed < amounts.size and amounts[feed] > 0 }

  amounts.find(try amounts.filter(amount => amount > 0).min())
}
