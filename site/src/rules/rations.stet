// Turns a plan's shares into something that volunteers can follow: whole days, of few feeds.
import ./allotment { Allotment }
import ./barn { Weight, given_to }
import ./plan { Plan }

// What each group eats in all of its whole days.
pub fn rations_of(plan: Plan) -> Allotment {
  spec barn = plan.shares.barn
  claim result.barn == barn
  claim every group, days in plan.days {
    given_to(barn, result.amounts, group) == (days else 0) * barn.needs[group]
  }

  var rations = plan.shares
  untangle(edit rations)
  for group, days in plan.days {
    invariant every g in 0..plan.days.size {
      given_to(barn, rations.amounts, g)
        == if g < group {
          (plan.days[g] else 0) * barn.needs[g]
        } else {
          given_to(barn, plan.shares.amounts, g)
        }
    }

    cut_down(edit rations, group, (days else 0) * plan.shares.barn.needs[group])
  }

  rations
}

spec fn has_same_totals(a: Allotment, b: Allotment) -> Bool {
  a.barn == b.barn and every group in 0..a.barn.needs.size {
    given_to(a.barn, a.amounts, group) == given_to(a.barn, b.amounts, group)
  }
}

// Wherever two groups both eat the same two feeds, they trade until one of them has just one.
fn untangle(edit rations: Allotment) {
  claim has_same_totals(old rations, rations)

  for second in 0..rations.barn.needs.size {
    for first in 0..second {
      while shared_pair(rations, first, second) is some((kept, traded)) {
        trade(edit rations, first, second, kept, traded)
      }
    }
  }
}

fn shared_pair(rations: Allotment, first: Size, second: Size) -> (Size, Size)? {
  claim if result is some((a, b)) {
    a != b and is_shared(rations, first, second, a) and is_shared(rations, first, second, b)
  }

  var earlier: Size? = none
  for feed in 0..rations.barn.stocks.size {
    invariant if earlier is some(found) {
      found < feed and is_shared(rations, first, second, found)
    }

    if not is_shared(rations, first, second, feed) { continue }
    if earlier is some(found) { return (found, feed) }
    earlier = feed
  }

  none
}

fn is_shared(rations: Allotment, first: Size, second: Size, feed: Size) -> Bool {
  feed < rations.barn.stocks.size
    and rations.amounts[first][feed] > 0
    and rations.amounts[second][feed] > 0
}

// The first group swaps as much of `traded` as it can for the second's `kept`.
fn trade(edit rations: Allotment, first: Size, second: Size, kept: Size, traded: Size) {
  proved require first < second < rations.barn.needs.size and kept != traded
  proved require is_shared(rations, first, second, kept)
    and is_shared(rations, first, second, traded)
  claim has_same_totals(old rations, rations)

  weight = min(rations.amounts[first][traded], rations.amounts[second][kept])
  rations.adjust(first, traded, -weight)
  rations.adjust(second, kept, -weight)
  rations.adjust(first, kept, weight)
  rations.adjust(second, traded, weight)
}

// Takes a group's smallest portions away first, so that it isn't left with a handful of something.
fn cut_down(edit rations: Allotment, group: Size, keep: Weight) {
  spec before = old rations
  proved require group < rations.barn.needs.size
    and keep <= given_to(rations.barn, rations.amounts, group)
  claim rations.barn == before.barn
  claim every g in 0..before.barn.needs.size {
    given_to(before.barn, rations.amounts, g)
      == if g == group { keep } else { given_to(before.barn, before.amounts, g) }
  }

  while rations.total(group) > keep {
    invariant rations.barn == before.barn and given_to(before.barn, rations.amounts, group) >= keep

    feed = smallest_portion(rations.amounts[group]) else panic("a group with feed has a portion")
    rations.adjust(group, feed, -min(rations.amounts[group][feed], rations.total(group) - keep))
  }
}

fn smallest_portion(amounts: [Weight]) -> Size? {
  claim if result is some(feed) { feed < amounts.size and amounts[feed] > 0 }

  amounts.find(try amounts.filter(amount => amount > 0).min())
}
