import ./barn { Barn, Weight, amount_at, given_to, is_allowed, taken_from }

// How much of each feed is set aside for each eater, which is a part in a Plan's shares and a group
// in an Outlook's rations. Only this file can change the amounts, so no way of sharing out the
// stock, however clever, can break the claim.
pub type Allotment {
  pub readonly barn: Barn,
  pub readonly amounts: List<List<Weight>>,
  // These are by eater and by feed. They follow from the amounts, but the search asks for them too
  // often to add them up each time.
  totals: List<Weight>,
  leftovers: List<Weight>,
}
  claim is_allowed(@barn, @amounts)
  claim @totals.size == @barn.needs.size and @leftovers.size == @barn.stocks.size
  claim every eater, total in @totals { total == given_to(@barn, @amounts, eater) }
  claim every feed, left in @leftovers {
    left == @barn.stocks[feed] - taken_from(@barn, @amounts, feed)
  }

pub fn Allotment.empty(barn: Barn) -> Allotment {
  claim result.barn == barn
  claim every eater in 0..barn.needs.size { result.total(eater) == 0 }

  nothing = List<Weight>.filled(barn.stocks.size, 0)
  Allotment {
    barn,
    amounts: List.filled(barn.needs.size, nothing),
    totals: List<Weight>.filled(barn.needs.size, 0),
    leftovers: barn.stocks,
  }
}

pub fn Allotment.of(barn: Barn, take amounts: List<List<Weight>>) -> Allotment {
  proved require is_allowed(barn, amounts)
  claim result.barn == barn and result.amounts == amounts

  totals = List<Weight>.filled_by(amounts.size, eater => amounts[eater].sum())
  leftovers = List<Weight>.filled_by(barn.stocks.size, feed => {
    barn.stocks[feed] - amounts.sum(row => row[feed])
  })

  Allotment { barn, amounts, totals, leftovers }
}

// What an eater has, of all feeds together.
pub fn Allotment.total(self, eater: Size) -> Weight {
  require eater < @barn.needs.size
  claim result == given_to(@barn, @amounts, eater)

  @totals[eater]
}

// What nobody has been given of a feed.
pub fn Allotment.left(self, feed: Size) -> Weight {
  require feed < @barn.stocks.size
  claim result == @barn.stocks[feed] - taken_from(@barn, @amounts, feed)

  @leftovers[feed]
}

// Gives an eater more of a feed, or takes some back if `change` is negative.
pub fn Allotment.adjust(edit self, eater: Size, feed: Size, change: Int) {
  proved require eater < @barn.needs.size and feed < @barn.stocks.size and @barn.suits[eater][feed]
  proved require -@amounts[eater][feed] <= change
  proved require taken_from(@barn, @amounts, feed) + change <= @barn.stocks[feed]
  claim @barn == old @barn
  claim every e in 0..@barn.needs.size {
    every f in 0..@barn.stocks.size {
      @amounts[e][f] == old @amounts[e][f] + if e == eater and f == feed { change } else { 0 }
    }
  }

  claim every e in 0..@barn.needs.size {
    given_to(@barn, @amounts, e)
      == given_to(@barn, old @amounts, e) + if e == eater { change } else { 0 }
  }

  claim every f in 0..@barn.stocks.size {
    taken_from(@barn, @amounts, f)
      == taken_from(@barn, old @amounts, f) + if f == feed { change } else { 0 }
  }

  @amounts[eater][feed] += change
  @totals[eater] += change
  @leftovers[feed] -= change
}

// Gives each eater what `more` does too. That shares out the same stock, though for other needs.
pub fn Allotment.add(edit self, more: Allotment) {
  proved require more.barn.stocks == @barn.stocks and more.barn.suits == @barn.suits
  proved require every feed, stock in @barn.stocks {
    taken_from(@barn, @amounts, feed) + taken_from(more.barn, more.amounts, feed) <= stock
  }

  claim @barn == old @barn
  claim every e in 0..@barn.needs.size {
    every f in 0..@barn.stocks.size { @amounts[e][f] == old @amounts[e][f] + more.amounts[e][f] }
  }

  claim every e in 0..@barn.needs.size {
    given_to(@barn, @amounts, e)
      == given_to(@barn, old @amounts, e) + given_to(more.barn, more.amounts, e)
  }

  (eaters, stocks) = (@barn.needs.size, @barn.stocks)
  @amounts = List.filled_by(eaters, eater => List<Weight>.filled_by(stocks.size, feed => {
    @amounts[eater][feed] + more.amounts[eater][feed]
  }))

  proof sums_add_up(@barn, old @amounts, more.amounts, @amounts)
  @totals = List<Weight>.filled_by(eaters, eater => @totals[eater] + more.totals[eater])
  @leftovers = List<Weight>.filled_by(stocks.size, feed => {
    @leftovers[feed] - (stocks[feed] - more.leftovers[feed])
  })
}

proof fn sums_add_up(barn: Barn, a: [List<Weight>], b: [List<Weight>], both: [List<Weight>]) {
  require every e in 0..barn.needs.size {
    every f in 0..barn.stocks.size {
      amount_at(both, e, f) == amount_at(a, e, f) + amount_at(b, e, f)
    }
  }

  claim every e in 0..barn.needs.size {
    given_to(barn, both, e) == given_to(barn, a, e) + given_to(barn, b, e)
  }

  claim every f in 0..barn.stocks.size {
    taken_from(barn, both, f) == taken_from(barn, a, f) + taken_from(barn, b, f)
  }
}

// All of a feed has been given out, and only to the eaters that `is_holder` picks.
pub spec fn is_held_by(allotment: Allotment, feed: Int, is_holder: fn(Int) -> Bool) -> Bool {
  taken_from(allotment.barn, allotment.amounts, feed) == allotment.barn.stocks[feed]
    and every eater in 0..allotment.barn.needs.size {
      allotment.amounts[eater][feed] == 0 or is_holder(eater)
    }
}

// The chosen eaters hold every scrap of every feed that they may eat.
pub spec fn hold_all_they_may_eat(allotment: Allotment, chosen: [Bool]) -> Bool {
  barn = allotment.barn
  chosen.size == barn.needs.size and every eater in 0..barn.needs.size {
    every feed in 0..barn.stocks.size {
      if chosen[eater] and barn.suits[eater][feed] {
        is_held_by(allotment, feed, holder => chosen[holder])
      }
    }
  }
}

// The holder has some of a feed that the eater may eat.
pub spec fn is_rival(allotment: Allotment, eater: Int, holder: Int) -> Bool {
  any feed in 0..allotment.barn.stocks.size {
    allotment.barn.suits[eater][feed] and allotment.amounts[holder][feed] > 0
  }
}
