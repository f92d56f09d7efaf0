import ./barn { Barn, Weight, amount_at, given_to, is_allowed, taken_from }

// How much of each feed is set aside for each group. Only this file can change the amounts, so no
// way of sharing out the stock, however clever, can break the claim.
pub type Allotment {
  pub readonly barn: Barn,
  pub readonly amounts: List<List<Weight>>,
  // These follow from the amounts, but the search asks for them too often to add them up each time.
  totals: List<Weight>,
  leftovers: List<Weight>,
}
  claim is_allowed(@barn, @amounts)
  claim @totals.size == @barn.needs.size and @leftovers.size == @barn.stocks.size
  claim every group, total in @totals { total == given_to(@barn, @amounts, group) }
  claim every feed, left in @leftovers {
    left == @barn.stocks[feed] - taken_from(@barn, @amounts, feed)
  }

pub fn Allotment.empty(barn: Barn) -> Allotment {
  claim result.barn == barn
  claim every group in 0..barn.needs.size { result.total(group) == 0 }

  nothing = List<Weight>.filled(barn.stocks.size, 0)
  Allotment {
    barn,
    amounts: List.filled(barn.needs.size, nothing),
    totals: List<Weight>.filled(barn.needs.size, 0),
    leftovers: barn.stocks,
  }
}

pub fn Allotment.of(barn: Barn, take amounts: List<List<Weight>>) -> Allotment {
  proved require is_allowed(barn, amounts)
  claim result.barn == barn and result.amounts == amounts

  totals = List<Weight>.filled_by(amounts.size, group => amounts[group].sum())
  leftovers = List<Weight>.filled_by(barn.stocks.size, feed => {
    barn.stocks[feed] - amounts.sum(row => row[feed])
  })

  Allotment { barn, amounts, totals, leftovers }
}

// What a group has, of all feeds together.
pub fn Allotment.total(self, group: Size) -> Weight {
  require group < @barn.needs.size
  claim result == given_to(@barn, @amounts, group)

  @totals[group]
}

// What nobody has been given of a feed.
pub fn Allotment.left(self, feed: Size) -> Weight {
  require feed < @barn.stocks.size
  claim result == @barn.stocks[feed] - taken_from(@barn, @amounts, feed)

  @leftovers[feed]
}

// Gives a group more of a feed, or takes some back if `change` is negative.
pub fn Allotment.adjust(edit self, group: Size, feed: Size, change: Int) {
  proved require group < @barn.needs.size and feed < @barn.stocks.size and @barn.suits[group][feed]
  proved require -@amounts[group][feed] <= change
  proved require taken_from(@barn, @amounts, feed) + change <= @barn.stocks[feed]
  claim @barn == old @barn
  claim every g in 0..@barn.needs.size {
    every f in 0..@barn.stocks.size {
      @amounts[g][f] == old @amounts[g][f] + if g == group and f == feed { change } else { 0 }
    }
  }

  claim every g in 0..@barn.needs.size {
    given_to(@barn, @amounts, g)
      == given_to(@barn, old @amounts, g) + if g == group { change } else { 0 }
  }

  claim every f in 0..@barn.stocks.size {
    taken_from(@barn, @amounts, f)
      == taken_from(@barn, old @amounts, f) + if f == feed { change } else { 0 }
  }

  @amounts[group][feed] += change
  @totals[group] += change
  @leftovers[feed] -= change
}

// Gives each group what `more` does too. That shares out the same stock, though for other needs.
pub fn Allotment.add(edit self, more: Allotment) {
  proved require more.barn.stocks == @barn.stocks and more.barn.suits == @barn.suits
  proved require every feed, stock in @barn.stocks {
    taken_from(@barn, @amounts, feed) + taken_from(more.barn, more.amounts, feed) <= stock
  }

  claim @barn == old @barn
  claim every g in 0..@barn.needs.size {
    every f in 0..@barn.stocks.size { @amounts[g][f] == old @amounts[g][f] + more.amounts[g][f] }
  }

  claim every g in 0..@barn.needs.size {
    given_to(@barn, @amounts, g)
      == given_to(@barn, old @amounts, g) + given_to(more.barn, more.amounts, g)
  }

  (groups, stocks) = (@barn.needs.size, @barn.stocks)
  @amounts = List.filled_by(groups, group => List<Weight>.filled_by(stocks.size, feed => {
    @amounts[group][feed] + more.amounts[group][feed]
  }))

  proof sums_add_up(@barn, old @amounts, more.amounts, @amounts)
  @totals = List<Weight>.filled_by(groups, group => @totals[group] + more.totals[group])
  @leftovers = List<Weight>.filled_by(stocks.size, feed => {
    @leftovers[feed] - (stocks[feed] - more.leftovers[feed])
  })
}

proof fn sums_add_up(barn: Barn, a: [List<Weight>], b: [List<Weight>], both: [List<Weight>]) {
  require every g in 0..barn.needs.size {
    every f in 0..barn.stocks.size {
      amount_at(both, g, f) == amount_at(a, g, f) + amount_at(b, g, f)
    }
  }

  claim every g in 0..barn.needs.size {
    given_to(barn, both, g) == given_to(barn, a, g) + given_to(barn, b, g)
  }

  claim every f in 0..barn.stocks.size {
    taken_from(barn, both, f) == taken_from(barn, a, f) + taken_from(barn, b, f)
  }
}

// All of a feed has been given out, and only to the groups that `is_holder` picks.
pub spec fn is_held_by(allotment: Allotment, feed: Int, is_holder: fn(Int) -> Bool) -> Bool {
  taken_from(allotment.barn, allotment.amounts, feed) == allotment.barn.stocks[feed]
    and every group in 0..allotment.barn.needs.size {
      allotment.amounts[group][feed] == 0 or is_holder(group)
    }
}

// The chosen groups hold every scrap of every feed that they may eat.
pub spec fn hold_all_they_may_eat(allotment: Allotment, chosen: [Bool]) -> Bool {
  barn = allotment.barn
  chosen.size == barn.needs.size and every group in 0..barn.needs.size {
    every feed in 0..barn.stocks.size {
      if chosen[group] and barn.suits[group][feed] {
        is_held_by(allotment, feed, holder => chosen[holder])
      }
    }
  }
}

// The holder has some of a feed that the group may eat.
pub spec fn is_rival(allotment: Allotment, group: Int, holder: Int) -> Bool {
  any feed in 0..allotment.barn.stocks.size {
    allotment.barn.suits[group][feed] and allotment.amounts[holder][feed] > 0
  }
}
