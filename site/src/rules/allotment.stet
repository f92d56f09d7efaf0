import ./barn { Barn, Weight, amount_at, given_to, is_allowed, taken_from }

// How much of each feed is set aside for each group. Only this file can change the amounts, so no
// way of sharing out the stock, however clever, can break the claim.
pub type Allotment { pub readonly barn: Barn, pub readonly amounts: List<List<Weight>> }
  claim is_allowed(@barn, @amounts)

pub fn Allotment.empty(barn: Barn) -> Allotment {
  claim result.barn == barn
  claim every group in 0..barn.needs.size { result.total(group) == 0 }

  nothing = List<Weight>.filled(barn.stocks.size, 0)
  Allotment { barn, amounts: List.filled(barn.needs.size, nothing) }
}

// What a group has, of all feeds together.
pub fn Allotment.total(self, group: Size) -> Weight {
  require group < @barn.needs.size
  claim result == given_to(@barn, @amounts, group)

  @amounts[group].sum()
}

// What nobody has been given of a feed.
pub fn Allotment.left(self, feed: Size) -> Weight {
  require feed < @barn.stocks.size
  claim result == @barn.stocks[feed] - taken_from(@barn, @amounts, feed)

  @barn.stocks[feed] - @amounts.sum(row => row[feed])
}

// Gives a group more of a feed, or takes some back if `change` is negative.
pub fn Allotment.adjust(edit self, group: Size, feed: Size, change: Int) {
  proved require group < @barn.needs.size and feed < @barn.stocks.size and @barn.suits[group][feed]
  proved require -@amounts[group][feed] <= change
  proved require taken_from(@barn, @amounts, feed) + change <= @barn.stocks[feed]
  claim @barn == old @barn
  claim every g in 0..@barn.needs.size {
    every f in 0..@barn.stocks.size {
      @amounts[g][f] == old @amounts[g][f] + if g == group and f == feed { change } else { 0 }
    }
  }

  claim every g in 0..@barn.needs.size {
    given_to(@barn, @amounts, g)
      == given_to(@barn, old @amounts, g) + if g == group { change } else { 0 }
  }

  claim every f in 0..@barn.stocks.size {
    taken_from(@barn, @amounts, f)
      == taken_from(@barn, old @amounts, f) + if f == feed { change } else { 0 }
  }

  @amounts[group][feed] += change
}
