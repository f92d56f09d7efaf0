// The problem as plain numbers, and what it means to solve it. The spec functions are never run:
// they're the words that the claims are made of.
//
// An eater is whatever a barn feeds. A Herd's barn has one for each group, and a Plan's has one for
// each part of a group's need (see herd.stet). Eaters and feeds are known by their positions, and
// `amounts` is always by eater and then by feed.

// A weight, in ten-thousandths of whichever unit the shelter uses.
pub type Weight = Int where it >= 0

// A slice of all that an eater eats: what comes after the first `skip`, up to `most`.
pub data Band { skip: Weight = 0, most: Weight? = none }

pub spec fn sliced(band: Band, eaten: Int) -> Int {
  min(max(eaten - band.skip, 0), band.most else eaten)
}

pub fn Band.slice(self, eaten: Weight) -> Weight {
  claim result == sliced(self, eaten)

  min(max(eaten - @skip, 0), @most else eaten)
}

pub data Barn {
  // By eater, what it eats in a day.
  needs: List<Weight>,
  // By feed, what's on hand.
  stocks: List<Weight>,
  // By eater and then by feed, whether it may eat that.
  suits: List<List<Bool>>,
  // By eater, or else empty. One that has a band only has to be given that much of what it eats.
  bands: List<Band> = [],
} where suits.size == needs.size, suits.all(row => row.size == stocks.size)

// What an eater has to be given to last so many days.
pub spec fn needed(barn: Barn, eater: Int, days: Int) -> Int {
  eaten = days * (barn.needs.get(eater) else 0)
  if barn.bands.get(eater) is some(band) { sliced(band, eaten) } else { eaten }
}

pub fn Barn.need_for(self, eater: Size, days: Int) -> Weight {
  require eater < @needs.size and days >= 0
  claim result == needed(self, eater, days)

  eaten = days * @needs[eater]
  if @bands.get(eater) is some(band) { band.slice(eaten) } else { eaten }
}

pub spec fn given_to(barn: Barn, amounts: [List<Weight>], eater: Int) -> Int {
  range_list(0, barn.stocks.size).sum(feed => amount_at(amounts, eater, feed))
}

pub spec fn taken_from(barn: Barn, amounts: [List<Weight>], feed: Int) -> Int {
  range_list(0, barn.needs.size).sum(eater => amount_at(amounts, eater, feed))
}

pub spec fn amount_at(amounts: [List<Weight>], eater: Int, feed: Int) -> Int {
  amounts.get(eater)?.get(feed) else 0
}

// No eater has a feed that it may not eat, and no feed gives more than its stock.
pub spec fn is_allowed(barn: Barn, amounts: [List<Weight>]) -> Bool {
  amounts.size == barn.needs.size
    and (every eater in 0..amounts.size { amounts[eater].size == barn.stocks.size })
    and (every eater in 0..barn.needs.size {
      every feed in 0..barn.stocks.size { barn.suits[eater][feed] or amounts[eater][feed] == 0 }
    })
    and (every feed in 0..barn.stocks.size { taken_from(barn, amounts, feed) <= barn.stocks[feed] })
}

pub proof fn an_amount_is_in_stock(barn: Barn, amounts: [List<Weight>], eater: Int, feed: Int) {
  require is_allowed(barn, amounts)
    and 0 <= eater < barn.needs.size
    and 0 <= feed < barn.stocks.size
  claim amounts[eater][feed] <= barn.stocks[feed]

  sum_without(range_list(0, barn.needs.size), eater, other => amount_at(amounts, other, feed))
}

// The same eaters, needs and ticks, and at least as much of each feed.
pub spec fn has_more_stock(richer: Barn, barn: Barn) -> Bool {
  richer.needs == barn.needs
    and richer.bands == barn.bands
    and richer.suits == barn.suits
    and richer.stocks.size == barn.stocks.size
    and every feed in 0..barn.stocks.size { richer.stocks[feed] >= barn.stocks[feed] }
}

pub spec fn added_stock(richer: Barn, barn: Barn) -> Int {
  range_list(0, barn.stocks.size)
    .sum(feed => (richer.stocks.get(feed) else 0) - (barn.stocks.get(feed) else 0))
}

// Says, of each feed, whether any of the chosen eaters may eat it.
pub fn Barn.feeds_for(self, chosen: [Bool]) -> List<Bool> {
  proved require chosen.size == @needs.size
  claim result.size == @stocks.size
  claim every feed in 0..@stocks.size {
    result[feed] == any eater in 0..@needs.size { chosen[eater] and @suits[eater][feed] }
  }

  List.filled_by(@stocks.size, feed => any eater in 0..@needs.size {
    chosen[eater] and @suits[eater][feed]
  })
}
