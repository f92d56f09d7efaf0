// The problem as plain numbers, and what it means to solve it. Groups and feeds are known here by
// their positions. The spec functions are never run: they're the words that the claims are made of.

// A weight, in ten-thousandths of whichever unit the shelter uses.
pub type Weight = Int where it >= 0

// A slice of all that a group eats: what comes after the first `skip`, up to `most`.
pub data Band { skip: Weight = 0, most: Weight? = none }

pub spec fn sliced(band: Band, eaten: Int) -> Int {
  min(max(eaten - band.skip, 0), band.most else eaten)
}

pub fn Band.slice(self, eaten: Weight) -> Weight {
  claim result == sliced(self, eaten)

  min(max(eaten - @skip, 0), @most else eaten)
}

// `needs` is what each whole group eats in a day, and `suits[group][feed]` is the coordinator's
// mark. A group that has a band only has to be given that much of what it eats.
pub data Barn {
  needs: List<Weight>,
  stocks: List<Weight>,
  suits: List<List<Bool>>,
  bands: List<Band> = [],
} where suits.size == needs.size, suits.all(row => row.size == stocks.size)

// What a group has to be given to last so many days.
pub spec fn needed(barn: Barn, group: Int, days: Int) -> Int {
  eaten = days * (barn.needs.get(group) else 0)
  if barn.bands.get(group) is some(band) { sliced(band, eaten) } else { eaten }
}

pub fn Barn.need_for(self, group: Size, days: Int) -> Weight {
  require group < @needs.size and days >= 0
  claim result == needed(self, group, days)

  eaten = days * @needs[group]
  if @bands.get(group) is some(band) { band.slice(eaten) } else { eaten }
}

pub spec fn given_to(barn: Barn, amounts: [List<Weight>], group: Int) -> Int {
  range_list(0, barn.stocks.size).sum(feed => amount_at(amounts, group, feed))
}

pub spec fn taken_from(barn: Barn, amounts: [List<Weight>], feed: Int) -> Int {
  range_list(0, barn.needs.size).sum(group => amount_at(amounts, group, feed))
}

pub spec fn amount_at(amounts: [List<Weight>], group: Int, feed: Int) -> Int {
  amounts.get(group)?.get(feed) else 0
}

// No group has a feed that isn't marked for it, and no feed gives more than its stock.
pub spec fn is_allowed(barn: Barn, amounts: [List<Weight>]) -> Bool {
  amounts.size == barn.needs.size
    and (every group in 0..amounts.size { amounts[group].size == barn.stocks.size })
    and (every group in 0..barn.needs.size {
      every feed in 0..barn.stocks.size { barn.suits[group][feed] or amounts[group][feed] == 0 }
    })
    and (every feed in 0..barn.stocks.size { taken_from(barn, amounts, feed) <= barn.stocks[feed] })
}

pub proof fn an_amount_is_in_stock(barn: Barn, amounts: [List<Weight>], group: Int, feed: Int) {
  require is_allowed(barn, amounts)
    and 0 <= group < barn.needs.size
    and 0 <= feed < barn.stocks.size
  claim amounts[group][feed] <= barn.stocks[feed]

  sum_without(range_list(0, barn.needs.size), group, other => amount_at(amounts, other, feed))
}

// The same groups, needs and marks, and at least as much of each feed.
pub spec fn has_more_stock(richer: Barn, barn: Barn) -> Bool {
  richer.needs == barn.needs
    and richer.bands == barn.bands
    and richer.suits == barn.suits
    and richer.stocks.size == barn.stocks.size
    and every feed in 0..barn.stocks.size { richer.stocks[feed] >= barn.stocks[feed] }
}

pub spec fn added_stock(richer: Barn, barn: Barn) -> Int {
  range_list(0, barn.stocks.size)
    .sum(feed => (richer.stocks.get(feed) else 0) - (barn.stocks.get(feed) else 0))
}

// Says, of each feed, whether any of the chosen groups may eat it.
pub fn Barn.feeds_for(self, chosen: [Bool]) -> List<Bool> {
  proved require chosen.size == @needs.size
  claim result.size == @stocks.size
  claim every feed in 0..@stocks.size {
    result[feed] == any group in 0..@needs.size { chosen[group] and @suits[group][feed] }
  }

  List.filled_by(@stocks.size, feed => any group in 0..@needs.size {
    chosen[group] and @suits[group][feed]
  })
}
