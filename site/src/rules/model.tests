// A slow model for the tests to compare with. It knows nothing of flows: it tries every set of
// eaters, since some set is short of feed exactly when the stock can't be shared out (Hall's
// theorem).
import ./barn { Barn, Weight }
import ./herd { Herd }

// Small numbers make ties and empty rows common.
pub type SmallNeed = Int where 0 <= it <= 9
pub type SmallStock = Int where 0 <= it <= 120
pub data SmallBarn { needs: [SmallNeed; 5], stocks: [SmallStock; 4], suits: [[Bool; 4]; 5] }

pub fn SmallBarn.barn(self) -> Barn {
  Barn {
    needs: @needs.map(need => Weight(need)),
    stocks: @stocks.map(stock => Weight(stock)),
    suits: @suits.map(row => row.map(tick => tick)),
  }
}

pub data SmallHerd { small: SmallBarn, limited: [[Bool; 4]; 5], limits: [SmallNeed; 5] }

pub fn SmallHerd.herd(self) -> Herd {
  Herd {
    barn: @small.barn(),
    limited: @limited.map(row => row.map(mark => mark)),
    limits: @limits.map(limit => Weight(limit)),
  }
}

pub fn no_limits(barn: Barn) -> Herd {
  Herd {
    barn,
    limited: barn.suits.map(row => row.map(_ => false)),
    limits: List<Weight>.filled(barn.needs.size, 0),
  }
}

pub fn subsets(items: [Int]) -> List<List<Int>> {
  List.filled_by(
    1 << items.size,
    bits => positions(items.size).filter(at => (bits >> at) & 1 == 1).map(at => items[at]),
  )
}

pub fn positions(count: Int) -> List<Int> { List.filled_by(count, at => at) }

// The weight of every feed that any of these eaters may eat.
pub fn stock_for(barn: Barn, eaters: [Int]) -> Int {
  positions(barn.stocks.size)
    .filter(feed => eaters.any(eater => barn.suits[eater][feed]))
    .sum(feed => barn.stocks[feed])
}

// The least weight by which the eaters have to fall short of what they want.
pub fn shortfall(barn: Barn, wants: [Int]) -> Int {
  gaps = subsets(positions(wants.size))
    .map(eaters => eaters.sum(eater => wants[eater]) - stock_for(barn, eaters))
  gaps.max() else 0
}

// Whether each group can have what it wants, with no more limited feed than its limit for so many
// days. This knows nothing of parts: no set of feeds may be asked for more than it has.
pub fn can_feed(herd: Herd, wants: [Int], days: Int) -> Bool {
  feeds = positions(herd.barn.stocks.size)
  subsets(feeds).all(scarce => {
    asked = positions(wants.size).sum(group => {
      others = feeds.filter(feed => herd.barn.suits[group][feed] and not scarce.has(feed))
      if others.any(feed => not herd.limited[group][feed]) { return 0 }
      max(wants[group] - if others.is_empty() { 0 } else { days * herd.limits[group] }, 0)
    })

    asked <= scarce.sum(feed => herd.barn.stocks[feed])
  })
}

// The smallest set of eaters that falls the furthest short of one more day.
pub fn first_short(barn: Barn, days: Int) -> List<Int> {
  worst = subsets(positions(barn.needs.size))
    .min_by(eaters => (stock_for(barn, eaters) - (days + 1) * need_of(barn, eaters), eaters.size))
  worst else panic("there's always the empty set")
}

// Finds the set of eaters with the least stock for its need, gives it all of that stock, and starts
// again with the rest.
pub fn days_of_each(barn: Barn) -> List<Int?> {
  var rest = barn, days = List<Int?>.filled(barn.needs.size, none)
  loop {
    going = positions(days.size).filter(eater => barn.needs[eater] > 0 and days[eater] is none)
    sets = subsets(going).filter(eaters => not eaters.is_empty())
    tightest = sets.min_by(eaters => stock_for(rest, eaters) * 1_000_000 / need_of(barn, eaters))
      else return days
    for eater in tightest {
      days[eater] = stock_for(rest, tightest) / need_of(barn, tightest)
    }

    for feed in 0..barn.stocks.size {
      if tightest.any(eater => barn.suits[eater][feed]) { rest.stocks[feed] = 0 }
    }
  }
}

// The groups with no whole day are settled again, with a hundredth of a day in place of a day. That
// comes to the same as having a hundred times the stock.
pub fn percent_of_each(barn: Barn) -> List<Int?> {
  days = days_of_each(barn)
  days_of_each(Barn {
    needs: List<Weight>.filled_by(days.size, at => if days[at] == 0 { barn.needs[at] } else { 0 }),
    stocks: barn.stocks.map(stock => Weight(100 * stock)),
    suits: barn.suits,
  })
}

// The remainders, and then the allowances.
pub fn parts_of(herd: Herd) -> Barn {
  (barn, groups) = (herd.barn, herd.limits.size)
  var needs = barn.needs + List<Weight>.filled(groups, 0), suits = barn.suits + barn.suits
  for group, limit in herd.limits {
    for feed, is_ticked in barn.suits[group] {
      if is_ticked and herd.limited[group][feed] and limit < barn.needs[group] {
        needs[group] = barn.needs[group] - limit
        needs[groups + group] = limit
        suits[group][feed] = false
      }
    }
  }

  Barn { needs, stocks: barn.stocks, suits }
}

// Each group has the smaller figure of its two parts.
pub fn shorter_parts(figures: [Int?]) -> List<Int?> {
  groups = figures.size / 2
  positions(groups).map(at => [figures[at], figures[groups + at]].filter_map(it => it).min())
}

// Raises the groups with no whole day by one percent at a time. The fewest parts that lack the most
// for the next percent stop there, and have all of their feeds. Weights are in hundredths here.
pub fn percents_within_limits(herd: Herd) -> List<Int?> {
  var parts = parts_of(herd)
  (days, groups) = (days_of_each(parts), herd.limits.size)
  var percents = List<Int?>.filled(days.size, none)
  for percent in 0..100 {
    wants = positions(days.size).map(part => {
      eaten = (percent + 1) * herd.barn.needs[part % groups]
      allowed = min(eaten, 100 * parts.needs[groups + part % groups])
      if part < groups { eaten - allowed } else { allowed }
    })

    going = positions(days.size).filter(part => days[part] == 0 and percents[part] is none)
    stuck = subsets(going)
        .min_by(set => (100 * stock_for(parts, set) - set.sum(part => wants[part]), set.size))
      else panic("there's always the empty set")
    for part in stuck {
      percents[part] = percent
      for feed in 0..parts.stocks.size {
        if parts.suits[part][feed] { parts.stocks[feed] = 0 }
      }
    }
  }

  shorter_parts(percents)
}

fn need_of(barn: Barn, eaters: [Int]) -> Int { eaters.sum(eater => barn.needs[eater]) }
