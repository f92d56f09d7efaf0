// What to ask for to reach a target. It only adds to each part's share, so the plan can be
// followed while the feed is on its way.
import ./barn { Barn, Weight, an_amount_is_in_stock, given_to }
import ./herd { Herd }
import ./outlook { Outlook }
import ./plan { Days, Plan }

pub data Request {
  // By part, the weight that it lacks, and the feed to make that up with.
  missing: List<Weight>,
  sources: List<Size?>,
  // By feed, how many whole bales or bags to ask for.
  units: List<Int>,
}

pub spec fn is_request(request: Request, plan: Plan, target: Int, unit_weights: [Weight]) -> Bool {
  barn = plan.shares.barn
  barn.bands.is_empty()
    and request.missing.size == barn.needs.size
    and request.sources.size == barn.needs.size
    and request.units.size == barn.stocks.size
    and unit_weights.size == barn.stocks.size
    and (every part, weight in request.missing {
      weight == max(target * barn.needs[part] - given_to(barn, plan.shares.amounts, part), 0)
    })
    and (every part, source in request.sources {
      match source {
        some(feed) => can_supply(barn, unit_weights, part, feed)
        none => every feed in 0..barn.stocks.size { not can_supply(barn, unit_weights, part, feed) }
      }
    })
    and every feed, units in request.units {
      is_rounded_up(units, unit_weights[feed], exact_weight(request.missing, request.sources, feed))
    }
}

pub fn can_supply(barn: Barn, unit_weights: [Weight], eater: Size, feed: Size) -> Bool {
  feed < barn.stocks.size and barn.suits[eater][feed] and unit_weights[feed] > 0
}

pub spec fn exact_weight(missing: [Weight], sources: [Size?], feed: Int) -> Int {
  range_list(0, missing.size).sum(part => asked(missing, sources, part, feed))
}

pub spec fn asked(missing: [Weight], sources: [Size?], part: Int, feed: Int) -> Int {
  if sources.get(part) is some(some(source)) and source == feed {
    missing.get(part) else 0
  } else {
    0
  }
}

// These units are enough for the weight, and one fewer wouldn't be.
spec fn is_rounded_up(units: Int, unit_weight: Int, weight: Int) -> Bool {
  units >= 0
    and units * unit_weight >= weight
    and (units == 0 or (units - 1) * unit_weight < weight)
}

// Of the feeds that can be asked for a part, its group eats no other more in its whole days. And
// this one is on hand, if any of them is.
pub spec fn is_usual(outlook: Outlook, unit_weights: [Weight], part: Size, feed: Int) -> Bool {
  (rations, group) = (outlook.rations, outlook.herd.group_of(part))
  every other, stock in rations.barn.stocks {
    if outlook.plan.shares.barn.suits[part][other] and unit_weights[other] > 0 {
      (outlook.own_days[group] == 0
          or rations.amounts[group][other] <= rations.amounts[group][feed])
        and (stock == 0 or rations.barn.stocks[feed] > 0)
    }
  }
}

// The coordinator's choice, if the part may have it. Otherwise it's the usual unlimited feed, and a
// limited one only for want of any other.
pub spec fn is_source(
  outlook: Outlook,
  unit_weights: [Weight],
  part: Size,
  preferred: Size?,
  source: Size,
) -> Bool {
  parts = outlook.plan.shares.barn
  remainder = outlook.herd.remainder_of(outlook.herd.group_of(part))
  if preferred is some(feed) and can_supply(parts, unit_weights, part, feed) {
    source == feed
  } else if any feed in 0..unit_weights.size { can_supply(parts, unit_weights, remainder, feed) } {
    can_supply(parts, unit_weights, remainder, source)
      and is_usual(outlook, unit_weights, remainder, source)
  } else {
    is_usual(outlook, unit_weights, part, source)
  }
}

// `unit_weights` is by feed. `preferred` is by group, and has the feed that the coordinator would
// rather ask for.
pub fn request_for(
  outlook: Outlook,
  target: Days,
  unit_weights: [Weight],
  preferred: [Size?],
) -> Request {
  require unit_weights.size == outlook.plan.shares.barn.stocks.size
  require preferred.size == outlook.own_days.size
  claim is_request(result, outlook.plan, target, unit_weights)
  claim every part, source in result.sources {
    if source is some(feed) {
      is_source(outlook, unit_weights, part, preferred[outlook.herd.group_of(part)], feed)
    }
  }

  plan = outlook.plan
  needs = plan.shares.barn.needs
  missing = List<Weight>.filled_by(
    needs.size,
    part => max(target * needs[part] - plan.shares.total(part), 0),
  )
  sources = List.filled_by(needs.size, part => {
    source_for(outlook, unit_weights, part, preferred[outlook.herd.group_of(part)])
  })

  units =
    List.filled_by(unit_weights.size, feed => units_of(missing, sources, feed, unit_weights[feed]))
  Request { missing, sources, units }
}

fn source_for(outlook: Outlook, unit_weights: [Weight], part: Size, preferred: Size?) -> Size? {
  require part < outlook.plan.days.size and unit_weights.size == outlook.rations.barn.stocks.size
  spec parts = outlook.plan.shares.barn
  claim match result {
    some(feed) => can_supply(parts, unit_weights, part, feed)
      and is_source(outlook, unit_weights, part, preferred, feed)
    none => every feed in 0..unit_weights.size { not can_supply(parts, unit_weights, part, feed) }
  }

  if preferred is some(feed) and can_supply(outlook.plan.shares.barn, unit_weights, part, feed) {
    return feed
  }

  remainder = outlook.herd.remainder_of(outlook.herd.group_of(part))
  if usual_feed(outlook, unit_weights, remainder) is some(unlimited) { return unlimited }
  usual_feed(outlook, unit_weights, part)
}

// It's more of what the group eats most, since a sudden change of feed can make an animal ill. A
// part ration doesn't count, and the stock settles a tie.
fn usual_feed(outlook: Outlook, unit_weights: [Weight], part: Size) -> Size? {
  require part < outlook.plan.days.size and unit_weights.size == outlook.rations.barn.stocks.size
  spec rations = outlook.rations
  spec parts = outlook.plan.shares.barn
  claim match result {
    some(feed) =>
      can_supply(parts, unit_weights, part, feed) and is_usual(outlook, unit_weights, part, feed)
    none => every feed in 0..unit_weights.size { not can_supply(parts, unit_weights, part, feed) }
  }

  (barn, group) = (outlook.plan.shares.barn, outlook.herd.group_of(part))
  has_no_day = outlook.own_days[group] == 0
  eaten = outlook.rations.amounts[group].map(weight => if has_no_day { 0 } else { weight })
  var best: Size? = none
  for feed, weight in eaten {
    invariant if best is some(chosen) {
      can_supply(barn, unit_weights, part, chosen) and eaten[chosen] <= barn.stocks[chosen]
    }

    invariant every done in 0..feed {
      if can_supply(barn, unit_weights, part, done) {
        best is some(chosen)
          and eaten[done] <= eaten[chosen]
          and (barn.stocks[done] == 0 or barn.stocks[chosen] > 0)
      }
    }

    proof an_amount_is_in_stock(rations.barn, rations.amounts, group, feed)
    if not can_supply(barn, unit_weights, part, feed) { continue }
    if best is not some(other) or (weight, barn.stocks[feed]) > (eaten[other], barn.stocks[other]) {
      best = feed
    }
  }

  best
}

fn units_of(missing: [Weight], sources: [Size?], feed: Size, unit_weight: Weight) -> Int {
  require missing.size == sources.size
  claim is_rounded_up(result, unit_weight, exact_weight(missing, sources, feed))

  var weight: Weight = 0
  for part, source in sources {
    if source == feed { weight += missing[part] }
  }

  if weight == 0 { 0 } else { weight.ceil_div(unit_weight) }
}

// The herd once the request has arrived.
pub fn with_request(herd: Herd, request: Request, unit_weights: [Weight]) -> Herd {
  require request.units.size == herd.barn.stocks.size and unit_weights.size == request.units.size
  claim is_with_request(result, herd, request, unit_weights)

  stocks = List<Weight>.filled_by(
    unit_weights.size,
    feed => herd.barn.stocks[feed] + request.units[feed] * unit_weights[feed],
  )
  Herd { ..herd, barn: Barn { ..herd.barn, stocks } }
}

pub spec fn is_with_request(
  richer: Herd,
  herd: Herd,
  request: Request,
  unit_weights: [Weight],
) -> Bool {
  richer.barn.needs == herd.barn.needs
    and richer.barn.suits == herd.barn.suits
    and richer.limited == herd.limited
    and richer.limits == herd.limits
    and richer.barn.stocks.size == herd.barn.stocks.size
    and every feed, stock in richer.barn.stocks {
      stock == herd.barn.stocks[feed] + request.units[feed] * unit_weights[feed]
    }
}
