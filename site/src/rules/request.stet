// What to ask for to reach a target. It only adds to each group's share, so the plan can be
// followed while the delivery is on its way.
import ./barn { Barn, Weight, an_amount_is_in_stock, given_to }
import ./outlook { Outlook }
import ./plan { Days, Plan }

pub data Request {
  // For each group, the weight that it lacks, and the feed to make that up with.
  missing: List<Weight>,
  sources: List<Size?>,
  // For each feed, how many whole bales or bags to ask for.
  units: List<Int>,
}

pub spec fn is_request(request: Request, plan: Plan, target: Int, unit_weights: [Weight]) -> Bool {
  barn = plan.shares.barn
  request.missing.size == barn.needs.size
    and request.sources.size == barn.needs.size
    and request.units.size == barn.stocks.size
    and unit_weights.size == barn.stocks.size
    and (every group, weight in request.missing {
      weight == max(target * barn.needs[group] - given_to(barn, plan.shares.amounts, group), 0)
    })
    and (every group, source in request.sources {
      match source {
        some(feed) => can_supply(barn, unit_weights, group, feed)
        none => every feed in 0..barn.stocks.size {
          not can_supply(barn, unit_weights, group, feed)
        }
      }
    })
    and every feed, units in request.units {
      is_rounded_up(units, unit_weights[feed], exact_weight(request.missing, request.sources, feed))
    }
}

pub fn can_supply(barn: Barn, unit_weights: [Weight], group: Size, feed: Size) -> Bool {
  feed < barn.stocks.size and barn.suits[group][feed] and unit_weights[feed] > 0
}

pub spec fn exact_weight(missing: [Weight], sources: [Size?], feed: Int) -> Int {
  range_list(0, missing.size).sum(group => asked(missing, sources, group, feed))
}

pub spec fn asked(missing: [Weight], sources: [Size?], group: Int, feed: Int) -> Int {
  if sources.get(group) is some(some(source)) and source == feed {
    missing.get(group) else 0
  } else {
    0
  }
}

// These units are enough for the weight, and one fewer wouldn't be.
spec fn is_rounded_up(units: Int, unit_weight: Int, weight: Int) -> Bool {
  units >= 0
    and units * unit_weight >= weight
    and (units == 0 or (units - 1) * unit_weight < weight)
}

// Of the feeds that can be asked for, the group eats no other more in its whole days. And this one
// is on hand, if any of them is.
pub spec fn is_usual(outlook: Outlook, unit_weights: [Weight], group: Int, feed: Int) -> Bool {
  rations = outlook.rations
  every other, stock in rations.barn.stocks {
    if rations.barn.suits[group][other] and unit_weights[other] > 0 {
      (outlook.plan.days[group] == 0
          or rations.amounts[group][other] <= rations.amounts[group][feed])
        and (stock == 0 or rations.barn.stocks[feed] > 0)
    }
  }
}

// `preferred` has the feed that the coordinator would rather ask for, for each group.
pub fn request_for(
  outlook: Outlook,
  target: Days,
  unit_weights: [Weight],
  preferred: [Size?],
) -> Request {
  require unit_weights.size == outlook.plan.shares.barn.stocks.size
  require preferred.size == outlook.plan.days.size
  claim is_request(result, outlook.plan, target, unit_weights)
  claim every group, choice in preferred {
    if choice is some(feed) and can_supply(outlook.plan.shares.barn, unit_weights, group, feed) {
      result.sources[group] == feed
    }
  }

  claim every group, source in result.sources {
    if source is some(feed) and preferred[group] != feed {
      is_usual(outlook, unit_weights, group, feed)
    }
  }

  plan = outlook.plan
  needs = plan.shares.barn.needs
  missing = List<Weight>.filled_by(
    needs.size,
    group => max(target * needs[group] - plan.shares.total(group), 0),
  )
  sources =
    List.filled_by(needs.size, group => source_for(outlook, unit_weights, group, preferred[group]))
  units =
    List.filled_by(unit_weights.size, feed => units_of(missing, sources, feed, unit_weights[feed]))
  Request { missing, sources, units }
}

// Unless there's a preference, it's more of what the group eats most, since a sudden change of feed
// can make an animal ill. A part ration doesn't count, and the stock settles a tie.
fn source_for(outlook: Outlook, unit_weights: [Weight], group: Size, preferred: Size?) -> Size? {
  require group < outlook.plan.days.size and unit_weights.size == outlook.rations.barn.stocks.size
  spec rations = outlook.rations
  claim match result {
    some(feed) => can_supply(rations.barn, unit_weights, group, feed)
      and (preferred == feed or is_usual(outlook, unit_weights, group, feed))
    none => every feed in 0..unit_weights.size {
      not can_supply(rations.barn, unit_weights, group, feed)
    }
  }

  claim if preferred is some(feed) and can_supply(rations.barn, unit_weights, group, feed) {
    result == feed
  }

  barn = outlook.rations.barn
  if preferred is some(feed) and can_supply(barn, unit_weights, group, feed) { return feed }

  is_part = outlook.part_ration(group) is not none
  eaten = outlook.rations.amounts[group].map(weight => if is_part { 0 } else { weight })
  var best: Size? = none
  for feed, weight in eaten {
    invariant if best is some(chosen) {
      can_supply(barn, unit_weights, group, chosen) and eaten[chosen] <= barn.stocks[chosen]
    }

    invariant every done in 0..feed {
      if can_supply(barn, unit_weights, group, done) {
        best is some(chosen)
          and eaten[done] <= eaten[chosen]
          and (barn.stocks[done] == 0 or barn.stocks[chosen] > 0)
      }
    }

    proof an_amount_is_in_stock(barn, rations.amounts, group, feed)
    if not can_supply(barn, unit_weights, group, feed) { continue }
    if best is not some(other) or (weight, barn.stocks[feed]) > (eaten[other], barn.stocks[other]) {
      best = feed
    }
  }

  best
}

fn units_of(missing: [Weight], sources: [Size?], feed: Size, unit_weight: Weight) -> Int {
  require missing.size == sources.size
  claim is_rounded_up(result, unit_weight, exact_weight(missing, sources, feed))

  var weight: Weight = 0
  for group, source in sources {
    if source == feed { weight += missing[group] }
  }

  if weight == 0 { 0 } else { weight.ceil_div(unit_weight) }
}

// The barn once the request has arrived.
pub fn delivered(barn: Barn, request: Request, unit_weights: [Weight]) -> Barn {
  require request.units.size == barn.stocks.size and unit_weights.size == barn.stocks.size
  claim is_delivered(result, barn, request, unit_weights)

  stocks = List<Weight>.filled_by(
    barn.stocks.size,
    feed => barn.stocks[feed] + request.units[feed] * unit_weights[feed],
  )
  Barn { ..barn, stocks }
}

pub spec fn is_delivered(
  richer: Barn,
  barn: Barn,
  request: Request,
  unit_weights: [Weight],
) -> Bool {
  richer.needs == barn.needs
    and richer.suits == barn.suits
    and richer.stocks.size == barn.stocks.size
    and every feed, stock in richer.stocks {
      stock == barn.stocks[feed] + request.units[feed] * unit_weights[feed]
    }
}
