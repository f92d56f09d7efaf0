// Why a request is enough, and why none could be lighter. Nothing here is ever run.
import ./answer { days_left, ending_by, feeds_everyone }
import ./barn { Barn, Weight, amount_at, given_to, taken_from }
import ./bound { added_stock, given_to_all, has_more_stock, only_stock_gives_more }
import ./plan { Days, Plan }
import ./request { Request, asked, exact_weight, is_delivered, is_request }

// If every group that lacks feed has one that can be asked for, the delivery reaches the target.
pub proof fn the_request_is_enough(
  plan: Plan,
  target: Days,
  unit_weights: [Weight],
  request: Request,
  after: Plan,
) {
  require is_request(request, plan, target, unit_weights)
  require is_delivered(after.shares.barn, plan.shares.barn, request, unit_weights)
  require every group, weight in request.missing {
    weight == 0 or request.sources[group] is not none
  }

  claim (days_left(after) else target) >= target

  if days_left(after) is some(days) and days < target {
    (barn, richer) = (plan.shares.barn, after.shares.barn)
    prove every group in 0..barn.needs.size {
      every feed in 0..barn.stocks.size { fits(plan, request, group, feed) }
    } by {
      prove amount_at(plan.shares.amounts, group, feed)
        <= taken_from(barn, plan.shares.amounts, feed)
      prove asked(request.missing, request.sources, group, feed)
        <= exact_weight(request.missing, request.sources, feed)
      prove richer.stocks[feed] == barn.stocks[feed] + request.units[feed] * unit_weights[feed]
    }

    amounts = topped_up(plan, request)
    prove every feed in 0..barn.stocks.size {
      taken_from(richer, amounts, feed) <= richer.stocks[feed]
    } by {
      each_feed_gives_its_part(barn, richer, plan.shares.amounts, amounts, request, feed)
    }

    prove every group in 0..barn.needs.size {
      given_to(richer, amounts, group) >= target * barn.needs[group]
    } by {
      each_group_gets_its_part(barn, richer, plan.shares.amounts, amounts, request, group)
    }

    prove feeds_everyone(richer, amounts, days + 1)
  }
}

// The plan's shares, with what each group lacks added from the feed that's asked for.
fn topped_up(plan: Plan, request: Request) -> List<List<Weight>> {
  spec barn = plan.shares.barn
  require request.missing.size == plan.days.size and request.sources.size == plan.days.size
  proved require every group in 0..barn.needs.size {
    every feed in 0..barn.stocks.size { fits(plan, request, group, feed) }
  }

  claim never panics
  claim result.size == barn.needs.size and every row in result { row.size == barn.stocks.size }
  claim is_topped_up(barn, plan.shares.amounts, result, request)

  amounts = plan.shares.amounts
  List.filled_by(amounts.size, group => List<Weight>.filled_by(amounts[group].size, feed => {
    amounts[group][feed] + if request.sources[group] == feed { request.missing[group] } else { 0 }
  }))
}

spec fn fits(plan: Plan, request: Request, group: Int, feed: Int) -> Bool {
  amount_at(plan.shares.amounts, group, feed) + asked(request.missing, request.sources, group, feed)
    <= Int.max_value()
}

spec fn is_topped_up(
  barn: Barn,
  before: [List<Weight>],
  after: [List<Weight>],
  request: Request,
) -> Bool {
  every group in 0..barn.needs.size {
    every feed in 0..barn.stocks.size {
      amount_at(after, group, feed)
        == amount_at(before, group, feed) + asked(request.missing, request.sources, group, feed)
    }
  }
}

proof fn each_feed_gives_its_part(
  barn: Barn,
  richer: Barn,
  before: [List<Weight>],
  after: [List<Weight>],
  request: Request,
  feed: Int,
) {
  require is_topped_up(barn, before, after, request) and 0 <= feed < barn.stocks.size
  require richer.needs.size == barn.needs.size == request.missing.size
  claim taken_from(richer, after, feed)
    == taken_from(barn, before, feed) + exact_weight(request.missing, request.sources, feed)
}

proof fn each_group_gets_its_part(
  barn: Barn,
  richer: Barn,
  before: [List<Weight>],
  after: [List<Weight>],
  request: Request,
  group: Int,
) {
  require is_topped_up(barn, before, after, request) and 0 <= group < barn.needs.size
  require richer.stocks.size == barn.stocks.size
    and barn.needs.size == request.missing.size == request.sources.size
  require match request.sources[group] {
    some(feed) => feed < barn.stocks.size
    none => request.missing[group] == 0
  }

  claim given_to(richer, after, group) == given_to(barn, before, group) + request.missing[group]

  if request.sources[group] is some(source) {
    sum_differs_at(
      range_list(0, barn.stocks.size),
      source,
      feed => amount_at(after, group, feed),
      feed => amount_at(before, group, feed),
    )
  }
}

// However else the feed were chosen and shared, no lighter delivery would reach the target.
pub proof fn nothing_less_is_enough(
  plan: Plan,
  target: Days,
  unit_weights: [Weight],
  request: Request,
  richer: Barn,
  other: [List<Weight>],
) {
  require is_request(request, plan, target, unit_weights)
  require has_more_stock(richer, plan.shares.barn) and feeds_everyone(richer, other, target)

  spec barn = plan.shares.barn
  claim added_stock(richer, barn) >= request.missing.sum()

  short = ending_by(plan, target - 1)
  only_stock_gives_more(plan.shares, short, richer, other)
  prove every group in 0..short.size {
    if short[group] {
      given_to(barn, plan.shares.amounts, group) + request.missing[group]
        <= given_to(richer, other, group)
    } else {
      request.missing[group] == 0
    }
  }

  // The short groups need all that's missing on top of their shares, and only new stock can give
  // it.
  prove given_to_all(barn, plan.shares.amounts, short) + request.missing.sum()
    <= given_to_all(richer, other, short)
}
