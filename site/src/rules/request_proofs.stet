// Why a request is enough and comes in time, and why none could be lighter. Nothing here is ever
// run.
import ./answer { days_left, ending_by, feeds_everyone }
import ./barn { Barn, Weight, amount_at, given_to, taken_from }
import ./bound { added_stock, given_to_all, has_more_stock, only_stock_gives_more }
import ./herd { Herd, feeds_within_limits, is_restocked }
import ./lines { Line, are_lines }
import ./outlook { Outlook }
import ./plan { Days, Plan }
import ./request { Request, asked, exact_weight, is_delivered, is_request }

// If every part that lacks feed has one that can be asked for, the delivery reaches the target.
pub proof fn the_request_is_enough(
  outlook: Outlook,
  target: Days,
  unit_weights: [Weight],
  request: Request,
  after: Outlook,
) {
  require is_request(request, outlook.plan, target, unit_weights)
  require is_delivered(after.herd, outlook.herd, request, unit_weights)
  require every group, weight in request.missing {
    weight == 0 or request.sources[group] is not none
  }

  claim (after.days else target) >= target

  topping_up_is_enough(outlook.plan, target, request, after.plan)
}

// The stock that has come by the first meal of a day, if each line comes on the morning it's due.
// The day of the count is day 0.
pub spec fn has_arrived(richer: Barn, barn: Barn, lines: [Line], day: Int) -> Bool {
  has_more_stock(richer, barn) and every line in lines {
    if line.due <= day {
      richer.stocks[line.feed] >= barn.stocks[line.feed] + line.weight
    }
  }
}

// Nobody goes hungry while a line is on its way: on each day through the target, what has come so
// far is enough for all the days so far, and for that one.
pub proof fn each_line_comes_in_time(
  plan: Plan,
  target: Days,
  unit_weights: [Weight],
  request: Request,
  lines: [Line],
  day: Days,
  by_then: Plan,
) {
  require is_request(request, plan, target, unit_weights)
    and are_lines(lines, plan, unit_weights, request)
  require every group, weight in request.missing {
    weight == 0 or request.sources[group] is not none
  }

  require day < target and has_arrived(by_then.shares.barn, plan.shares.barn, lines, day)
  claim if days_left(by_then) is some(days) { days > day }

  (barn, richer) = (plan.shares.barn, by_then.shares.barn)
  urgent = needed_by(plan, request, day)
  prove every feed in 0..barn.stocks.size {
    barn.stocks[feed] + exact_weight(urgent.missing, urgent.sources, feed) <= richer.stocks[feed]
  } by {
    prove exact_weight(urgent.missing, urgent.sources, feed)
      <= exact_weight(request.missing, request.sources, feed)
    if lines.first_where(line => line.feed == feed and line.due <= day) is some(line) {
      prove line.weight >= exact_weight(request.missing, request.sources, feed)
    } else {
      prove every group in 0..barn.needs.size {
        asked(urgent.missing, urgent.sources, group, feed) == 0
      }
    }
  }

  topping_up_is_enough(plan, day + 1, urgent, by_then)
}

// The part of a request that's for the groups whose own feed doesn't cover `day`.
fn needed_by(plan: Plan, request: Request, day: Days) -> Request {
  require request.missing.size == plan.days.size
  claim never panics
  claim result.sources == request.sources and result.missing.size == request.missing.size
  claim every group, weight in result.missing {
    weight == if (plan.days[group] else day) <= day { request.missing[group] } else { 0 }
  }

  missing = List<Weight>.filled_by(plan.days.size, group => if (plan.days[group] else day) <= day {
    request.missing[group]
  } else {
    0
  })

  Request { ..request, missing }
}

// Each group can keep its share, and take what it's missing from the new stock of its source.
proof fn topping_up_is_enough(plan: Plan, target: Days, request: Request, after: Plan) {
  require request.missing.size == request.sources.size == plan.days.size
  require has_more_stock(after.shares.barn, plan.shares.barn)
  require every group, weight in request.missing {
    given_to(plan.shares.barn, plan.shares.amounts, group) + weight
      >= target * plan.shares.barn.needs[group]
  }

  require every group, source in request.sources {
    match source {
      some(feed) => feed < plan.shares.barn.stocks.size and plan.shares.barn.suits[group][feed]
      none => request.missing[group] == 0
    }
  }

  require every feed, stock in plan.shares.barn.stocks {
    stock + exact_weight(request.missing, request.sources, feed) <= after.shares.barn.stocks[feed]
  }

  claim (days_left(after) else target) >= target

  if days_left(after) is some(days) and days < target {
    (barn, richer) = (plan.shares.barn, after.shares.barn)
    prove every group in 0..barn.needs.size {
      every feed in 0..barn.stocks.size { fits(plan, request, group, feed) }
    } by {
      prove amount_at(plan.shares.amounts, group, feed)
        <= taken_from(barn, plan.shares.amounts, feed)
      prove asked(request.missing, request.sources, group, feed)
        <= exact_weight(request.missing, request.sources, feed)
      prove barn.stocks[feed] + exact_weight(request.missing, request.sources, feed)
        <= richer.stocks[feed]
    }

    amounts = topped_up(plan, request)
    prove every feed in 0..barn.stocks.size {
      taken_from(richer, amounts, feed) <= richer.stocks[feed]
    } by {
      each_feed_gives_its_part(barn, richer, plan.shares.amounts, amounts, request, feed)
    }

    prove every group in 0..barn.needs.size {
      given_to(richer, amounts, group) >= target * barn.needs[group]
    } by {
      each_group_gets_its_part(barn, richer, plan.shares.amounts, amounts, request, group)
    }

    prove feeds_everyone(richer, amounts, days + 1)
  }
}

// The plan's shares, with what each group lacks added from the feed that's asked for.
fn topped_up(plan: Plan, request: Request) -> List<List<Weight>> {
  spec barn = plan.shares.barn
  require request.missing.size == plan.days.size and request.sources.size == plan.days.size
  proved require every group in 0..barn.needs.size {
    every feed in 0..barn.stocks.size { fits(plan, request, group, feed) }
  }

  claim never panics
  claim result.size == barn.needs.size and every row in result { row.size == barn.stocks.size }
  claim is_topped_up(barn, plan.shares.amounts, result, request)

  amounts = plan.shares.amounts
  List.filled_by(amounts.size, group => List<Weight>.filled_by(amounts[group].size, feed => {
    amounts[group][feed] + if request.sources[group] == feed { request.missing[group] } else { 0 }
  }))
}

spec fn fits(plan: Plan, request: Request, group: Int, feed: Int) -> Bool {
  amount_at(plan.shares.amounts, group, feed) + asked(request.missing, request.sources, group, feed)
    <= Int.max_value()
}

spec fn is_topped_up(
  barn: Barn,
  before: [List<Weight>],
  after: [List<Weight>],
  request: Request,
) -> Bool {
  every group in 0..barn.needs.size {
    every feed in 0..barn.stocks.size {
      amount_at(after, group, feed)
        == amount_at(before, group, feed) + asked(request.missing, request.sources, group, feed)
    }
  }
}

proof fn each_feed_gives_its_part(
  barn: Barn,
  richer: Barn,
  before: [List<Weight>],
  after: [List<Weight>],
  request: Request,
  feed: Int,
) {
  require is_topped_up(barn, before, after, request) and 0 <= feed < barn.stocks.size
  require richer.needs.size == barn.needs.size == request.missing.size
  claim taken_from(richer, after, feed)
    == taken_from(barn, before, feed) + exact_weight(request.missing, request.sources, feed)
}

proof fn each_group_gets_its_part(
  barn: Barn,
  richer: Barn,
  before: [List<Weight>],
  after: [List<Weight>],
  request: Request,
  group: Int,
) {
  require is_topped_up(barn, before, after, request) and 0 <= group < barn.needs.size
  require richer.stocks.size == barn.stocks.size
    and barn.needs.size == request.missing.size == request.sources.size
  require match request.sources[group] {
    some(feed) => feed < barn.stocks.size
    none => request.missing[group] == 0
  }

  claim given_to(richer, after, group) == given_to(barn, before, group) + request.missing[group]

  if request.sources[group] is some(source) {
    sum_differs_at(
      range_list(0, barn.stocks.size),
      source,
      feed => amount_at(after, group, feed),
      feed => amount_at(before, group, feed),
    )
  }
}

// However else the feed were chosen and shared, no lighter delivery would reach the target.
pub proof fn nothing_less_is_enough(
  plan: Plan,
  target: Days,
  unit_weights: [Weight],
  request: Request,
  richer: Barn,
  other: [List<Weight>],
) {
  require is_request(request, plan, target, unit_weights)
  require has_more_stock(richer, plan.shares.barn) and feeds_everyone(richer, other, target)

  spec barn = plan.shares.barn
  claim added_stock(richer, barn) >= request.missing.sum()

  short = ending_by(plan, target - 1)
  only_stock_gives_more(plan.shares, short, richer, other)
  prove every group in 0..short.size {
    if short[group] {
      given_to(barn, plan.shares.amounts, group) + request.missing[group]
        <= given_to(richer, other, group)
    } else {
      request.missing[group] == 0
    }
  }

  // The short groups need all that's missing on top of their shares, and only new stock can give
  // it.
  prove given_to_all(barn, plan.shares.amounts, short) + request.missing.sum()
    <= given_to_all(richer, other, short)
}
