// Why a request is enough and comes in time, and why none could be lighter. Nothing here is ever
// run.
import ./answer { days_left, ending_by, feeds_everyone }
import ./barn { Barn, Weight, added_stock, amount_at, given_to, has_more_stock, needed, taken_from }
import ./herd { Herd, feeds_within_limits, is_restocked }
import ./lines { Line, are_lines }
import ./lack { hunger, lack_of, what_they_lack_is_their_hunger }
import ./limit_bound { parts_lack_at_most_what_is_added, whole_days_cover_the_parts }
import ./outlook { Outlook, the_rations_last }
import ./plan { Days, Plan }
import ./request { Request, asked, exact_weight, is_request, is_with_request }

// If every part that lacks feed has one that can be asked for, the request reaches the target.
pub proof fn the_request_is_enough(
  outlook: Outlook,
  target: Days,
  unit_weights: [Weight],
  request: Request,
  after: Outlook,
) {
  require is_request(request, outlook.plan, target, unit_weights)
  require is_with_request(after.herd, outlook.herd, request, unit_weights)
  require every part, weight in request.missing { weight == 0 or request.sources[part] is not none }

  claim (after.days else target) >= target

  the_parts_are_restocked(outlook, after)
  what_is_missing_is_enough(outlook.plan, target, request, after.plan)
}

proof fn the_parts_are_restocked(before: Outlook, after: Outlook) {
  require is_restocked(after.herd, before.herd)
  claim has_more_stock(after.plan.shares.barn, before.plan.shares.barn)

  (parts, richer, groups) =
    (before.plan.shares.barn, after.plan.shares.barn, before.herd.limits.size)
  prove every group in 0..groups {
    after.herd.is_divided(group) == before.herd.is_divided(group)
  }

  prove every part in 0..2 * groups {
    richer.needs[part] == parts.needs[part] and richer.suits[part] == parts.suits[part]
  } by {
    group = before.herd.group_of(part)
    (remainder, allowance) = (before.herd.remainder_of(group), before.herd.allowance_of(group))
    prove richer.suits[remainder] == parts.suits[remainder]
    prove richer.suits[allowance] == parts.suits[allowance]
  }
}

// The stock that has come by the first meal of a day, if each line comes on the morning it's due.
// The day of the count is day 0.
pub spec fn has_arrived(richer: Herd, herd: Herd, lines: [Line], day: Int) -> Bool {
  is_restocked(richer, herd) and every line in lines {
    if line.due <= day {
      richer.barn.stocks[line.feed] >= herd.barn.stocks[line.feed] + line.weight
    }
  }
}

// Nobody goes hungry while a line is on its way: on each day through the target, what has come so
// far is enough for all the days so far, and for that one, within the limits.
pub proof fn each_line_comes_in_time(
  outlook: Outlook,
  target: Days,
  unit_weights: [Weight],
  request: Request,
  lines: [Line],
  day: Days,
  by_then: Outlook,
) {
  spec plan = outlook.plan

  require is_request(request, plan, target, unit_weights)
    and are_lines(lines, plan, unit_weights, request)
  require every part, weight in request.missing { weight == 0 or request.sources[part] is not none }

  require day < target and has_arrived(by_then.herd, outlook.herd, lines, day)

  claim if by_then.days is some(days) { days > day }
  claim feeds_within_limits(by_then.herd, by_then.rations.amounts, day + 1)

  the_parts_are_restocked(outlook, by_then)
  (barn, richer) = (plan.shares.barn, by_then.plan.shares.barn)
  urgent = needed_by(plan, request, day)
  prove every feed in 0..barn.stocks.size {
    barn.stocks[feed] + exact_weight(urgent.missing, urgent.sources, feed) <= richer.stocks[feed]
  } by {
    prove exact_weight(urgent.missing, urgent.sources, feed)
      <= exact_weight(request.missing, request.sources, feed)
    if lines.first_where(line => line.feed == feed and line.due <= day) is some(line) {
      prove line.weight >= exact_weight(request.missing, request.sources, feed)
    } else {
      prove every part in 0..barn.needs.size {
        asked(urgent.missing, urgent.sources, part, feed) == 0
      }
    }
  }

  prove every part, weight in urgent.missing {
    given_to(barn, plan.shares.amounts, part) + weight >= (day + 1) * barn.needs[part]
  } by {
    prove (day + 1) * barn.needs[part] <= target * barn.needs[part]
    if plan.days[part] is some(own) and own > day {
      prove (day + 1) * barn.needs[part] <= own * barn.needs[part] == needed(barn, part, own)
    }
  }

  what_is_missing_is_enough(plan, day + 1, urgent, by_then.plan)
  the_rations_last(by_then, day + 1)
}

// A request, cut down to the parts whose own feed doesn't cover `day`.
fn needed_by(plan: Plan, request: Request, day: Days) -> Request {
  require request.missing.size == plan.days.size
  claim never panics
  claim result.sources == request.sources and result.missing.size == request.missing.size
  claim every part, weight in result.missing {
    weight == if (plan.days[part] else day) <= day { request.missing[part] } else { 0 }
  }

  missing = List<Weight>.filled_by(plan.days.size, part => if (plan.days[part] else day) <= day {
    request.missing[part]
  } else {
    0
  })

  Request { ..request, missing }
}

// Each part can keep its share, and take what it's missing from the new stock of its source.
proof fn what_is_missing_is_enough(plan: Plan, target: Days, request: Request, after: Plan) {
  require request.missing.size == request.sources.size == plan.days.size
  require has_more_stock(after.shares.barn, plan.shares.barn) and plan.shares.barn.bands.is_empty()
  require every part, weight in request.missing {
    given_to(plan.shares.barn, plan.shares.amounts, part) + weight
      >= target * plan.shares.barn.needs[part]
  }

  require every part, source in request.sources {
    match source {
      some(feed) => feed < plan.shares.barn.stocks.size and plan.shares.barn.suits[part][feed]
      none => request.missing[part] == 0
    }
  }

  require every feed, stock in plan.shares.barn.stocks {
    stock + exact_weight(request.missing, request.sources, feed) <= after.shares.barn.stocks[feed]
  }

  claim (days_left(after) else target) >= target

  if days_left(after) is some(days) and days < target {
    (barn, richer) = (plan.shares.barn, after.shares.barn)
    prove every part in 0..barn.needs.size {
      every feed in 0..barn.stocks.size { fits(plan, request, part, feed) }
    } by {
      prove amount_at(plan.shares.amounts, part, feed)
        <= taken_from(barn, plan.shares.amounts, feed)
      prove asked(request.missing, request.sources, part, feed)
        <= exact_weight(request.missing, request.sources, feed)
      prove barn.stocks[feed] + exact_weight(request.missing, request.sources, feed)
        <= richer.stocks[feed]
    }

    amounts = with_what_is_missing(plan, request)
    prove every feed in 0..barn.stocks.size {
      taken_from(richer, amounts, feed) <= richer.stocks[feed]
    } by {
      each_feed_gives_what_is_asked(barn, richer, plan.shares.amounts, amounts, request, feed)
    }

    prove every part in 0..barn.needs.size {
      given_to(richer, amounts, part) >= target * barn.needs[part]
    } by {
      each_part_gets_what_it_lacks(barn, richer, plan.shares.amounts, amounts, request, part)
    }

    prove feeds_everyone(richer, amounts, days + 1)
  }
}

// The plan's shares, with what each part lacks added from the feed that's asked for.
fn with_what_is_missing(plan: Plan, request: Request) -> List<List<Weight>> {
  spec barn = plan.shares.barn
  require request.missing.size == plan.days.size and request.sources.size == plan.days.size
  proved require every part in 0..barn.needs.size {
    every feed in 0..barn.stocks.size { fits(plan, request, part, feed) }
  }

  claim never panics
  claim result.size == barn.needs.size and every row in result { row.size == barn.stocks.size }
  claim adds_what_is_missing(barn, plan.shares.amounts, result, request)

  amounts = plan.shares.amounts
  List.filled_by(amounts.size, part => List<Weight>.filled_by(amounts[part].size, feed => {
    amounts[part][feed] + if request.sources[part] == feed { request.missing[part] } else { 0 }
  }))
}

spec fn fits(plan: Plan, request: Request, part: Int, feed: Int) -> Bool {
  amount_at(plan.shares.amounts, part, feed) + asked(request.missing, request.sources, part, feed)
    <= Int.max_value()
}

spec fn adds_what_is_missing(
  barn: Barn,
  before: [List<Weight>],
  after: [List<Weight>],
  request: Request,
) -> Bool {
  every part in 0..barn.needs.size {
    every feed in 0..barn.stocks.size {
      amount_at(after, part, feed)
        == amount_at(before, part, feed) + asked(request.missing, request.sources, part, feed)
    }
  }
}

proof fn each_feed_gives_what_is_asked(
  barn: Barn,
  richer: Barn,
  before: [List<Weight>],
  after: [List<Weight>],
  request: Request,
  feed: Int,
) {
  require adds_what_is_missing(barn, before, after, request) and 0 <= feed < barn.stocks.size
  require richer.needs.size == barn.needs.size == request.missing.size
  claim taken_from(richer, after, feed)
    == taken_from(barn, before, feed) + exact_weight(request.missing, request.sources, feed)
}

proof fn each_part_gets_what_it_lacks(
  barn: Barn,
  richer: Barn,
  before: [List<Weight>],
  after: [List<Weight>],
  request: Request,
  part: Int,
) {
  require adds_what_is_missing(barn, before, after, request) and 0 <= part < barn.needs.size
  require richer.stocks.size == barn.stocks.size
    and barn.needs.size == request.missing.size == request.sources.size
  require match request.sources[part] {
    some(feed) => feed < barn.stocks.size
    none => request.missing[part] == 0
  }

  claim given_to(richer, after, part) == given_to(barn, before, part) + request.missing[part]

  if request.sources[part] is some(source) {
    sum_differs_at(
      range_list(0, barn.stocks.size),
      source,
      feed => amount_at(after, part, feed),
      feed => amount_at(before, part, feed),
    )
  }
}

// However else the feed were chosen and shared within the limits, no lighter request would reach
// the target.
pub proof fn nothing_less_is_enough(
  outlook: Outlook,
  target: Days,
  unit_weights: [Weight],
  request: Request,
  richer: Herd,
  other: [List<Weight>],
) {
  spec herd = outlook.herd

  require is_request(request, outlook.plan, target, unit_weights)
  require is_restocked(richer, herd) and feeds_within_limits(richer, other, target)

  claim added_stock(richer.barn, herd.barn) >= request.missing.sum()

  // What's missing is just what the parts that end before the target lack between them.
  (parts, short) = (outlook.plan.shares.barn, ending_by(outlook.plan, target - 1))
  what_they_lack_is_their_hunger(outlook.plan.shares, short, target)
  prove every part in 0..short.size {
    request.missing[part] == hunger(outlook.plan.shares, short, target, part)
  }

  prove request.missing.sum() == lack_of(parts, short, target)
  whole_days_cover_the_parts(herd, parts, richer, other, target)
  parts_lack_at_most_what_is_added(herd, parts, short, target, richer.barn, other)
}
