// The request for a shelter's target date, and how things would stand once it had arrived.
import ../rules/barn { Weight }
import ../rules/herd { Herd }
import ../rules/lines { Line, are_lines, lines_of }
import ../rules/outlook { Outlook, outlook_of }
import ../rules/part_rations { one_percent }
import ../rules/plan { Days }
import ../rules/request {
  Request, is_request, is_source, is_with_request, request_for, with_request,
}
import ../rules/request_proofs { the_request_is_enough }
import ./forecast { Forecast, is_within_limits }
import ./shelter { Shelter }

pub const max_target_days = 366

pub type TargetProblem = before_the_count | too_far

// The day of the count and the target date both have to be fed.
pub fn target_days(shelter: Shelter) -> Days {
  spec wait = Int(shelter.target.day_number()) - Int(shelter.counted_on.day_number())
  claim succeeds == (0 <= wait < 366)
  claim if succeeds { result - 1 == wait }

  days = Int(shelter.target.day_number()) - Int(shelter.counted_on.day_number()) + 1
  if days < 1 { fail TargetProblem.before_the_count }
  if days > max_target_days { fail TargetProblem.too_far }
  days
}

pub data Supply {
  // The groups, and the stock that's on hand.
  herd: Herd,
  target: Days,
  // By feed, the weight of one bale or bag.
  unit_weights: List<Weight>,
  request: Request,
  lines: List<Line>,
  // How things would stand with the request.
  after: Outlook,
}

pub fn supply_for(forecast: Forecast, target: Days) -> Supply {
  spec plan = forecast.outlook.plan
  spec herd = forecast.outlook.herd
  claim terminates
  claim result.herd == herd and result.target == target
  claim result.unit_weights == forecast.shelter.feeds.map(feed => feed.weight_of_one())
  claim is_request(result.request, plan, target, result.unit_weights)
  claim are_lines(result.lines, plan, result.unit_weights, result.request)
  claim is_with_request(result.after.herd, herd, result.request, result.unit_weights)
  claim is_within_limits(result.after, forecast.shelter)
  claim if every part, weight in result.request.missing {
    weight == 0 or result.request.sources[part] is not none
  } {
    (result.after.days else target) >= target
  }

  // No group's diet is changed unless the coordinator chose that.
  claim every part, source in result.request.sources {
    chosen = position_of(forecast.shelter, forecast.shelter.groups[herd.group_of(part)].ask_for)
    if source is some(feed) {
      is_source(forecast.outlook, result.unit_weights, part, chosen, feed)
    }
  }

  // The feed that the coordinator chose is the one that's asked for, if it can be. It's not asked
  // for a remainder that may not have it.
  claim every g, group in forecast.shelter.groups {
    every f, feed in forecast.shelter.feeds {
      if group.ask_for == feed.id and group.may_eat.has(feed.id) and feed.weight_of_one() > 0 {
        result.request.sources[herd.allowance_of(g)] == f
          and (result.request.sources[herd.remainder_of(g)] == f)
            == not (herd.is_divided(g) and group.limited.has(feed.id))
      }
    }
  }

  // Nothing is ordered for a group that isn't ticked for it, and nothing limited for a remainder.
  claim every line in result.lines {
    id = forecast.shelter.feeds[line.feed].id
    every g, group in forecast.shelter.groups {
      (remainder, allowance) = (herd.remainder_of(g), herd.allowance_of(g))
      (if line.is_for[remainder] or line.is_for[allowance] { group.may_eat.has(id) })
        and if line.is_for[remainder] and group.limited.has(id) { group.limit() >= group.need() }
    }
  }

  // A part is only left without a source if none of the feeds that it may have has a weight.
  claim every part, source in result.request.sources {
    (source is none) == every f, feed in forecast.shelter.feeds {
      not plan.shares.barn.suits[part][f] or feed.weight_of_one() == 0
    }
  }

  (shelter, outlook) = (forecast.shelter, forecast.outlook)
  unit_weights = shelter.feeds.map(feed => feed.weight_of_one())
  preferred = shelter.groups.map(group => position_of(shelter, group.ask_for))
  request = request_for(outlook, target, unit_weights, preferred)
  after = outlook_of(with_request(outlook.herd, request, unit_weights))
  prove every need in after.herd.barn.needs { need == 100 * one_percent(need) }
  prove if every part, weight in request.missing {
    weight == 0 or request.sources[part] is not none
  } {
    (after.days else target) >= target
  } by {
    the_request_is_enough(outlook, target, unit_weights, request, after)
  }

  Supply {
    herd: outlook.herd,
    target,
    unit_weights,
    request,
    lines: lines_of(outlook.plan, target, unit_weights, request),
    after,
  }
}

fn position_of(shelter: Shelter, feed_id: Int?) -> Size? {
  claim every at, feed in shelter.feeds { (result == at) == (feed_id == feed.id) }

  Size(try shelter.feeds.find_where(feed => feed_id == feed.id))
}

// What a group lacks for the target, in both its parts.
pub fn Supply.missing(self, group: Size) -> Weight {
  @request.missing[@herd.remainder_of(group)] + @request.missing[@herd.allowance_of(group)]
}

// How much of that no feed can be asked for.
pub fn Supply.uncovered(self, group: Size) -> Weight {
  require @request.missing.size == @request.sources.size == 2 * @herd.limits.size
  require group < @herd.limits.size
  claim (result > 0) == any part in [@herd.remainder_of(group), @herd.allowance_of(group)] {
    @request.missing[part] > 0 and @request.sources[part] is none
  }

  @uncovered_in(@herd.remainder_of(group)) + @uncovered_in(@herd.allowance_of(group))
}

// How much of that can't be a limited feed.
pub fn Supply.uncovered_beyond_limit(self, group: Size) -> Weight {
  if @herd.is_divided(group) { @uncovered_in(@herd.remainder_of(group)) } else { 0 }
}

fn Supply.uncovered_in(self, part: Size) -> Weight {
  if @request.sources[part] is none { @request.missing[part] } else { 0 }
}
