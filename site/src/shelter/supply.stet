// The request for a shelter's target date, and how things would stand once it had arrived.
import ../rules/barn { Weight }
import ../rules/lines { Line, are_lines, lines_of }
import ../rules/outlook { Outlook, outlook_of }
import ../rules/plan { Days }
import ../rules/request { Request, delivered, is_delivered, is_request, is_usual, request_for }
import ../rules/request_proofs { the_request_is_enough }
import ./forecast { Forecast }
import ./shelter { Shelter }

pub const max_target_days = 366

pub type TargetProblem = before_the_count | too_far

// The day of the count and the target date both have to be fed.
pub fn target_days(shelter: Shelter) -> Days {
  spec wait = Int(shelter.target.day_number()) - Int(shelter.counted_on.day_number())
  claim succeeds == (0 <= wait < 366)
  claim if succeeds { result - 1 == wait }

  days = Int(shelter.target.day_number()) - Int(shelter.counted_on.day_number()) + 1
  if days < 1 { fail TargetProblem.before_the_count }
  if days > max_target_days { fail TargetProblem.too_far }
  days
}

pub data Supply {
  target: Days,
  unit_weights: List<Weight>,
  request: Request,
  lines: List<Line>,
  after: Outlook,
}

pub fn supply_for(forecast: Forecast, target: Days) -> Supply {
  spec plan = forecast.outlook.plan
  claim terminates
  claim result.target == target
  claim result.unit_weights == forecast.shelter.feeds.map(feed => feed.weight_of_one())
  claim is_request(result.request, plan, target, result.unit_weights)
  claim are_lines(result.lines, plan, result.unit_weights, result.request)
  claim is_delivered(
    result.after.rations.barn, plan.shares.barn, result.request, result.unit_weights,
  )
  claim if every group, weight in result.request.missing {
    weight == 0 or result.request.sources[group] is not none
  } {
    (result.after.days else target) >= target
  }

  // The feed that the coordinator chose is the one that's asked for, if it can be.
  claim every g, group in forecast.shelter.groups {
    every f, feed in forecast.shelter.feeds {
      if group.ask_for == feed.id and group.may_eat.has(feed.id) and feed.weight_of_one() > 0 {
        result.request.sources[g] == f
      }
    }
  }

  // No group's diet is changed unless the coordinator chose that.
  claim every g, group in forecast.shelter.groups {
    if result.request.sources[g] is some(f) and group.ask_for != forecast.shelter.feeds[f].id {
      is_usual(forecast.outlook, result.unit_weights, g, f)
    }
  }

  // Nothing is ordered for a group that isn't ticked for it.
  claim every line in result.lines {
    every g, group in forecast.shelter.groups {
      if line.is_for[g] { group.may_eat.has(forecast.shelter.feeds[line.feed].id) }
    }
  }

  // A group is only left without a source if none of its feeds has a weight.
  claim every g, group in forecast.shelter.groups {
    (result.request.sources[g] is none) == every feed in forecast.shelter.feeds {
      not group.may_eat.has(feed.id) or feed.weight_of_one() == 0
    }
  }

  (shelter, outlook) = (forecast.shelter, forecast.outlook)
  unit_weights = shelter.feeds.map(feed => feed.weight_of_one())
  preferred = shelter.groups.map(group => position_of(shelter, group.ask_for))
  request = request_for(outlook, target, unit_weights, preferred)
  after = outlook_of(delivered(outlook.plan.shares.barn, request, unit_weights))
  prove if every group, weight in request.missing {
    weight == 0 or request.sources[group] is not none
  } {
    (after.days else target) >= target
  } by {
    the_request_is_enough(plan, target, unit_weights, request, after.plan)
  }

  Supply {
    target,
    unit_weights,
    request,
    lines: lines_of(outlook.plan, target, unit_weights, request),
    after,
  }
}

fn position_of(shelter: Shelter, feed_id: Int?) -> Size? {
  claim every at, feed in shelter.feeds { (result == at) == (feed_id == feed.id) }

  Size(try shelter.feeds.find_where(feed => feed_id == feed.id))
}

// Says, of each group, whether it lacks feed and has none that can be asked for.
pub fn Supply.stranded(self) -> List<Bool> {
  claim result.size == @request.missing.size
  claim every group, weight in @request.missing {
    result[group] == (weight > 0 and @request.sources[group] is none)
  }

  List.filled_by(
    @request.missing.size,
    group => @request.missing[group] > 0 and @request.sources[group] is none,
  )
}
