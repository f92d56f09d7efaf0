// A request as it's shown and sent to a supplier: a line for each feed, and the day that it's due.
import ./answer { least }
import ./barn { Weight }
import ./chosen { chosen_of }
import ./plan { Days, Plan }
import ./request { Request, is_request }

// One feed to ask for. `is_for` is by part, and `due` is how many days the first of those can wait.
pub data Line { key feed: Size, units: Int, weight: Weight, is_for: List<Bool>, due: Days }

// Every feed that's asked for has one line, every part that it can help is on one, and the most
// urgent is first.
pub spec fn are_lines(lines: [Line], plan: Plan, unit_weights: [Weight], request: Request) -> Bool {
  (every line in lines { is_line(line, plan, unit_weights, request) })
    and (every feed, units in request.units {
      units == 0 or any line in lines { line.feed == feed }
    })
    and (every part, source in request.sources {
      if request.missing[part] > 0 and source is some(feed) { request.units[feed] > 0 }
    })
    and every later in 0..lines.size {
      every earlier in 0..later {
        lines[earlier].feed != lines[later].feed and lines[earlier].due <= lines[later].due
      }
    }
}

// It asks for all that the request does, for just the parts that lack it, by the morning on which
// the first of them runs short.
pub spec fn is_line(line: Line, plan: Plan, unit_weights: [Weight], request: Request) -> Bool {
  line.feed < request.units.size
    and line.units == request.units[line.feed] > 0
    and line.weight == line.units * unit_weights[line.feed]
    and line.is_for.size == plan.days.size
    and (every part, is_for in line.is_for {
      is_for == (request.missing[part] > 0 and request.sources[part] == line.feed)
    })
    and (every part, days in plan.days {
      if line.is_for[part] { days is some(own) and line.due <= own }
    })
    and any part in 0..plan.days.size { line.is_for[part] and plan.days[part] == line.due }
}

pub fn lines_of(plan: Plan, target: Days, unit_weights: [Weight], request: Request) -> List<Line> {
  proved require is_request(request, plan, target, unit_weights)
  claim are_lines(result, plan, unit_weights, request)

  var lines = List<Line>()
  for feed in 0..request.units.size {
    invariant every line in lines {
      line.feed < feed and is_line(line, plan, unit_weights, request)
    }

    invariant every done in 0..feed {
      request.units[done] == 0 or any line in lines { line.feed == done }
    }

    invariant every later in 0..lines.size {
      every earlier in 0..later { lines[earlier].feed != lines[later].feed }
    }

    if line_for(plan, target, unit_weights, request, feed) is some(line) { lines.push(line) }
  }

  lines.sorted_by(line => line.due)
}

fn line_for(
  plan: Plan,
  target: Days,
  unit_weights: [Weight],
  request: Request,
  feed: Size,
) -> Line? {
  proved require is_request(request, plan, target, unit_weights) and feed < request.units.size
  claim match result {
    some(line) => line.feed == feed and is_line(line, plan, unit_weights, request)
    none => request.units[feed] == 0
  }

  is_for = List.filled_by(
    plan.days.size,
    part => request.missing[part] > 0 and request.sources[part] == feed,
  )
  due = try least(chosen_of(plan.days, is_for))
  units = request.units[feed]
  Line { feed, units, weight: units * unit_weights[feed], is_for, due }
}
