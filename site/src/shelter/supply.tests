import time { Date }
import ../helpers { august_2, example_after }
import ./changes { Change, changed }
import ./shelter { Hundredths, Number }

fn days_through(year: Int, month: Int, date: Int) -> Days {
  target_days(Shelter {
    counted_on: august_2,
    target: Date.of(year, month, date) else panic("no such date"),
  })
}

expect days_through(2027, 8, 2) == 1
expect days_through(2027, 9, 1) == 31
expect days_through(2028, 8, 1) == 366
expect days_through(2028, 8, 2) fails TargetProblem.too_far
expect days_through(2027, 8, 1) fails TargetProblem.before_the_count

test "typing in the lines as new stock reaches the target, and leaves nothing to request" (
  changes: List<Change>,
  days: u8,
) {
  var shelter = example_after(changes)
  before = Forecast(shelter)
  supply = supply_for(before, days)
  if any group in 0..shelter.groups.size { supply.uncovered(group) > 0 } { return }
  for line in supply.lines {
    feed = shelter.feeds[line.feed]
    count = Number.of(Hundredths.units((feed.count else 0).units + line.units * 100)) else return
    shelter = changed(shelter, :feed(feed.id, :count(count)), august_2)
  }

  after = Forecast(shelter)
  expect after.outlook.plan.days.all(lasts => (lasts else days) >= days)
  expect supply_for(after, days).lines.is_empty()
}
