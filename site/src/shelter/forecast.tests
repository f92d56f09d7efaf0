import random
import ../helpers { august_2 }
import ./portions { portions_of }
import ./shelter { Feed, Group, HeadCount, Hundredths, Number, max_rows }
import ./supply { max_target_days, supply_for }

// The two ends of the range are as likely as all that's between them.
fn up_to(edit rng: random.Rng, most: Int) -> Int {
  match rng.below(4) {
    0 => 1
    1 => most
    else => 1 + rng.below(most >> rng.below(16))
  }
}

fn number(edit rng: random.Rng) -> Number { Number(Hundredths.units(up_to(edit rng, 10_000_000))) }

// No claim rules out an overflow, and one is likeliest where huge and tiny numbers meet.
test "a full shelter with numbers of every size is planned without overflow" {
  set_time_limit(120s)
  ticks_in_100 = each(3, 10, 50, 100)
  has_limits = each(false, true)
  var rng = random.new(each(0..25))
  feeds = List.filled_by(max_rows, id => Feed {
    id,
    name: "",
    package: :bag,
    count: number(edit rng),
    unit_weight: number(edit rng),
  })

  var groups = List.filled_by(max_rows, at => Group {
    id: max_rows + at,
    name: "",
    species: :other,
    head: HeadCount(up_to(edit rng, 100_000)),
    daily_need: number(edit rng),
    may_eat: feeds
      .filter(feed => feed.id == at or rng.below(100) < ticks_in_100)
      .map(feed => feed.id),
  })

  // A group's own feed stays unlimited, so that every group is covered.
  if has_limits {
    for edit group in groups {
      group.limited = group.may_eat.filter(id => id != group.id - max_rows and rng.below(2) == 0)
      group.daily_limit = number(edit rng)
    }
  }

  forecast = Forecast(Shelter {
    groups,
    feeds,
    counted_on: august_2,
    target: august_2,
    next_id: 2 * max_rows,
  })

  expect forecast.outlook.lack((forecast.outlook.days else 0) + 1) > 0
  expect portions_of(forecast).size == max_rows
  expect (supply_for(forecast, max_target_days).after.days else 0) >= max_target_days
}
