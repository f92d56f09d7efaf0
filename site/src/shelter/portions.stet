// The figures of the daily feeding sheet, as they're printed.
import ../rules/barn { Weight, amount_at, an_amount_is_in_stock, given_to, taken_from }
import ../rules/plan { Days }
import ./forecast { Forecast }
import ./shelter { Group, Shelter, weight_scale }

const hundredth = weight_scale / 100

// What one group gets of one feed on each of its days, which is one day for a part ration. The
// figures are rounded, and in hundredths: of a pound or a kilogram for `per_head` and `daily`, and
// of a bale or a bag for `packages`.
pub data Portion { feed: Size, days: Days, per_head: Int, daily: Int, packages: Int }

// Returns each group's portions.
pub fn portions_of(forecast: Forecast) -> List<List<Portion>> {
  spec shelter = forecast.shelter
  claim terminates
  claim result.size == shelter.groups.size
  claim every at, group in shelter.groups { are_suitable(result[at], group, shelter) }
  claim every at, portions in result { meet_the_need(portions, forecast, at) }

  // No group with animals in it is passed over in silence: it has rows, or is at 0%, or is among
  // those that aren't counted yet.
  claim every at, group in shelter.groups {
    if (group.head else 0) > 0 and result[at].is_empty() {
      forecast.outlook.part_ration(at) == 0 or shelter.uncounted_groups().has(group)
    }
  }

  claim every at, group in shelter.groups {
    (forecast.outlook.part_ration(at) == 0) == (group.need() > 0 and result[at].is_empty())
  }

  claim every at, portions in result { are_the_rations(portions, forecast, at) }
  claim every at, feed in shelter.feeds {
    range_list(0, result.size).sum(group => least_used(result.get(group) else [], at))
      <= feed.stock()
  }

  sheet = List.filled_by(forecast.shelter.groups.size, group => portions_for(forecast, group))
  spec rations = forecast.outlook.rations
  prove every feed in 0..shelter.feeds.size {
    range_list(0, sheet.size).sum(group => least_used(sheet.get(group) else [], feed))
      <= taken_from(rations.barn, rations.amounts, feed)
  } by {
    prove every group in 0..sheet.size {
      least_used(sheet.get(group) else [], feed) <= amount_at(rations.amounts, group, feed)
    }
  }

  sheet
}

spec fn are_suitable(portions: [Portion], group: Group, shelter: Shelter) -> Bool {
  every portion in portions {
    portion.feed < shelter.feeds.size and group.may_eat.has(shelter.feeds[portion.feed].id)
  }
}

// They add up to what one animal needs, and to what the group does, or to its percent of that, to
// within half a hundredth for each portion. A group that gets nothing has none.
spec fn meet_the_need(portions: [Portion], forecast: Forecast, at: Int) -> Bool {
  (group, percent) = (forecast.shelter.groups[at], percent_fed(forecast, at))
  if group.need() == 0 or percent == 0 { return portions.is_empty() }
  (every portion in portions { portion.days == days_fed(forecast, at) })
    and (100 * portions.sum(it => it.per_head) - percent * (group.daily_need else 0).units).abs()
      <= 50 * portions.size
    and (100 * portions.sum(it => it.daily) * hundredth - percent * group.need()).abs()
      <= 50 * portions.size * hundredth
}

// A group gets all of its need on each of its whole days, or else a percent of it on one day.
spec fn percent_fed(forecast: Forecast, group: Int) -> Int {
  forecast.outlook.part_ration(group) else 100
}

spec fn days_fed(forecast: Forecast, group: Int) -> Int {
  max(forecast.outlook.own_days[group] else 0, 1)
}

// What the portions use of a feed in all of their days, less the most that rounding could have
// added.
spec fn least_used(portions: [Portion], feed: Int) -> Int {
  portions.sum(portion => if portion.feed == feed {
    (portion.daily * hundredth - hundredth / 2) * portion.days
  } else {
    0
  })
}

// There's one portion for each feed in the group's rations, and each of its figures is the nearest
// hundredth.
spec fn are_the_rations(portions: [Portion], forecast: Forecast, group: Int) -> Bool {
  (every portion in portions { is_rounded_ration(portion, forecast, group) })
    and (every later in 1..portions.size { portions[later - 1].feed < portions[later].feed })
    and every feed, weight in forecast.outlook.rations.amounts[group] {
      weight == 0 or any portion in portions { portion.feed == feed }
    }
}

spec fn is_rounded_ration(portion: Portion, forecast: Forecast, group: Int) -> Bool {
  weight = amount_at(forecast.outlook.rations.amounts, group, portion.feed)
  head = forecast.shelter.groups[group].head else 0
  portion.feed < forecast.shelter.feeds.size
    and weight > 0
    and portion.days == days_fed(forecast, group)
    and is_nearest(portion.daily, weight, portion.days * hundredth)
    and is_nearest(portion.per_head, weight, portion.days * (head * hundredth))
    and is_nearest(
      portion.packages,
      weight,
      portion.days * (forecast.shelter.feeds[portion.feed].weight_of_one() / 100),
    )
}

spec fn is_nearest(figure: Int, weight: Int, divisor: Int) -> Bool {
  (2 * figure - 1) * divisor <= 2 * weight < (2 * figure + 1) * divisor
}

fn portions_for(forecast: Forecast, group: Size) -> List<Portion> {
  require group < forecast.shelter.groups.size
  spec amounts = forecast.outlook.rations.amounts
  claim are_suitable(result, forecast.shelter.groups[group], forecast.shelter)
  claim meet_the_need(result, forecast, group) and are_the_rations(result, forecast, group)
  claim result.is_empty()
    == (forecast.shelter.groups[group].need() == 0 or percent_fed(forecast, group) == 0)
  claim every feed, weight in amounts[group] { least_used(result, feed) <= weight }

  (shelter, outlook) = (forecast.shelter, forecast.outlook)
  days = if outlook.part_ration(group) is none { outlook.own_days[group] else 0 } else { 1 }
  head = shelter.groups[group].head else 0
  var portions = List<Portion>()
  for feed, weight in outlook.rations.amounts[group] {
    invariant every portion in portions {
      portion.feed < feed and is_rounded_ration(portion, forecast, group)
    }

    invariant every f, w in amounts[group] {
      least_used(portions, f) <= if f < feed { w } else { 0 }
    }

    invariant portions.sum(portion => amount_at(amounts, group, portion.feed))
      == range_list(0, feed).sum(done => amount_at(amounts, group, done))

    if weight == 0 { continue }
    proof a_ration_has_its_numbers(forecast, group, feed)
    portions.push(Portion {
      feed,
      days,
      per_head: steps_a_day(weight, days, head * hundredth),
      daily: steps_a_day(weight, days, hundredth),
      packages: steps_a_day(weight, days, shelter.feeds[feed].weight_of_one() / 100),
    })
  }

  proof rounded_rations_meet_the_need(forecast, group, portions)
  portions
}

proof fn rounded_rations_meet_the_need(forecast: Forecast, at: Size, portions: [Portion]) {
  require at < forecast.shelter.groups.size
  require every portion in portions { is_rounded_ration(portion, forecast, at) }
  require portions.sum(portion => amount_at(forecast.outlook.rations.amounts, at, portion.feed))
    == given_to(forecast.outlook.rations.barn, forecast.outlook.rations.amounts, at)

  spec group = forecast.shelter.groups[at]
  spec percent = percent_fed(forecast, at)
  claim are_suitable(portions, group, forecast.shelter) and meet_the_need(portions, forecast, at)
  claim portions.is_empty() == (group.need() == 0 or percent == 0)

  (amounts, days) = (forecast.outlook.rations.amounts, days_fed(forecast, at))
  (head, each) = (group.head else 0, (group.daily_need else 0).units)
  prove every portion in portions { forecast.outlook.rations.barn.suits[at][portion.feed] }
  if portions.first() is some(first) { a_ration_has_its_numbers(forecast, at, first.feed) }
  if group.need() > 0 and percent > 0 {
    prove group.need() == head * hundredth * each and head > 0
    prove 100 * portions.sum(it => amount_at(amounts, at, it.feed)) == days * percent * group.need()
    rounding_adds_up(
      portions,
      it => it.daily,
      it => amount_at(amounts, at, it.feed),
      days * hundredth,
      percent * head * each,
    )
    rounding_adds_up(
      portions,
      it => it.per_head,
      it => amount_at(amounts, at, it.feed),
      days * (head * hundredth),
      percent * each,
    )
  }
}

// So none of the sheet's divisions is by zero.
proof fn a_ration_has_its_numbers(forecast: Forecast, group: Size, feed: Size) {
  require group < forecast.shelter.groups.size and feed < forecast.shelter.feeds.size
  require forecast.outlook.rations.amounts[group][feed] > 0
  claim forecast.shelter.groups[group].need() > 0
    and percent_fed(forecast, group) > 0
    and (forecast.shelter.groups[group].head else 0) > 0
  claim forecast.shelter.feeds[feed].weight_of_one() >= 100

  rations = forecast.outlook.rations
  prove amount_at(rations.amounts, group, feed) <= given_to(rations.barn, rations.amounts, group)
  an_amount_is_in_stock(rations.barn, rations.amounts, group, feed)
}

// A sum of rounded figures is off by at most a half for each. `exact` is in hundredths of one.
proof fn rounding_adds_up(
  portions: [Portion],
  figure: fn(Portion) -> Int,
  weight: fn(Portion) -> Int,
  divisor: Int,
  exact: Int,
) {
  require divisor > 0 and 100 * portions.sum(weight) == exact * divisor
  require every portion in portions { is_nearest(figure(portion), weight(portion), divisor) }
  claim (100 * portions.sum(figure) - exact).abs() <= 50 * portions.size

  sum_bounds(portions, it => 2 * (divisor * figure(it) - weight(it)), -divisor, divisor)
}

// Spreads a weight over some days, to the nearest whole step. It divides twice, since `days * step`
// could overflow.
fn steps_a_day(weight: Weight, days: Days, step: Weight) -> Int {
  proved require days > 0 and step > 0
  claim is_nearest(result, weight, days * step)

  (2 * weight / days + step) / (2 * step)
}
