import ../helpers { hay }

// The count and the weight, once `came` of `weight` are added to `on_hand` of `own_weight`.
fn stack(
  on_hand: Number?,
  own_weight: Number?,
  came: Number?,
  weight: Number?,
) -> (Number, Number) {
  feed = Feed { ..hay(0), count: on_hand, unit_weight: own_weight }
  after = with_delivery(feed, Delivery { count: came, unit_weight: weight })
  (after.count else panic("it has a count"), after.unit_weight else panic("it has a weight"))
}

test "the weight is the average over the stack, rounded down to a hundredth" {
  expect stack(20, 50, 20, 70) == (40, 60)
  expect stack(20, 50, 10, 64) == (30, 54.66)
  expect stack(60, 50, 20, 40) == (80, 47.5)
  expect stack(10, 0, 5, 50) == (15, 16.66)
  expect stack(50_000, 100_000, 50_000, 99_999.99) == (100_000, 99_999.99)
}

test "an equal weight, or the weight of a first delivery, stays as it was typed" {
  expect stack(10, 22.68, 2.5, 22.68) == (12.5, 22.68)
  expect stack(0, 22.68, 5, 18.14) == (5, 18.14)
}

test "the average is rounded the same way when a delivery hardly moves it" {
  expect stack(400, 50, 1, 40) == (401, 49.97)
  expect stack(499, 50, 1, 40) == (500, 49.98)
  expect stack(499, 50, 1, 45) == (500, 49.99)
  expect stack(500, 50, 1, 40) == (501, 49.98)
  expect stack(1000, 22.68, 1, 25) == (1001, 22.68)
  expect stack(10, 0.05, 10, 0.08) == (20, 0.06)
}

test "a delivery is refused if rounding would leave the stack lighter" {
  expect stack(4999, 50, 1, 40) == (5000, 49.99)
  expect stack(5000, 50, 1, 40) fails :lost_in_rounding
}

test "a delivery needs both its numbers, and room in the count" {
  nothing = each<Number?>(none, 0)
  expect stack(20, 50, nothing, 50) fails :no_count
  expect stack(20, 50, 12, nothing) fails :no_weight
  expect stack(20, 50, 99_980.01, 50) fails :too_many
  expect stack(20, 50, 99_980, 50) == (100_000, 50)
}

test "a feed needs both its own numbers, even if there's none of it" {
  expect stack(none, 50, 12, 50) fails :feed_not_counted
  expect stack(each(0, 20), none, 12, 50) fails :feed_not_counted
}
