import ./answer { days_left }
import ./model { SmallBarn, no_limits, shortfall }
import ./outlook { outlook_of }

const suits: List<List<Bool>> = [[true, false, false], [true, true, false], [false, false, false]]

test "a request counts the part of a day that's on hand, and rounds up to whole bales" {
  outlook = outlook_of(no_limits(Barn { needs: [10, 0, 0], stocks: [95, 0, 0], suits }))
  request = request_for(outlook, 12, [20, 20, 20], [none, none, none])
  expect request.missing == [25, 0, 0, 0, 0, 0]
  expect request.units == [2, 0, 0]
}

test "it asks for what a group eats most, unless another suitable feed is preferred" {
  outlook = outlook_of(no_limits(Barn { needs: [0, 10, 0], stocks: [20, 80, 0], suits }))
  expect request_for(outlook, 20, [5, 50, 1], [none, none, none]).units == [0, 2, 0]
  expect request_for(outlook, 20, [5, 50, 1], [none, 0, none]).units == [20, 0, 0]
  expect request_for(outlook, 20, [5, 50, 1], [none, 2, none]).units == [0, 2, 0]
}

test "with less than a day's feed, it asks for the one that there's most of" {
  outlook = outlook_of(no_limits(Barn { needs: [0, 10, 0], stocks: [2, 7, 9], suits }))
  expect request_for(outlook, 1, [1, 1, 1], [none, none, none]).units == [0, 1, 0]
}

test "a part ration doesn't change which feed is asked for" {
  // The second group's part ration is mostly of the second feed, but there's more of the first.
  outlook = outlook_of(no_limits(Barn { needs: [1000, 500, 0], stocks: [600, 200, 0], suits }))
  expect outlook.rations.amounts[1][1] > outlook.rations.amounts[1][0] > 0
  expect request_for(outlook, 1, [1, 1, 1], [none, none, none]).sources == [0, 0, none, 0, 0, none]
}

test "nothing can be asked for a group that has no suitable feed" {
  outlook = outlook_of(no_limits(Barn { needs: [0, 0, 7], stocks: [20, 80, 50], suits }))
  request = request_for(outlook, 3, [5, 5, 5], [none, none, none])
  expect (request.missing[2], request.sources[2], request.units) == (21, none, [0, 0, 0])
}

test "what's missing is the model's shortfall, and the request reaches the target" (
  small: SmallBarn,
  day: u8,
) {
  (barn, target) = (small.barn(), Int(day % 60))
  unit_weights: List<Weight> = [1, 7, 50, 3]
  request =
    request_for(outlook_of(no_limits(barn)), target, unit_weights, List<Size?>.filled(5, none))
  expect request.missing.sum() == shortfall(barn, barn.needs.map(need => need * target))
  if every group in 0..5 { barn.needs[group] == 0 or barn.suits[group].has(true) } {
    expect (days_left(Plan(with_request(no_limits(barn), request, unit_weights).barn)) else target)
      >= target
  }
}

// The group needs 400 a day, of which 100 may be the last two feeds. Its remainder is the first
// part.
fn sources(stocks: List<Weight>, unit_weights: [Weight], preferred: Size?) -> List<Size?> {
  barn = Barn { needs: [400], stocks, suits: [[true, true, true, true]] }
  herd = Herd { barn, limited: [[false, false, true, true]], limits: [100] }
  request_for(outlook_of(herd), 30, unit_weights, [preferred]).sources
}

test "an unlimited feed is asked for, even if there's none or more of a limited one is eaten" {
  expect sources([0, 0, 900, 0], [1, 1, 1, 1], none) == [0, 0]
  expect sources([0, 0, 900, 0], [0, 1, 1, 1], none) == [1, 1]
  expect sources([100, 200, 900, 0], [1, 1, 1, 1], none) == [1, 1]
  expect sources([100, 200, 900, 0], [1, 1, 1, 1], 0) == [0, 0]
}

test "a limited feed, chosen or for want of any other, is only for the allowance" {
  expect sources([100, 200, 900, 0], [1, 1, 1, 1], 3) == [1, 3]
  expect sources([0, 0, 100, 900], [0, 0, 1, 1], none) == [none, 3]
  expect sources([0, 0, 100, 900], [0, 0, 1, 1], 2) == [none, 2]
}
