import random
import ./barn { Band }
import ./model { SmallBarn, days_of_each }

test "parts that share a feed run short together, and the rest go on" {
  // The first two share 100 at 15 a day. The third could eat that too, but is kept to its own 90.
  suits: List<List<Bool>> = [[true, false], [true, false], [true, true]]
  plan = Plan(Barn { needs: [10, 5, 3], stocks: [100, 90], suits })
  expect plan.days == [6, 6, 30]
  expect plan.shares.amounts[2] == [0, 90]
}

test "a part with nothing to eat has no days, and one that needs nothing never runs short" {
  plan = Plan(Barn { needs: [4, 0, 2], stocks: [9], suits: [[false], [true], [true]] })
  expect plan.days == [0, none, 4]
}

test "a part with a band is given only that slice of what it eats" {
  // The first part has its first 25 from elsewhere, so 30 more lasts it 5 days.
  barn = Barn { needs: [10], stocks: [30], suits: [[true]], bands: [Band { skip: 25 }] }
  expect Plan(barn).days == [5]

  // The first part never takes more than 25, which leaves 75 for the second.
  bands: List<Band> = [Band { most: 25 }, Band {}]
  plan = Plan(Barn { needs: [10, 10], stocks: [100], suits: [[true], [true]], bands })
  expect plan.days == [7, 7] and plan.shares.amounts == [[25], [75]]
}

test "an empty barn has an empty plan" {
  expect Plan(Barn { needs: [], stocks: [], suits: [] }).days.is_empty()
}

test "every part's days agree with trying each set of parts" (small: SmallBarn) {
  expect Plan(small.barn()).days == days_of_each(small.barn()).map(days => days.map(d => Days(d)))
}

test "more stock shortens no part's days" (small: SmallBarn, more: u8) {
  feed = each(0..4)
  var richer = small.barn()
  richer.stocks[feed] += more
  (before, after) = (Plan(small.barn()).days, Plan(richer).days)
  for part, days in before { expect (after[part] else 0) >= (days else 0) }
}

// With few ticks, making room for one part takes a long chain of moves.
test "larger, sparser barns agree with the model too" (seed: u32) {
  var rng = random.new(seed)
  barn = Barn {
    needs: List<Weight>.filled_by(8, _ => 1 + rng.below(40)),
    stocks: List<Weight>.filled_by(8, _ => rng.below(5000)),
    suits: List.filled_by(8, _ => List.filled_by(8, _ => rng.below(10) < 3)),
  }

  expect Plan(barn).days == days_of_each(barn).map(days => days.map(d => Days(d)))
}
