import ./barn { Barn }
import ./model { SmallBarn, positions }

test "what's short of a whole day is left over, from the smallest portion" {
  rations = rations_of(Plan(Barn { needs: [10], stocks: [4, 95], suits: [[true, true]] }))
  expect rations.amounts == [[0, 90]]
  expect (rations.left(0), rations.left(1)) == (4, 5)
}

test "no two groups both split the same two feeds" (small: SmallBarn) {
  amounts = rations_of(Plan(small.barn())).amounts
  for second in 0..amounts.size {
    for first in 0..second {
      expect positions(4).count(feed => amounts[first][feed] > 0 and amounts[second][feed] > 0) <= 1
    }
  }
}

test "no group eats what one that runs short sooner could have had" (small: SmallBarn) {
  plan = Plan(small.barn())
  for eater, amounts in rations_of(plan).amounts {
    for other, days in plan.days {
      if days is some(last) and last < (plan.days[eater] else 0) {
        expect positions(4).all(feed => amounts[feed] == 0 or not small.suits[other][feed])
      }
    }
  }
}
