import ./barn { Barn }
import ./model { SmallBarn, positions }

test "what's short of a whole day is left over, from the smallest portion" {
  rations = rations_of(Plan(Barn { needs: [10], stocks: [4, 95], suits: [[true, true]] }))
  expect rations.amounts == [[0, 90]]
  expect (rations.left(0), rations.left(1)) == (4, 5)
}

test "no two parts both split the same two feeds" (small: SmallBarn) {
  amounts = rations_of(Plan(small.barn())).amounts
  for second in 0..amounts.size {
    for first in 0..second {
      expect positions(4).count(feed => amounts[first][feed] > 0 and amounts[second][feed] > 0) <= 1
    }
  }
}

test "no part eats what one that runs short sooner could have had" (small: SmallBarn) {
  plan = Plan(small.barn())
  for eater, amounts in rations_of(plan).amounts {
    for other, days in plan.days {
      if days is some(last) and last < (plan.days[eater] else 0) {
        expect positions(4).all(feed => amounts[feed] == 0 or not small.suits[other][feed])
      }
    }
  }
}

test "two parts' rations move by no more than what's left over when an unrelated part changes" {
  suits: List<List<Bool>> = [
    [true, true, false, false],
    [true, true, true, false],
    [false, false, false, true],
  ]
  barn = Barn {
    needs: [760, 180, each(0, 50, 90, 200, 400, 750, 2000)],
    stocks: [6000, 2100, 600, 1500],
    suits,
  }

  rations = rations_of(Plan(barn))
  expect rations.amounts[0] == [6000, 840, 0, 0]
  expect rations.amounts[1] == [0, 1260 - rations.left(1), 600 - rations.left(2), 0]
  expect rations.left(1) + rations.left(2) == 240
}
