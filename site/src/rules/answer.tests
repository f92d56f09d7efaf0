import ./model { SmallBarn, shortfall }

test "the answer isn't the total stock over the total need" {
  // There are 1,100 for 20 a day, but the first part may only eat the 100.
  barn = Barn { needs: [10, 10], stocks: [100, 1000], suits: [[true, false], [true, true]] }
  expect days_left(Plan(barn)) == 10
}

test "less than a day doesn't count" {
  expect days_left(Plan(Barn { needs: [10], stocks: [99], suits: [[true]] })) == 9
  expect days_left(Plan(Barn { needs: [10], stocks: [100], suits: [[true]] })) == 10
}

test "there's no answer if nobody needs feed" {
  expect days_left(Plan(Barn { needs: [0], stocks: [99], suits: [[true]] })) is none
}

test "nobody falls short within the answer, and someone does a day later" (small: SmallBarn) {
  barn = small.barn()
  days = days_left(Plan(barn)) else return
  expect shortfall(barn, barn.needs.map(need => need * days)) == 0
  expect shortfall(barn, barn.needs.map(need => need * (days + 1))) > 0
}
