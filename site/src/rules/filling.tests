import ./barn { Barn }
import ./model { SmallBarn, positions, shortfall }

test "a part that can eat anything makes way for one that can't" {
  barn = Barn { needs: [1, 1], stocks: [10, 10], suits: [[true, true], [true, false]] }
  var allotment = Allotment.empty(barn)
  expect fill(edit allotment, [10, 10]) == [false, false]
  expect allotment.amounts == [[0, 10], [10, 0]]
}

test "parts that compete for too little are stuck together" {
  barn = Barn {
    needs: [1, 1, 1],
    stocks: [10, 50],
    suits: [[true, false], [true, false], [true, true]],
  }

  var allotment = Allotment.empty(barn)
  expect fill(edit allotment, [6, 6, 6]) == [true, true, false]
}

test "it gives out as much as any sharing could" (small: SmallBarn, days: u8) {
  barn = small.barn()
  wants = barn.needs.map(need => need * Int(days % 20))
  var allotment = Allotment.empty(barn)
  _ = fill(edit allotment, wants.map(want => some(Weight(want))))
  given = positions(wants.size).sum(part => allotment.total(part))
  expect given == wants.sum() - shortfall(barn, wants)
}
