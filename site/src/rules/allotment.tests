test "an allotment keeps count of what's given and what's left" {
  barn = Barn { needs: [10, 4], stocks: [100, 30], suits: [[true, false], [true, true]] }
  var allotment = Allotment.empty(barn)
  allotment.adjust(0, 0, 60)
  allotment.adjust(1, 0, 15)
  allotment.adjust(1, 1, 30)
  allotment.adjust(0, 0, -5)
  expect (allotment.total(0), allotment.total(1)) == (55, 45)
  expect (allotment.left(0), allotment.left(1)) == (30, 0)
}
