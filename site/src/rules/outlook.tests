import ./model { SmallBarn, first_short, positions }

test "the short groups' own need and stock explain the answer" (small: SmallBarn) {
  outlook = outlook_of(small.barn())
  days = outlook.days else return
  expect outlook.scarce_stock() / outlook.short_need() == days
}

test "those who are named are the fewest that lack the most for one more day" (small: SmallBarn) {
  outlook = outlook_of(small.barn())
  days = outlook.days else return
  expect chosen_of(positions(5), outlook.is_short) == first_short(small.barn(), days)
}

test "a group with just enough for another day is named only if it has a rival that's short" {
  // The first group is out after 3 days, and the second has exactly 4 days of its own feed.
  apart = Barn { needs: [10, 5], stocks: [35, 20], suits: [[true, false], [false, true]] }
  expect outlook_of(apart).is_short == [true, false]
  expect outlook_of(apart).is_scarce == [true, false]

  rivals = Barn { ..apart, suits: [[true, true], [false, true]] }
  expect outlook_of(rivals).is_short == [true, true]
  expect outlook_of(rivals).is_scarce == [true, true]
}

test "a feed is kept only from a group that eats, lasts longer and may have it" {
  // The first group runs short on the first feed. It may eat the second too, but there's none.
  suits: List<List<Bool>> = [
    [true, true, false],
    [true, true, true],
    [true, true, true],
    [false, false, true],
  ]
  outlook = outlook_of(Barn { needs: [10, 1, 0, 1], stocks: [30, 0, 100], suits })
  expect outlook.withheld_from(1) == [true, false, false]
  expect not outlook.withheld_from(each(0, 2, 3)).has(true)
}
