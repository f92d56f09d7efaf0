import ./barn { Barn }
import ./chosen { chosen_of }
import ./model { SmallBarn, first_short, no_limits, percent_of_each, positions }
import ./rations { rations_of }

test "the short groups' own need and stock explain the answer" (small: SmallBarn) {
  outlook = outlook_of(no_limits(small.barn()))
  days = outlook.days else return
  expect outlook.scarce_stock() / outlook.short_need() == days
}

test "those who are named are the fewest that lack the most for one more day" (small: SmallBarn) {
  outlook = outlook_of(no_limits(small.barn()))
  days = outlook.days else return
  expect chosen_of(positions(5), outlook.is_short) == first_short(small.barn(), days)
}

test "a group with just enough for another day is named only if it has a rival that's short" {
  // The first group is out after 3 days, and the second has exactly 4 days of its own feed.
  apart = Barn { needs: [10, 5], stocks: [35, 20], suits: [[true, false], [false, true]] }
  expect outlook_of(no_limits(apart)).is_short == [true, false]
  expect outlook_of(no_limits(apart)).is_scarce == [true, false]

  rivals = Barn { ..apart, suits: [[true, true], [false, true]] }
  expect outlook_of(no_limits(rivals)).is_short == [true, true]
  expect outlook_of(no_limits(rivals)).is_scarce == [true, true]
}

test "a feed is kept only from a group that eats, lasts longer and may have it" {
  // The first group runs short on the first feed. It may eat the second too, but there's none.
  suits: List<List<Bool>> = [
    [true, true, false],
    [true, true, true],
    [true, true, true],
    [false, false, true],
  ]
  outlook = outlook_of(no_limits(Barn { needs: [10, 1, 0, 1], stocks: [30, 0, 100], suits }))
  expect outlook.withheld_from(1) == [true, false, false]
  expect not outlook.withheld_from(each(0, 2, 3)).has(true)
}

test "percents are the model's, and part rations leave the other groups' as they were" (
  small: SmallBarn,
) {
  // With these needs, some groups have a few days and some have under one.
  barn = Barn {
    needs: small.needs.map(need => Weight(100 * need)),
    stocks: small.stocks.map(stock => Weight(7 * stock)),
    suits: small.barn().suits,
  }

  outlook = outlook_of(no_limits(barn))
  for group, percent in percent_of_each(barn) {
    expect outlook.part_ration(group) == percent
    if percent is some(part) {
      expect part < 100 and 100 * outlook.rations.total(group) == part * barn.needs[group]
    } else {
      expect outlook.rations.amounts[group] == rations_of(outlook.plan).amounts[group]
    }
  }
}

test "what's short of one more percent is left over, and isn't given to a better fed group" {
  suits: List<List<Bool>> = [[true, false], [true, true]]
  outlook = outlook_of(no_limits(Barn { needs: [2000, 400], stocks: [1019, 300], suits }))
  expect (outlook.part_ration(0), outlook.part_ration(1)) == (50, 75)
  expect outlook.rations.left(0) == 19
}
