import ../helpers { august_2 }
import ./shelter { Feed, HeadCount, Number }

// One group, which may eat every feed. Each feed is given as its count and the weight of one.
fn portions(head: HeadCount, daily_need: Number, feeds: [(Number, Number)]) -> List<Portion> {
  may_eat = List.filled_by(feeds.size, id => id)
  shelter = Shelter {
    feeds: may_eat.map(id => Feed {
      id,
      name: "",
      package: :bag,
      count: feeds[id].0,
      unit_weight: feeds[id].1,
    }),
    groups: [Group { id: feeds.size, name: "", species: :goat, head, daily_need, may_eat }],
    counted_on: august_2,
    target: august_2,
    next_id: feeds.size + 1,
  }

  portions_of(Forecast(shelter))[0]
}

test "a figure that's just under a half is rounded down" {
  // Over 10 days, each of 101 goats has 1.504950… of the first feed, and 2.495049… of the second.
  expect portions(101, 4, [(38, 40), (63, 40)]) == [
    Portion { feed: 0, days: 10, per_head: 150, daily: 15_200, packages: 380 },
    Portion { feed: 1, days: 10, per_head: 250, daily: 25_200, packages: 630 },
  ]
}

test "a feed that rounds to nothing keeps its portion" {
  expect portions(1000, 1, [(0.01, 0.01), (1, 999.99), (0.99, 0.01)]).map(it => it.daily)
    == [0, 99_999, 1]
}

test "a part ration is put out on one day, and under a hundredth of a day isn't put out" {
  expect portions(10, 4, [(1, 39.99)])
    == [Portion { feed: 0, days: 1, per_head: 396, daily: 3960, packages: 99 }]
  expect portions(10, 4, [(1, 0.39)]).is_empty()
}

test "a part ration is rounded to the nearest hundredth too" {
  // 7 hens get 57% of 0.25 each, which is 0.1425, and 0.9975 between them.
  expect portions(7, 0.25, [(1, 1)])
    == [Portion { feed: 0, days: 1, per_head: 14, daily: 100, packages: 100 }]
}

test "the most days and the heaviest bags don't overflow" {
  expect portions(1, 0.01, [(100_000, 100_000)])
    == [Portion { feed: 0, days: 1_000_000_000_000, per_head: 1, daily: 1, packages: 0 }]
}
