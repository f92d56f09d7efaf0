import ../helpers { august_2, example_after }
import ../rules/outlook { outlook_of }
import ./example { example }

test "a feed that takes a removed one's place inherits none of its ticks" {
  shelter = example_after([:remove_feed(4), :add_feed(:grain)])
  expect shelter.barn().suits.all(row => not row[4])
}

test "removing a row leaves the numbers and ticks of the others" {
  barn = example(august_2).barn()
  (needs, stocks, suits) = (barn.needs, barn.stocks, barn.suits)
  no_seniors = example_after([:remove_group(6)]).barn()
  expect no_seniors.needs == needs[..1] + needs[2..] and no_seniors.stocks == stocks
  expect no_seniors.suits == suits[..1] + suits[2..]
  no_grass = example_after([:remove_feed(0)]).barn()
  expect no_grass.needs == needs and no_grass.stocks == stocks[1..]
  expect every at, row in suits { no_grass.suits[at] == row[1..] }
}

test "a tick for a feed that has gone is ignored" {
  expect example_after([:remove_feed(0), :group(6, :tick(0, true))])
    == example_after([:remove_feed(0)])
  expect example_after([:group(6, :tick(9, true))]) == example(august_2)
}

test "a feed stays limited while it's unticked, and not once it's removed" {
  limit: List<Change> = [:group(5, :mark_limited(1, true)), :group(5, :daily_limit(5))]
  horses = example_after(limit + [:group(5, :tick(1, false))]).groups[0]
  expect horses.may_eat == [0] and horses.limited == [1] and horses.daily_limit == 5
  expect example_after(limit + [:remove_feed(1)]).groups[0].limited.is_empty()
  expect example_after([:group(5, :mark_limited(9, true))]) == example(august_2)
}

test "a delivery is the same as typing its count and weight, and a refused one gives its reason" {
  alfalfa = Destination(example(august_2).feeds[1], example(august_2))
  expect example_after([:delivery(alfalfa, Delivery { count: 15, unit_weight: 70 })])
    == example_after([:feed(1, :count(50)), :feed(1, :unit_weight(63))])
  refused = Change.delivery(alfalfa, Delivery { count: 15, unit_weight: 0 })
  expect changed(example(august_2), refused, august_2) fails :no_weight
}

test "a new row starts with a usual weight in the shelter's unit, and a name of its own" {
  group = example_after([:unit(:kg), :add_group(:goat)]).groups[4]
  expect (group.name, group.head, group.daily_need) == ("Goats 2", none, 1.8)
}

test "a full list takes no more rows" {
  shelter = example_after(
    List.filled(50, Change.add_group(:pig)) + List.filled(50, Change.add_feed(:grain))
  )
  expect (shelter.groups.size, shelter.feeds.size) == (max_rows, max_rows)
}

test "any run of changes leaves a shelter that can be planned for" (changes: List<Change>) {
  shelter = example_after(changes)
  expect outlook_of(shelter.herd()).own_days.size == shelter.groups.size
}

test "a new kind of feed never shortens the days" (
  changes: List<Change>,
  count: Number,
  eaters: [Bool; 4],
) {
  var shelter = example_after(changes)
  (before, id) = (outlook_of(shelter.herd()).days, shelter.next_id)
  shelter =
    changed(changed(shelter, :add_feed(:grain), august_2), :feed(id, :count(count)), august_2)
  for at, may_eat in eaters {
    shelter = changed(shelter, :group(5 + at, :tick(id, may_eat)), august_2)
  }

  expect (outlook_of(shelter.herd()).days else 0) >= (before else 0)
}
