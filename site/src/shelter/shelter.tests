import ../helpers { august_2, counted_today, hay }
import ./example { example }

test "head counts and bales become weights" {
  barn = example(august_2).barn()
  expect barn.needs == [760, 90, 180, 504].map(pounds => pounds * weight_scale)
  expect barn.stocks == [6000, 2100, 1500, 600, 12_600].map(pounds => pounds * weight_scale)
  expect barn.suits[3] == [true, false, false, false, true]
}

test "fractions are exact" {
  feed = Feed { id: 0, name: "", package: :bag, count: 2.25, unit_weight: 22.68 }
  expect feed.stock() == 510_300
  expect Group { id: 0, name: "", species: :poultry, head: 7, daily_need: 0.11 }.need() == 7700
}

test "a feed isn't counted yet while either of its numbers is blank, and 0 isn't blank" {
  (count, unit_weight) = (each<Number?>(none, 0, 20), each<Number?>(none, 0, 50))
  shelter = counted_today([], [Feed { ..hay(0), count, unit_weight }])
  expect shelter.uncounted_feeds().is_empty() == (count is not none and unit_weight is not none)
}

test "a shelter reads back as it was saved, unless two rows have one id" {
  text = json.encode(example(august_2))
  expect json.try_decode<Shelter>(text) == example(august_2)
  expect json.try_decode<Shelter>(text.replace(`"id":6`, `"id":5`)) is none
}

test "a shelter that was saved before a count could be out of date opens without that" {
  older = `{"counted_on":"2027-08-02","target":"2027-08-15"}`
  expect json.try_decode<Shelter>(older)?.is_out_of_date == false
}

test "limits are saved, and a shelter that was saved before there were any has none" {
  older = `{"groups":[{"id":1,"name":"Horses","species":"horse","head":20,"daily_need":20,"may_eat":[0]}],"counted_on":"2027-08-02","target":"2027-08-15","next_id":2}`
  var shelter = json.try_decode<Shelter>(older) else panic("an older save opens")
  expect shelter.groups[0].limited.is_empty() and shelter.groups[0].daily_limit is none

  shelter.groups[0] = Group { ..shelter.groups[0], limited: [0], daily_limit: 14.99 }
  text = json.encode(shelter)
  expect json.try_decode<Shelter>(text) == shelter
  expect json.try_decode<Shelter>(text.replace(`"limited":[0]`, `"limited":[2]`)) is none
}
