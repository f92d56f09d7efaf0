// Opens the page on random shelters, reads its words back, and checks them against the entries and
// the slow model. This covers what no claim does: the way from the proved figures to the screen.
import random
import test_tabs { BrowserTab, css }
import ../helpers { copied_request, march_1, open_on }
import ../rules/barn { Barn, Weight }
import ../rules/herd { Herd }
import ../rules/model {
  can_feed, days_of_each, first_short, parts_of, percent_of_each, percents_within_limits, positions,
  shorter_parts, shortfall, stock_for,
}
import ../shelter/shelter { Feed, Group, HeadCount, Hundredths, Number, Package, Shelter }

with test_tabs

// Each takes about a third of a second to open and read.
const shelter_count = 80

// From this one on, there's so little feed that most groups have under a day of it.
const first_bare_shelter = 60

const group_names: List<Text> = ["Horses", "Goats", "Cattle", "Pigs", "Sheep"]
const feed_names: List<Text> = ["Hay", "Alfalfa", "Oats", "Pellets"]

// No id is its row's position, and some numbers are blank. The count is on March 1.
fn random_shelter(seed: Int) -> Shelter {
  var rng = random.new(seed)
  (step, steps) = if seed < first_bare_shelter { (50, 120) } else { (10, 20) }
  feeds = List.filled_by(feed_names.size, at => Feed {
    id: 9 - 2 * at,
    name: feed_names[at],
    package: Package.all[rng.below(Package.all.size)],
    count: if rng.below(8) == 0 { none } else { number(step * rng.below(steps)) },
    unit_weight: if rng.below(8) == 0 { none } else { number(10 + 10 * rng.below(900)) },
  })

  groups = List.filled_by(group_names.size, at => Group {
    id: 10 - 2 * at,
    name: group_names[at],
    species: :other,
    head: if at > 0 and rng.below(8) == 0 { none } else { HeadCount.of(1 + rng.below(20)) },
    daily_need: number(1 + rng.below(1500)),
    may_eat: feeds.filter(_ => rng.below(2) == 0).map(feed => feed.id),
    ask_for: feeds.get(rng.below(8))?.id,
  })

  target = march_1.plus_days(rng.below(31)) else panic("it's in March")
  Shelter {
    groups,
    feeds,
    unit: if rng.below(2) == 0 { :lb } else { :kg },
    counted_on: march_1,
    target,
    next_id: 11,
  }
}

fn number(hundredths: Int) -> Number? { Number.of(Hundredths.units(hundredths)) }

// The model's barn is in hundredths, and is worked out without the page's own conversion.
fn model_of(shelter: Shelter) -> Barn {
  Barn {
    needs: shelter.groups.map(it => Weight((it.head else 0) * (it.daily_need else 0).units)),
    stocks: shelter.feeds.map(
      it => Weight((it.count else 0).units * (it.unit_weight else 0).units / 100)
    ),
    suits: shelter.groups.map(group => shelter.feeds.map(feed => group.may_eat.has(feed.id))),
  }
}

// Each number in the text, in hundredths.
fn figures(text: Str) -> List<Int> {
  plain = text.replace("under 0.01", "0").replace(",", "").replace("(", "")
  plain.split(' ').list().filter_map(word => Hundredths.read(word)?.units)
}

fn named_in(text: Str, names: [Text]) -> List<Int> {
  positions(names.size).filter(at => text.contains(names[at]))
}

// A part ration is for one day, and any other is 100% of a day's need.
data SheetRow {
  group: Int,
  feed: Int,
  per_head: Int,
  daily: Int,
  packages: Int,
  days: Int,
  percent: Int,
}

fn sheet_rows(tab: BrowserTab) -> List<SheetRow> {
  tab.texts(css(".sheet tbody td"))
    .filter(cell => not cell.is_empty())
    .chunks(6)
    .map(cells => SheetRow {
      group: named_in(cells[0], group_names)[0],
      feed: named_in(cells[1], feed_names)[0],
      per_head: figures(cells[2])[0],
      daily: figures(cells[3])[0],
      packages: figures(cells[4])[0],
      days: if cells[5].has('%') { 1 } else { figures(cells[5])[0] / 100 },
      percent: cells[5].strip_suffix("% of a day")?.to_int() else 100,
    })
}

// Each figure may be out by half a hundredth, so the sums are compared in halves.
test "the sheet forgets nobody, has only suitable feeds, meets each need, and stays within the stock" {
  set_time_limit(120s)
  shelter = random_shelter(each(0..shelter_count))
  tab = open_on(shelter)
  (barn, rows) = (model_of(shelter), sheet_rows(tab))
  expect rows.all(row => barn.suits[row.group][row.feed])

  // Nobody is passed over: a group has rows for its whole need, or else a warning names it.
  (warnings, percents) = (tab.texts(css(".sheet .alert")).join(" "), percent_of_each(barn))
  expect named_in(warnings, group_names) == positions(group_names.size)
    .filter(at => not rows.any(row => row.group == at and row.percent == 100))
  for at, days in days_of_each(barn) {
    (own, group) = (rows.filter(row => row.group == at), shelter.groups[at])
    percent = percents[at] else 100
    expect warnings.contains("{group.name} ({percent}%)") == (days == 0)
    expect own.is_empty() == (days is none or percent == 0)
    if own.is_empty() { continue }
    expect own.all(row => row.days == (if days == 0 { some(1) } else { days }))
    expect own.all(row => row.percent == percent)
    (daily, per_head) = (own.sum(row => row.daily), own.sum(row => row.per_head))
    expect (100 * daily - percent * barn.needs[at]).abs() <= 50 * own.size
    expect (100 * per_head - percent * (group.daily_need else 0).units).abs() <= 50 * own.size
  }

  for at, feed in shelter.feeds {
    own = rows.filter(row => row.feed == at)
    expect own.sum(row => (2 * row.daily - 1) * row.days) <= 2 * barn.stocks[at]
    expect own.sum(row => (2 * row.packages - 1) * row.days) <= 2 * (feed.count else 0).units

    // The bales and the weight are the same amount.
    one = (feed.unit_weight else 0).units
    expect own.all(row => 2 * (row.packages * one - 100 * row.daily).abs() <= one + 100)
  }
}

test "the answer, who's named, why, and what to keep from whom are the model's" {
  set_time_limit(120s)
  shelter = random_shelter(each(0..shelter_count))
  (barn, tab) = (model_of(shelter), open_on(shelter))
  days = days_of_each(barn).filter_map(it => it).min() else panic("the first group eats")
  short = first_short(barn, days)
  scarce = positions(feed_names.size).filter(feed => short.any(group => barn.suits[group][feed]))
  expect figures(tab.texts(css(".headline h2"))[0]) == [100 * days]
  expect named_in(tab.texts(css(".headline .first"))[0], group_names) == short

  why = tab.texts(css(".headline .why"))[0]
  (need, stock) = (short.sum(group => barn.needs[group]), stock_for(barn, short))
  expect named_in(why, feed_names) == scarce
  expect figures(why)
    == if scarce.is_empty() {
      [need][..]
    } else {
      [need, stock, (days + 1) * need - stock, 100 * (days + 1)][..]
    }

  advice = tab.texts(css(".withheld"))
  for at, name in group_names {
    kept = named_in(advice.filter(line => line.contains(name)).join(" "), feed_names)
    can_spare = barn.needs[at] > 0 and not short.has(at)
    expect kept
      == scarce.filter(feed => can_spare and barn.suits[at][feed] and barn.stocks[feed] > 0)
    expect not sheet_rows(tab).any(row => row.group == at and kept.has(row.feed))
  }
}

test "the copied request is what's shown, and feeds everyone on each day as its lines come" {
  set_time_limit(120s)
  shelter = random_shelter(each(0..shelter_count))
  (tab, target) = (open_on(shelter), Int(shelter.target.day))
  var barn = model_of(shelter)
  (lasts, missing) = (days_of_each(barn), shortfall(barn, barn.needs.map(need => need * target)))
  expect tab.count(css(".covered")) == Int(missing == 0)
  if missing == 0 { return }

  expect figures(tab.texts(css(".request hgroup p"))[0]) == [100 * target, missing]
  message = copied_request(tab).lines()
  expect message[0].ends_with(" Mar {target}:")

  // Whoever reads only the message learns when each line is due, the soonest first.
  dates = message.filter(line => line.starts_with("- ")).map(line => figures(line).last() else 0)
  expect dates == dates.sorted()

  orders = message[1..].filter(line => line.contains(" each) for ")).map(line => copy line)
  expect orders == tab.texts(css(".lines li > *")).chunks(3).map(parts => {
    "- {parts[0]} ({parts[1].replace(" each, for", " each) for")}, {parts[2].replace("Needed", "needed")}"
  })

  // A group that no feed can be asked for has a line of its own, with all that it needs, for the
  // first morning.
  var stranded = List<Text>()
  for at, group in shelter.groups {
    if barn.needs[at] > 0
        and shelter.feeds.all(feed => feed.unit_weight is none or not group.may_eat.has(feed.id)) {
      line = message.first_where(it => it.contains("a feed that suits {group.name}")) else ""
      expect figures(line) == [barn.needs[at] * target, 100]
      stranded.push(line)
      barn.needs[at] = 0
    }
  }

  // Any group that the request knows nothing of is named.
  uncounted = positions(group_names.size).filter(at => shelter.groups[at].head is none)
  warnings = message.filter(line => line.starts_with("Not counted yet"))
  expect named_in(warnings.join(" "), group_names) == uncounted
  expect message.size == 1 + orders.size + stranded.size + min(uncounted.size, 1)
  for date in 1..=target {
    for order in orders {
      [units, weight, one, due] = figures(order) else panic("a line has four figures")
      if due != 100 * date { continue }
      (feed, groups) = (named_in(order, feed_names)[0], named_in(order, group_names))
      expect one == (shelter.feeds[feed].unit_weight else 0).units and 100 * weight == units * one
      expect groups.all(group => barn.suits[group][feed])
      expect groups.filter_map(group => lasts[group]).min() == date - 1
      barn.stocks[feed] += weight
    }

    expect shortfall(barn, barn.needs.map(need => need * date)) == 0
  }

  // Rounding adds less than one bale or bag to each line.
  expect orders.sum(order => figures(order)[1] - figures(order)[2]) < missing
}

// Every other one of the same shelters, with some feeds marked as limited, ticked or not. Most
// limits are below the need, and some are blank.
fn limited_shelter(half_seed: Int) -> Shelter {
  var shelter = random_shelter(2 * half_seed), rng = random.new(half_seed)
  ids = shelter.feeds.map(feed => feed.id)
  for edit group in shelter.groups {
    group.limited = ids.filter(_ => rng.below(5) < 2)
    most = (group.daily_need else 0).units * 5 / 4
    group.daily_limit = if rng.below(8) == 0 { none } else { number(rng.below(most + 1)) }
  }

  shelter
}

fn limited_model_of(shelter: Shelter) -> Herd {
  Herd {
    barn: model_of(shelter),
    limited: shelter.groups.map(group => shelter.feeds.map(feed => group.limited.has(feed.id))),
    limits: shelter.groups.map(it => Weight((it.head else 0) * (it.daily_limit else 0).units)),
  }
}

test "with limits, the answer and its reason are the model's, and the sheet keeps to them" {
  set_time_limit(120s)
  shelter = limited_shelter(each(0..shelter_count / 2))
  (herd, tab) = (limited_model_of(shelter), open_on(shelter))
  (parts, groups) = (parts_of(herd), positions(group_names.size))
  days = figures(tab.texts(css(".headline h2"))[0])[0] / 100
  expect can_feed(herd, herd.barn.needs.map(need => need * days), days)
  expect not can_feed(herd, herd.barn.needs.map(need => need * (days + 1)), days + 1)

  (short, why) = (first_short(parts, days), tab.texts(css(".headline .why"))[0])
  (need, stock) = (short.sum(part => parts.needs[part]), stock_for(parts, short))
  scarce = positions(feed_names.size).filter(feed => short.any(part => parts.suits[part][feed]))
  expect named_in(tab.texts(css(".headline .first"))[0], group_names)
    == groups.filter(at => short.has(at))
  expect named_in(why, feed_names) == scarce and figures(why)[0] == need
  expect scarce.is_empty() or figures(why)[1..3] == [stock, (days + 1) * need - stock]
  expect named_in(why, group_names) == groups.filter(at => {
    short.has(at) and parts.suits[at] != herd.barn.suits[at] and not short.has(groups.size + at)
  })

  expect named_in(tab.texts(css(".withheld")).join(" "), feed_names).all(feed => scarce.has(feed))

  (rows, percents) = (sheet_rows(tab), percents_within_limits(herd))
  for at, lasts in shorter_parts(days_of_each(parts)) {
    (own, percent) = (rows.filter(row => row.group == at), percents[at] else 100)
    expect own.is_empty() == (lasts is none or percent == 0)
    expect own.all(row => row.days == max(lasts else 0, 1) and row.percent == percent)
    expect (100 * own.sum(row => row.daily) - percent * herd.barn.needs[at]).abs() <= 50 * own.size
    limited = own.filter(row => herd.limited[at][row.feed])
    expect limited.sum(row => 2 * row.per_head - 1)
      <= 2 * (shelter.groups[at].daily_limit else 0).units
  }

  expect tab.texts(css(".sheet .limit")).map(note => figures(note)[0])
    == rows
      .filter(row => herd.limited[row.group][row.feed])
      .map(row => (shelter.groups[row.group].daily_limit else 0).units)
}

test "with limits, the copied request feeds everyone within them on each day as its lines come" {
  set_time_limit(120s)
  shelter = limited_shelter(each(0..shelter_count / 2))
  (tab, target) = (open_on(shelter), Int(shelter.target.day))
  var herd = limited_model_of(shelter), wants = herd.barn.needs.map(need => Int(need))
  parts = parts_of(herd)
  missing = shortfall(parts, parts.needs.map(need => need * target))
  expect tab.count(css(".covered")) == Int(missing == 0)
  if missing == 0 { return }

  expect figures(tab.texts(css(".request hgroup p"))[0]) == [100 * target, missing]
  message = copied_request(tab).lines()

  // What's not covered is left out of what the groups want.
  for line in message.filter(it => it.contains("a feed that suits")) {
    group = named_in(line, group_names)[0]
    wants[group] -= figures(line)[0] / target
    expect line.contains("can't be a limited feed")
      == (parts.suits[group] != herd.barn.suits[group])
  }

  for date in 1..=target {
    for order in message.filter(line => line.contains(" each) for ")) {
      [_, weight, _, due] = figures(order) else panic("a line has four figures")
      if due == 100 * date { herd.barn.stocks[named_in(order, feed_names)[0]] += weight }
    }

    expect can_feed(herd, wants.map(want => want * date), date)
  }
}
