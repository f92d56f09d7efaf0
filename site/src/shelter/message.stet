// The request in words, for the page and for a text to a supplier.
import locale
import ../rules/chosen { chosen_of }
import ../rules/lines { Line }
import ./shelter { Shelter }
import ./supply { Supply }
import ./wording { feed_name, group_name, recount_warning, say_date, say_packages, say_weight }

pub fn say_order(shelter: Shelter, line: Line) -> Text {
  feed = shelter.feeds[line.feed]
  "{say_packages(line.units * 100, feed.package)} of {feed_name(feed)}"
}

// A supplier's bales may be another size, so the weights go with the count.
pub fn say_size(shelter: Shelter, line: Line) -> Text {
  one = shelter.feeds[line.feed].weight_of_one()
  "{say_weight(line.weight, shelter.unit)} at {say_weight(one, shelter.unit)} each"
}

pub fn say_groups(shelter: Shelter, supply: Supply, line: Line) -> Text {
  locale.list(chosen_of(shelter.groups, supply.herd.groups_with(line.is_for)).map(group_name))
}

pub fn say_due(shelter: Shelter, days: Int) -> Text {
  "first thing {say_date(shelter.counted_on, days: days)}"
}

// Whoever finds feed for a group that's not covered has to know that more grain won't do.
pub fn say_not_limited(shelter: Shelter, supply: Supply, group: Size) -> Text? {
  weight = supply.uncovered_beyond_limit(group)
  if weight == 0 { return none }
  limited = shelter.feeds.filter(feed => shelter.groups[group].is_limited_in(feed)).map(feed_name)
  "{say_weight(weight, shelter.unit)} can't be a limited feed, such as {locale.list(limited)}."
}

pub fn request_message(shelter: Shelter, supply: Supply) -> Text {
  through = say_date(shelter.counted_on, days: supply.target - 1)
  var lines: List<Text> = ["Feed request, to last through {through}:"]

  // There's nothing on hand for what's not covered, so it's the most urgent.
  for at, group in shelter.groups {
    if supply.uncovered(at) == 0 { continue }
    (weight, name) = (say_weight(supply.uncovered(at), shelter.unit), group_name(group))
    line = "- {weight} of a feed that suits {name}, needed {say_due(shelter, 0)}"
    lines.push(
      if say_not_limited(shelter, supply, at) is some(words) { "{line}. {words}" } else { line }
    )
  }

  for line in supply.lines {
    (order, size) = (say_order(shelter, line), say_size(shelter, line))
    (groups, due) = (say_groups(shelter, supply, line), say_due(shelter, line.due))
    lines.push("- {order} ({size}) for {groups}, needed {due}")
  }

  uncounted = shelter.uncounted_groups().map(group_name)
  if not uncounted.is_empty() {
    lines.push("Not counted yet, so this has nothing for them: {locale.list(uncounted)}")
  }

  if shelter.is_out_of_date { lines.push(recount_warning) }
  lines.join("\n")
}
