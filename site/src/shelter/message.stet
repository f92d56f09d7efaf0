// The request in words, for the page and for a text to a supplier.
import locale
import ../rules/lines { Line }
import ../rules/outlook { chosen_of }
import ./shelter { Shelter }
import ./supply { Supply }
import ./wording { feed_name, group_name, say_date, say_packages, say_weight }

pub fn say_order(shelter: Shelter, line: Line) -> Text {
  feed = shelter.feeds[line.feed]
  "{say_packages(line.units * 100, feed.package)} of {feed_name(feed)}"
}

// A supplier's bales may be another size, so the weights go with the count.
pub fn say_size(shelter: Shelter, line: Line) -> Text {
  one = shelter.feeds[line.feed].weight_of_one()
  "{say_weight(line.weight, shelter.unit)} at {say_weight(one, shelter.unit)} each"
}

pub fn say_groups(shelter: Shelter, chosen: [Bool]) -> Text {
  locale.list(chosen_of(shelter.groups, chosen).map(group_name))
}

pub fn say_due(shelter: Shelter, line: Line) -> Text {
  "first thing {say_date(shelter.counted_on, days: line.due)}"
}

pub fn request_message(shelter: Shelter, supply: Supply) -> Text {
  through = say_date(shelter.counted_on, days: supply.target - 1)
  var lines: List<Text> = ["Feed request, to last through {through}:"]
  for line in supply.lines {
    (order, size) = (say_order(shelter, line), say_size(shelter, line))
    lines.push(
      "- {order} ({size}) for {say_groups(shelter, line.is_for)}, needed {say_due(shelter, line)}"
    )
  }

  for at, is_stranded in supply.stranded() {
    if is_stranded {
      weight = say_weight(supply.request.missing[at], shelter.unit)
      lines.push("- {weight} of a feed that suits {group_name(shelter.groups[at])}")
    }
  }

  lines.join("\n")
}
