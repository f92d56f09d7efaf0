// The sharing as a table of daily amounts, for whoever does the feeding.
import fields
import locale
import extra/data_table { Query, column }
import ../rules/outlook { chosen_of }
import ../shelter/forecast { Forecast }
import ../shelter/portions { portions_of, under_a_day }
import ../shelter/shelter { Group, Package, Unit, max_rows }
import ../shelter/wording { feed_name, group_name, say_days, say_hundredths, say_packages }

// A Portion with its names, in the flat form that a table sorts by.
data Row {
  id: Text,
  group: Text,
  feed: Text,
  position: Int,
  package: Package,
  per_head: Int,
  daily: Int,
  packages: Int,
  days: Int,
}

Row is fields.Fields

pub view Sheet(forecast: Forecast) {
  // One page holds every row, so that the whole sheet is printed.
  var query = Query { page_size: max_rows * max_rows }
  live columns = [
    column("group", "Group", cell_class: "wrap"),
    column("feed", "Feed", cell_class: "wrap"),
    column("per_head", "Each animal"),
    column("daily", "Whole group"),
    column("packages", "That's about", sortable: false),
    column("days", "For"),
  ]
  live table =
    data_table.table(rows_of(forecast), row => row.id, @columns, @query, on.query: @query = value)

  <section class="panel sheet" aria-label="Daily feeding sheet">
    <hgroup>
      <h2>"Daily feeding sheet"</h2>
      <p>
        "What to put out each day from the stock on hand, to the nearest hundredth. "
        "Go by “Whole group”, since rounding adds up over many animals and large bales."
      </p>
    </hgroup>
    <LeftOff
      why="Not enough for one whole day"
      groups={chosen_of(forecast.shelter.groups, under_a_day(forecast))}
    >
      "They have no rows, but all that they may eat is kept for them."
    </LeftOff>
    <LeftOff why="Not counted yet" groups={forecast.shelter.uncounted_groups()}>
      "They have no rows, and no feed is kept for them."
    </LeftOff>
    <data_table.Table
      table={@table}
      label="Daily amounts"
      empty="No group can be given a full day's feed yet."
    >
      view cell(row, field) {
        match field {
          "group" => <b>{row.group}</b>
          "feed" => <span class="feed feed-{row.position % 8}">{row.feed}</span>
          "per_head" => "{say_amount(row.per_head, forecast.shelter.unit)}"
          "daily" => "{say_amount(row.daily, forecast.shelter.unit)}"
          "packages" => "{say_share(row.packages, row.package)}"
          else => "{say_days(row.days)}"
        }
      }
    </data_table.Table>
  </section>
}

// Whoever feeds from the sheet may see no other part of the page.
view LeftOff(why: Str, groups: List<Group>, children: view()) {
  if not groups.is_empty() {
    <div class="alert warning">
      <p><b>"{why}: {locale.list(groups.map(group_name))}."</b>" " children()</p>
    </div>
  }
}

fn rows_of(forecast: Forecast) -> List<Row> {
  var rows = List<Row>()
  for at, portions in portions_of(forecast) {
    for portion in portions {
      (group, feed) = (forecast.shelter.groups[at], forecast.shelter.feeds[portion.feed])
      rows.push(Row {
        id: "{group.id} {feed.id}",
        group: group_name(group),
        feed: feed_name(feed),
        position: portion.feed,
        package: feed.package,
        per_head: portion.per_head,
        daily: portion.daily,
        packages: portion.packages,
        days: portion.days,
      })
    }
  }

  rows
}

// Every row has some feed, so a figure that rounds to nothing isn't shown as nothing.
fn say_amount(hundredths: Int, unit: Unit) -> Text {
  if hundredths == 0 {
    "under 0.01 {unit.name}"
  } else {
    "{say_hundredths(hundredths)} {unit.name}"
  }
}

fn say_share(hundredths: Int, package: Package) -> Text {
  if hundredths == 0 { "under 0.01 {package.many}" } else { say_packages(hundredths, package) }
}
