// The sharing as a table of daily amounts, for whoever does the feeding.
import fields
import extra/data_table { Query, column }
import ../rules/outlook { Outlook }
import ../shelter/shelter { Package, Shelter, max_rows }
import ../shelter/wording { feed_name, group_name, say_days, say_packages, say_weight }

// `packages` is in hundredths, and the other amounts are Weights.
data Row {
  id: Text,
  group: Text,
  feed: Text,
  position: Int,
  package: Package,
  per_head: Int,
  daily: Int,
  packages: Int,
  days: Int,
}

Row is fields.Fields

pub view Sheet(shelter: Shelter, outlook: Outlook) {
  // One page holds every row, so that the whole sheet is printed.
  var query = Query { page_size: max_rows * max_rows }
  live columns = [
    column("group", "Group", cell_class: "wrap"),
    column("feed", "Feed", cell_class: "wrap"),
    column("per_head", "Each animal"),
    column("daily", "Whole group"),
    column("packages", "That's about", sortable: false),
    column("days", "For"),
  ]
  live table = data_table.table(
    rows_of(shelter, outlook),
    row => row.id,
    @columns,
    @query,
    on.query: @query = value,
  )

  <section class="panel sheet" aria-label="Daily feeding sheet">
    <hgroup>
      <h2>"Daily feeding sheet"</h2>
      <p>"What to put out each day from the stock on hand, to the nearest hundredth."</p>
    </hgroup>
    <data_table.Table
      table={@table}
      label="Daily amounts"
      empty="No group can be given a full day's feed yet."
    >
      view cell(row, field) {
        match field {
          "group" => <b>{row.group}</b>
          "feed" => <span class="feed feed-{row.position % 8}">{row.feed}</span>
          "per_head" => "{say_weight(row.per_head, shelter.unit)}"
          "daily" => "{say_weight(row.daily, shelter.unit)}"
          "packages" => "{say_share(row.packages, row.package)}"
          else => "{say_days(row.days)}"
        }
      }
    </data_table.Table>
  </section>
}

fn rows_of(shelter: Shelter, outlook: Outlook) -> List<Row> {
  var rows = List<Row>()
  for at, group in shelter.groups {
    (some(days), some(head)) = (outlook.plan.days[at], group.head) else continue
    for position, feed in shelter.feeds {
      weight = outlook.rations.amounts[at][position]
      if weight == 0 { continue }
      daily = weight.ceil_div(days)
      rows.push(Row {
        id: "{group.id} {feed.id}",
        group: group_name(group),
        feed: feed_name(feed),
        position,
        package: feed.package,
        per_head: daily.ceil_div(head),
        daily,
        packages: (daily * 100 + feed.weight_of_one() / 2) / feed.weight_of_one(),
        days,
      })
    }
  }

  rows
}

fn say_share(hundredths: Int, package: Package) -> Text {
  if hundredths == 0 { "under 0.01 {package.many}" } else { say_packages(hundredths, package) }
}
