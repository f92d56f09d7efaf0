// The sharing as a table of daily amounts, for whoever does the feeding.
import fields
import extra/data_table { Query, column }
import ../shelter/forecast { Forecast }
import ../shelter/portions { portions_of }
import ../shelter/shelter { Package, max_rows }
import ../shelter/wording {
  feed_name, group_name, package_noun, recount_warning, say_date, say_how_long, say_hundredths,
  say_some,
}
import ./feed_color { feed_color }
import ./warning { Warning, WarningText, no_limit_warning }

// A Portion with its names, in the flat form that a table sorts by.
data Row {
  id: Text,
  group: Text,
  feed: Text,
  position: Int,
  package: Package,
  per_head: Int,
  daily: Int,
  packages: Int,
  lasts: Int,
  limit: Int?,
}

Row is fields.Fields

pub view Sheet(forecast: Forecast) {
  // One page holds every row, so that the whole sheet is printed.
  var query = Query { page_size: max_rows * max_rows }
  live columns = [
    column("group", "Group", cell_class: "wrap"),
    column("feed", "Feed", cell_class: "wrap"),
    column("per_head", "Each animal"),
    column("daily", "Whole group"),
    column("packages", "That's about", sortable: false),
    column("lasts", "For"),
  ]
  live table =
    data_table.table(rows_of(forecast), row => row.id, @columns, @query, on.query: @query = value)

  <section class="panel sheet" aria-label="Daily feeding sheet">
    <hgroup>
      <h2>"Daily feeding sheet"</h2>
      <p>
        "What to put out each day from the stock on hand, to the nearest hundredth. "
        "Go by “Whole group”, since rounding adds up over many animals and large bales."
      </p>
    </hgroup>
    if forecast.shelter.is_out_of_date { <p class="alert warning">{recount_warning}</p> }
    for warning in warnings_of(forecast) key warning.why {
      <div class="alert warning"><p><WarningText warning={warning}/></p></div>
    }
    <data_table.Table
      table={@table}
      label="Daily amounts"
      empty="No group can be given a full day's feed yet."
    >
      view cell(row, field) {
        match field {
          "group" => <b>{row.group}</b>
          "feed" => {
            <span class="feed {feed_color(row.position)}">{row.feed}</span>
            if row.limit is some(limit) {
              <small class="limit">
                " Limit: {say_hundredths(limit)} {forecast.shelter.unit.name} each a day, of all limited feeds"
              </small>
            }
          }
          "per_head" => "{say_some(row.per_head, forecast.shelter.unit.name)}"
          "daily" => "{say_some(row.daily, forecast.shelter.unit.name)}"
          "packages" => "{say_some(row.packages, package_noun(row.packages, row.package))}"
          else => <span class="lasts">{say_how_long(row.lasts)}</span>
        }
      }
    </data_table.Table>
  </section>
}

// Whoever feeds from the sheet may see no other part of the page.
fn warnings_of(forecast: Forecast) -> List<Warning> {
  shelter = forecast.shelter
  part_rations = Warning {
    why: "Not enough for one whole day",
    names: on_part_rations(forecast),
    detail: "That's how much of a day's need they get, for {say_date(shelter.counted_on)} only. "
      + "A group at 0% has no rows.",
  }

  uncounted = Warning {
    why: "Not counted yet",
    names: shelter.uncounted_groups().map(group_name),
    detail: "They have no rows, and no feed is kept for them.",
  }

  [part_rations, uncounted, no_limit_warning(shelter)].filter(
    warning => not warning.names.is_empty()
  )
}

fn on_part_rations(forecast: Forecast) -> List<Text> {
  var named = List<Text>()
  for at, group in forecast.shelter.groups {
    if forecast.outlook.part_ration(at) is some(percent) {
      named.push("{group_name(group)} ({percent}%)")
    }
  }

  named
}

fn rows_of(forecast: Forecast) -> List<Row> {
  var rows = List<Row>()
  for at, portions in portions_of(forecast) {
    for portion in portions {
      (group, feed) = (forecast.shelter.groups[at], forecast.shelter.feeds[portion.feed])
      rows.push(Row {
        id: "{group.id} {feed.id}",
        group: group_name(group),
        feed: feed_name(feed),
        position: portion.feed,
        package: feed.package,
        per_head: portion.per_head,
        daily: portion.daily,
        packages: portion.packages,
        lasts: forecast.outlook.lasts(at),
        limit: if group.is_limited_in(feed) {
          some((group.daily_limit else 0).units)
        } else {
          none
        },
      })
    }
  }

  rows
}
