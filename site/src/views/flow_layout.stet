// Where the bars and ribbons of the flow drawing go. Heights are in pixels, on one scale for all.
import ../rules/barn { Weight }
import ../rules/outlook { Outlook }

const height_of_all_stock = 230.0
const label_height = 40.0
const gap = 10.0

// `at` is the feed's or the group's position in the shelter.
pub data Bar { key at: Size, top: F64, height: F64 }

pub data Ribbon {
  feed: Size,
  group: Size,
  weight: Weight,
  left_top: F64,
  right_top: F64,
  height: F64,
}

pub data Layout { feeds: List<Bar>, groups: List<Bar>, ribbons: List<Ribbon>, height: F64 }

pub fn lay_out(outlook: Outlook) -> Layout {
  rations = outlook.rations
  stocks = rations.barn.stocks
  scale = height_of_all_stock / F64(max(stocks.sum(), 1))
  group_order = order_groups(outlook)
  feed_order = order_feeds(outlook, group_order)
  feed_heights = feed_order.map(feed => F64(stocks[feed]) * scale)
  group_heights = group_order.map(group => F64(rations.total(group)) * scale)
  height = max(room_for(feed_heights), room_for(group_heights))
  feeds = stack(feed_order, feed_heights, height)
  groups = stack(group_order, group_heights, height)
  Layout { ribbons: join(feeds, groups, rations.amounts, scale), feeds, groups, height }
}

// Those that run short soonest go at the top. Among equals, those that share a feed stay together,
// though the groups with no whole day stay in the order that they were entered.
pub fn order_groups(outlook: Outlook) -> List<Size> {
  days = outlook.own_days
  positions(days.size).filter(group => days[group] is not none).sorted_by(group => {
    first_feed = outlook.rations.amounts[group].find_where(weight => weight > 0) else 0
    (days[group] else 0, if days[group] == 0 { 0 } else { first_feed })
  })
}

// Each feed goes level with the groups that eat it, so that few ribbons cross. Unused ones go last.
fn order_feeds(outlook: Outlook, group_order: [Size]) -> List<Size> {
  (stocks, amounts) = (outlook.rations.barn.stocks, outlook.rations.amounts)
  positions(stocks.size).filter(feed => stocks[feed] > 0).sorted_by(feed => {
    eats = group_order.map(group => amounts[group][feed] > 0)
    (eats.find(true) else eats.size) + (eats.find_last_where(it => it) else eats.size)
  })
}

fn positions(count: Size) -> List<Size> { List.filled_by(count, at => at) }

fn room_for(heights: [F64]) -> F64 { heights.sum(height => max(height, label_height) + gap) }

// Spreads the bars down a column, each with room for its label however thin it is.
fn stack(order: [Size], heights: [F64], column_height: F64) -> List<Bar> {
  spacing = gap + (column_height - room_for(heights)) / F64(max(order.size, 1))
  var bars = List<Bar>(), top = 0.0
  for place, height in heights {
    room = max(height, label_height) + spacing
    bars.push(Bar { at: order[place], top: top + (room - height) / 2.0, height })
    top += room
  }

  bars
}

fn join(feeds: [Bar], groups: [Bar], amounts: [List<Weight>], scale: F64) -> List<Ribbon> {
  var ribbons = List<Ribbon>(), right_tops = groups.map(bar => bar.top)
  for feed in feeds {
    var left_top = feed.top
    for place, group in groups {
      weight = amounts[group.at][feed.at]
      if weight == 0 { continue }
      height = F64(weight) * scale
      ribbons.push(Ribbon {
        feed: feed.at,
        group: group.at,
        weight,
        left_top,
        right_top: right_tops[place],
        height,
      })

      left_top += height
      right_tops[place] += height
    }
  }

  ribbons
}

// The ribbon's outline, in a drawing that's 100 wide.
pub fn Ribbon.path(self) -> Text {
  (a, b) = (@left_top.to_fixed(1), @right_top.to_fixed(1))
  (c, d) = ((@right_top + @height).to_fixed(1), (@left_top + @height).to_fixed(1))
  "M0 {a} C50 {a} 50 {b} 100 {b} V{c} C50 {c} 50 {d} 0 {d} Z"
}
