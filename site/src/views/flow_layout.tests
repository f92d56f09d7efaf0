import ../rules/model { SmallBarn, no_limits }
import ../rules/outlook { outlook_of }

const slack = 0.001

fn is_within(top: F64, height: F64, bars: [Bar], at: Size) -> Bool {
  bars.any(
    bar => bar.at == at and bar.top - slack <= top and top + height <= bar.top + bar.height + slack
  )
}

fn are_apart(top: F64, height: F64, other_top: F64, other_height: F64) -> Bool {
  top + height <= other_top + slack or other_top + other_height <= top + slack
}

test "each ration is one ribbon, from its feed's bar to its group's, and no ends overlap" (
  small: SmallBarn,
) {
  outlook = outlook_of(no_limits(small.barn()))
  layout = lay_out(outlook)
  expect layout.ribbons.size == outlook.rations.amounts.sum(row => row.count(weight => weight > 0))
  for at, ribbon in layout.ribbons {
    weight = outlook.rations.amounts[ribbon.group][ribbon.feed]
    expect (ribbon.height - 230.0 * F64(weight) / F64(small.stocks.sum())).abs() < slack
    expect is_within(ribbon.left_top, ribbon.height, layout.feeds, ribbon.feed)
    expect is_within(ribbon.right_top, ribbon.height, layout.groups, ribbon.group)
    for other in layout.ribbons[..at] {
      expect are_apart(ribbon.left_top, ribbon.height, other.left_top, other.height)
      expect are_apart(ribbon.right_top, ribbon.height, other.right_top, other.height)
    }
  }
}

test "labels have room, and stay in the drawing" (small: SmallBarn) {
  layout = lay_out(outlook_of(no_limits(small.barn())))
  middles = each(layout.feeds, layout.groups).map(bar => bar.top + bar.height / 2.0)
  for at, middle in middles {
    expect 20.0 <= middle <= layout.height - 20.0
    if at > 0 { expect middle - middles[at - 1] >= 40.0 }
  }
}
