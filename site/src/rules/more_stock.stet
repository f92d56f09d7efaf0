// Why adding stock never shortens the answer. Nothing here is ever run.
import ./answer { days_left, feeds_everyone }
import ./barn { Barn, Weight, amount_at, given_to, taken_from }
import ./plan { Plan }

// The same needs, with all the stock and every mark that `barn` has. There may be more of a feed,
// more marks, and new feeds at the end.
pub spec fn has_all_of(richer: Barn, barn: Barn) -> Bool {
  richer.needs == barn.needs
    and richer.bands == barn.bands
    and richer.stocks.size >= barn.stocks.size
    and (every feed in 0..barn.stocks.size { richer.stocks[feed] >= barn.stocks[feed] })
    and every group in 0..barn.needs.size {
      every feed in 0..barn.stocks.size {
        if barn.suits[group][feed] { richer.suits[group][feed] }
      }
    }
}

// The old plan's shares are still allowed with more stock, so the new answer can't be below them.
pub proof fn more_stock_never_shortens(before: Plan, after: Plan) {
  require has_all_of(after.shares.barn, before.shares.barn)
  claim (days_left(after) is none) == (days_left(before) is none)
  claim (days_left(after) else 0) >= (days_left(before) else 0)

  (barn, richer, shares) = (before.shares.barn, after.shares.barn, before.shares.amounts)
  if days_left(before) is some(days) and days_left(after) is some(new_days) and new_days < days {
    amounts = widened(shares, richer)
    prove every group in 0..barn.needs.size {
      given_to(richer, amounts, group) == given_to(barn, shares, group)
    } by {
      sum_join(
        range_list(0, barn.stocks.size),
        range_list(barn.stocks.size, richer.stocks.size),
        feed => amount_at(amounts, group, feed),
      )
    }

    prove every feed in 0..richer.stocks.size {
      taken_from(richer, amounts, feed) == taken_from(barn, shares, feed)
    }

    prove feeds_everyone(richer, amounts, new_days + 1)
  }
}

// The same amounts, with nothing of each new feed.
fn widened(amounts: [List<Weight>], richer: Barn) -> List<List<Weight>> {
  claim never panics
  claim result.size == richer.needs.size and every row in result { row.size == richer.stocks.size }
  claim every group in 0..richer.needs.size {
    every feed in 0..richer.stocks.size { result[group][feed] == amount_at(amounts, group, feed) }
  }

  List.filled_by(richer.needs.size, group => List<Weight>.filled_by(richer.stocks.size, feed => {
    amounts.get(group)?.get(feed) else 0
  }))
}
