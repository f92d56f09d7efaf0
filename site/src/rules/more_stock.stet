// Why adding stock or raising a limit never shortens the answer. Nothing here is ever run.
import ./barn { Barn, Weight, amount_at, given_to }
import ./herd { Herd, feeds_within_limits, limited_at, limited_in, usable }
import ./limit_bound { no_sharing_within_limits_outlasts_the_plan }
import ./outlook { Outlook, the_rations_last }

// The same needs and limited feeds, with all the stock and every tick that `herd` has. There may be
// more of a feed, more ticks, higher limits, and new feeds at the end.
pub spec fn has_all_of(richer: Herd, herd: Herd) -> Bool {
  barn = herd.barn
  richer.barn.needs == barn.needs
    and richer.barn.stocks.size >= barn.stocks.size
    and (every feed in 0..barn.stocks.size { richer.barn.stocks[feed] >= barn.stocks[feed] })
    and (every group, limit in herd.limits { richer.limits[group] >= limit })
    and every group in 0..barn.needs.size {
      every feed in 0..barn.stocks.size {
        richer.limited[group][feed] == herd.limited[group][feed]
          and if barn.suits[group][feed] { richer.barn.suits[group][feed] }
      }
    }
}

// The old rations are still allowed, and still within the limits, so the new answer can't be below
// them.
pub proof fn more_stock_never_shortens(before: Outlook, after: Outlook) {
  require has_all_of(after.herd, before.herd)
  claim (after.days is none) == (before.days is none)
  claim (after.days else 0) >= (before.days else 0)

  prove (before.days is none) == every need in before.herd.barn.needs { need == 0 }

  if before.days is some(days) and after.days is some(new_days) and new_days < days {
    the_rations_last(before, new_days + 1)
    amounts = widened(before.rations.amounts, after.herd.barn)
    they_still_feed_everyone(before.herd, after.herd, before.rations.amounts, amounts, new_days + 1)
    no_sharing_within_limits_outlasts_the_plan(after.herd, after.plan, amounts)
  }
}

proof fn they_still_feed_everyone(
  herd: Herd,
  richer: Herd,
  rations: [List<Weight>],
  amounts: [List<Weight>],
  days: Int,
) {
  require has_all_of(richer, herd) and days >= 0 and feeds_within_limits(herd, rations, days)
  require is_widened(amounts, rations, richer.barn)
  claim feeds_within_limits(richer, amounts, days)

  (feeds, all_feeds) = (herd.barn.stocks.size, richer.barn.stocks.size)
  prove every group, need in richer.barn.needs {
    usable(richer, amounts, group, days) >= days * need
  } by {
    (old_feeds, new_feeds) = (range_list(0, feeds), range_list(feeds, all_feeds))
    sum_join(old_feeds, new_feeds, feed => amount_at(amounts, group, feed))
    sum_join(old_feeds, new_feeds, feed => limited_at(richer, amounts, group, feed))
    prove given_to(richer.barn, amounts, group) == given_to(herd.barn, rations, group)
    prove limited_in(richer, amounts, group) == limited_in(herd, rations, group)
    prove days * richer.limits[group] >= days * herd.limits[group]
  }
}

// The same amounts, with nothing of each new feed.
spec fn is_widened(wider: [List<Weight>], amounts: [List<Weight>], richer: Barn) -> Bool {
  wider.size == richer.needs.size
    and (every row in wider { row.size == richer.stocks.size })
    and every group in 0..richer.needs.size {
      every feed in 0..richer.stocks.size { wider[group][feed] == amount_at(amounts, group, feed) }
    }
}

fn widened(amounts: [List<Weight>], richer: Barn) -> List<List<Weight>> {
  claim never panics
  claim is_widened(result, amounts, richer)

  List.filled_by(richer.needs.size, group => List<Weight>.filled_by(richer.stocks.size, feed => {
    amounts.get(group)?.get(feed) else 0
  }))
}
