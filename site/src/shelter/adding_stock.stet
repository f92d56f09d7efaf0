// The brief's "adding stock never shortens it", said of what the coordinator does.
import time { Date }
import ../rules/more_stock { has_all_of, more_stock_never_shortens }
import ../rules/outlook { Outlook }
import ./changes { Change, changed }
import ./shelter { Shelter }

// Raising a count or a weight, filling in a blank one, adding a delivery or a feed, ticking one,
// or raising a limit.
spec fn adds_stock(shelter: Shelter, change: Change) -> Bool {
  match change {
    :feed(id, :count(count)) => every feed in shelter.feeds {
      if feed.id == id { (count else 0) >= (feed.count else 0) }
    }
    :feed(id, :unit_weight(weight)) => every feed in shelter.feeds {
      if feed.id == id { (weight else 0) >= (feed.unit_weight else 0) }
    }
    :group(id, :daily_limit(limit)) => every group in shelter.groups {
      if group.id == id { (limit else 0) >= (group.daily_limit else 0) }
    }
    :delivery(_, _) | :add_feed(_) | :group(_, :tick(_, true)) => true
    else => false
  }
}

// `before` and `after` are the outlooks for the shelter as it was, and as the change leaves it.
pub proof fn adding_stock_never_shortens(
  shelter: Shelter,
  change: Change,
  today: Date,
  before: Outlook,
  after: Outlook,
) {
  require adds_stock(shelter, change) and before.herd == shelter.herd()
  require changed(shelter, change, today) returns _
  require after.herd == changed(shelter, change, today).herd()
  claim (after.days is none) == (before.days is none)
  claim (after.days else 0) >= (before.days else 0)

  no_row_loses(shelter, change, today)
  herd_loses_nothing(shelter, changed(shelter, change, today))
  more_stock_never_shortens(before, after)
}

spec fn keeps_every_row(after: Shelter, before: Shelter) -> Bool {
  after.groups.size == before.groups.size
    and after.feeds.size >= before.feeds.size
    and (every at, group in before.groups {
      after.groups[at].need() == group.need()
        and after.groups[at].limit() >= group.limit()
        and after.groups[at].limited == group.limited
        and every id in group.may_eat { after.groups[at].may_eat.has(id) }
    })
    and every at, feed in before.feeds {
      after.feeds[at].id == feed.id and after.feeds[at].stock() >= feed.stock()
    }
}

proof fn no_row_loses(shelter: Shelter, change: Change, today: Date) {
  require adds_stock(shelter, change)
  claim if changed(shelter, change, today) returns edited { keeps_every_row(edited, shelter) }
}

proof fn herd_loses_nothing(before: Shelter, after: Shelter) {
  require keeps_every_row(after, before)
  claim has_all_of(after.herd(), before.herd())
}
