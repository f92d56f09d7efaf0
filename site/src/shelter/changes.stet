// Every way in which the coordinator can edit a shelter. Rows are named by their ids, so a change
// to one that another tab has removed does nothing.
import time { Date }
import ./delivery { Delivery, Destination, with_delivery }
import ./presets { FeedKind, new_feed, new_group }
import ./shelter {
  Feed, Group, HeadCount, Number, Package, Shelter, Species, Unit, is_herd_of, max_rows,
}

// A tick says that a group may eat a feed, and a mark that the feed counts toward its daily limit.
pub type GroupChange =
  | name(Text)
  | head(HeadCount?)
  | daily_need(Number?)
  | tick(feed: Int, is_suitable: Bool)
  | mark_limited(feed: Int, is_limited: Bool)
  | daily_limit(Number?)
  | ask_for(feed: Int)

pub type FeedChange = name(Text) | package(Package) | count(Number?) | unit_weight(Number?)

pub type Change =
  | add_group(Species)
  | add_feed(FeedKind)
  | group(id: Int, change: GroupChange)
  | feed(id: Int, change: FeedChange)
  | delivery(to: Destination, delivery: Delivery)
  | remove_group(id: Int)
  | remove_feed(id: Int)
  | unit(Unit)
  | counted_on(Date)
  | target(Date)

spec fn is_ticked(shelter: Shelter, group_id: Int, feed_id: Int) -> Bool {
  any group in shelter.groups { group.id == group_id and group.may_eat.has(feed_id) }
}

spec fn is_group_edited(after: Group, before: Group, change: GroupChange, feeds: [Feed]) -> Bool {
  after.id == before.id
    and after.head == (if change is :head(head) { head } else { before.head })
    and after.daily_need == (if change is :daily_need(need) { need } else { before.daily_need })
    and after.daily_limit == (if change is :daily_limit(most) { most } else { before.daily_limit })
    and after.ask_for == (if change is :ask_for(chosen) { some(chosen) } else { before.ask_for })
    and (every feed in feeds {
      after.limited.has(feed.id) == match change {
        :mark_limited(id, is_limited) if id == feed.id => is_limited
        else => before.limited.has(feed.id)
      }
    })
    and every feed in feeds {
      after.may_eat.has(feed.id) == match change {
        :tick(id, is_suitable) if id == feed.id => is_suitable
        else => before.may_eat.has(feed.id)
      }
    }
}

spec fn is_feed_edited(after: Feed, before: Feed, change: FeedChange) -> Bool {
  after.id == before.id
    and after.count == (if change is :count(count) { count } else { before.count })
    and after.unit_weight
      == (if change is :unit_weight(weight) { weight } else { before.unit_weight })
}

spec fn was_opened_for(to: Destination, feed: Feed, unit: Unit) -> Bool {
  feed.id == to.id and feed.name == to.name and feed.package == to.package and unit == to.unit
}

// Names and the feed to ask for may differ.
spec fn has_same_rows(after: Shelter, before: Shelter) -> Bool {
  after.groups.size == before.groups.size
    and after.feeds.size == before.feeds.size
    and (every at, group in after.groups {
      before.groups[at]
        == Group { ..group, name: before.groups[at].name, ask_for: before.groups[at].ask_for }
    })
    and every at, feed in after.feeds {
      before.feeds[at] == Feed { ..feed, name: before.feeds[at].name }
    }
}

pub fn changed(shelter: Shelter, change: Change, today: Date) -> Shelter {
  // Only a delivery can be refused. It then fails, so there's no changed shelter to save.
  claim fails
    == (change is :delivery(to, delivery) and any feed in shelter.feeds {
      was_opened_for(to, feed, shelter.unit) and with_delivery(feed, delivery) fails
    })

  // Only the coordinator's tick makes a feed suitable for a group.
  claim if succeeds {
    every group in result.groups {
      every feed in group.may_eat {
        is_ticked(shelter, group.id, feed) or change == :group(group.id, :tick(feed, true))
      }
    }
  }

  // An edit to a row takes effect, and touches no other number, tick or mark.
  claim if succeeds and change is :group(id, what) {
    result.feeds == shelter.feeds
      and result.groups.size == shelter.groups.size
      and every at, group in shelter.groups {
        if group.id == id {
          is_group_edited(result.groups[at], group, what, shelter.feeds)
        } else {
          result.groups[at] == group
        }
      }
  }

  claim if succeeds and change is :feed(id, what) {
    result.groups == shelter.groups
      and result.feeds.size == shelter.feeds.size
      and every at, feed in shelter.feeds {
        if feed.id == id {
          is_feed_edited(result.feeds[at], feed, what)
        } else {
          result.feeds[at] == feed
        }
      }
  }

  // A delivery goes on the feed that it was opened for, and on no other.
  claim if succeeds and change is :delivery(to, delivery) {
    result.groups == shelter.groups
      and result.feeds.size == shelter.feeds.size
      and every at, feed in shelter.feeds {
        if was_opened_for(to, feed, shelter.unit) {
          with_delivery(feed, delivery) returns stacked and result.feeds[at] == stacked
        } else {
          result.feeds[at] == feed
        }
      }
  }

  // A delivery whose feed has gone changes nothing at all.
  claim if succeeds and change is :delivery(to, _) {
    result == shelter or any feed in shelter.feeds { was_opened_for(to, feed, shelter.unit) }
  }

  claim if succeeds and change is :unit(_) | :counted_on(_) | :target(_) {
    result.groups == shelter.groups and result.feeds == shelter.feeds
  }

  // The unit and the dates are what the coordinator last set, whatever else is edited.
  claim if succeeds {
    result.unit == if change is :unit(unit) { unit } else { shelter.unit }
  }

  claim if succeeds {
    result.counted_on == if change is :counted_on(date) { date } else { shelter.counted_on }
  }

  claim if succeeds {
    result.target == if change is :target(date) { date } else { shelter.target }
  }

  // A count is out of date from when its rows change on a later day, until it has another date.
  claim if succeeds {
    result.is_out_of_date
      == (result.counted_on == shelter.counted_on
        and (shelter.is_out_of_date
          or (today > shelter.counted_on and not has_same_rows(result, shelter))))
  }

  // Once feed may have been eaten, any change to what the days are worked out from leaves the count
  // out of date.
  claim if succeeds and today > shelter.counted_on and not result.is_out_of_date {
    is_herd_of(shelter.herd(), result)
  }

  after = with_change(shelter, change)
  is_late_edit = today > shelter.counted_on and bears_on_the_count(change) and after != shelter
  is_out_of_date =
    after.counted_on == shelter.counted_on and (shelter.is_out_of_date or is_late_edit)
  Shelter { ..after, is_out_of_date }
}

fn bears_on_the_count(change: Change) -> Bool {
  match change {
    :group(_, :name(_) | :ask_for(_)) | :feed(_, :name(_)) => false
    :unit(_) | :counted_on(_) | :target(_) => false
    else => true
  }
}

fn with_change(shelter: Shelter, change: Change) -> Shelter {
  (groups, feeds) = (shelter.groups, shelter.feeds)
  match change {
    :add_group(species) => with_new_group(shelter, species)
    :add_feed(kind) => with_new_feed(shelter, kind)
    :group(_, :tick(feed, _) | :mark_limited(feed, _)) if not feeds.any(it => it.id == feed) =>
      shelter
    :group(id, what) => Shelter {
      ..shelter,
      groups: groups.map(it => if it.id == id { changed_group(it, what) } else { it }),
    }
    :feed(id, what) => Shelter {
      ..shelter,
      feeds: feeds.map(it => if it.id == id { changed_feed(it, what) } else { it }),
    }
    :delivery(to, delivery) => Shelter {
      ..shelter,
      feeds: feeds.map(it => if to.matches(it, shelter) {
        with_delivery(it, delivery)
      } else {
        it
      }),
    }
    :remove_group(id) => Shelter { ..shelter, groups: groups.filter(it => it.id != id) }
    :remove_feed(id) => Shelter {
      ..shelter,
      feeds: feeds.filter(it => it.id != id),
      groups: groups.map(
        it => changed_group(changed_group(it, :tick(id, false)), :mark_limited(id, false))
      ),
    }
    :unit(unit) => Shelter { ..shelter, unit }
    :counted_on(counted_on) => Shelter { ..shelter, counted_on }
    :target(target) => Shelter { ..shelter, target }
  }
}

fn with_new_group(shelter: Shelter, species: Species) -> Shelter {
  if shelter.groups.size == max_rows { return shelter }
  group = new_group(shelter.next_id, species, shelter.unit, shelter.groups.map(it => it.name))
  Shelter { ..shelter, groups: shelter.groups + [group], next_id: shelter.next_id + 1 }
}

fn with_new_feed(shelter: Shelter, kind: FeedKind) -> Shelter {
  if shelter.feeds.size == max_rows { return shelter }
  feed = new_feed(shelter.next_id, kind, shelter.unit, shelter.feeds.map(it => it.name))
  Shelter { ..shelter, feeds: shelter.feeds + [feed], next_id: shelter.next_id + 1 }
}

fn changed_group(group: Group, change: GroupChange) -> Group {
  match change {
    :name(name) => Group { ..group, name }
    :head(head) => Group { ..group, head }
    :daily_need(daily_need) => Group { ..group, daily_need }
    :tick(feed, true) if group.may_eat.has(feed) => group
    :tick(feed, true) => Group { ..group, may_eat: group.may_eat + [feed] }
    :tick(feed, false) => Group { ..group, may_eat: group.may_eat.filter(id => id != feed) }
    :mark_limited(feed, true) if group.limited.has(feed) => group
    :mark_limited(feed, true) => Group { ..group, limited: group.limited + [feed] }
    :mark_limited(feed, false) => Group { ..group, limited: group.limited.filter(id => id != feed) }
    :daily_limit(daily_limit) => Group { ..group, daily_limit }
    :ask_for(feed) => Group { ..group, ask_for: feed }
  }
}

fn changed_feed(feed: Feed, change: FeedChange) -> Feed {
  match change {
    :name(name) => Feed { ..feed, name }
    :package(package) => Feed { ..feed, package }
    :count(count) => Feed { ..feed, count }
    :unit_weight(unit_weight) => Feed { ..feed, unit_weight }
  }
}
