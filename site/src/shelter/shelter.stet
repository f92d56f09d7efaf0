// What the coordinator has entered. This is also the form in which it's saved.
import json { Json }
import time { Date }
import ../rules/barn { Barn, Weight }
import ../rules/herd { Herd }

// These limits are far beyond any fairground. They keep every sum in range, and each plan quick.
pub const max_number = 100_000
pub const max_rows = 40

pub type Hundredths = Decimal(2)
pub type Number = Hundredths where 0 <= it <= 100_000
pub type HeadCount = Int where 0 <= it <= max_number

// A Number times a Number is a Weight, so nothing that's entered is ever rounded.
pub const weight_scale = 10_000

pub type Unit = lb | kg
pub type Species = horse | pony | donkey | cattle | goat | sheep | llama | pig | poultry | other

pub table Package | one: Str     | many: Str {
  bale            | "bale"       | "bales"
  round_bale      | "round bale" | "round bales"
  bag             | "bag"        | "bags"
  tub             | "tub"        | "tubs"
}

// A number is none while its field is blank, or has something that isn't a number.
pub data Feed { key id: Int, name: Text, package: Package, count: Number?, unit_weight: Number? }

// `may_eat` has the ids of the feeds that are ticked, `limited` those that are marked as limited,
// and `ask_for` the one to request. `daily_limit` is the most that one animal may eat of its
// limited feeds together.
pub data Group {
  key id: Int,
  name: Text,
  species: Species,
  head: HeadCount?,
  daily_need: Number?,
  may_eat: List<Int> = [],
  ask_for: Int? = none,
  limited: List<Int> = [],
  daily_limit: Number? = none,
}

// The stock was counted before the first meal of `counted_on`, and `target` is the last day to
// cover. `is_out_of_date` says that the rows have changed on a later day than the count's, so they
// no longer tell what has been eaten since.
pub data Shelter {
  groups: List<Group> = [],
  feeds: List<Feed> = [],
  unit: Unit = :lb,
  counted_on: Date,
  target: Date,
  next_id: Int = 0,
  is_out_of_date: Bool = false,
}
  where groups.size <= max_rows and feeds.size <= max_rows,
    are_distinct(groups.map(group => group.id) + feeds.map(feed => feed.id), next_id),
    // No tick or mark is waiting for a feed that has yet to be added.
    groups.all(group => group.may_eat.all(id => id < next_id)),
    groups.all(group => group.limited.all(id => id < next_id))

fn are_distinct(ids: [Int], next_id: Int) -> Bool {
  ids.all(id => id < next_id and ids.count(other => other == id) == 1)
}

Shelter is Json

// What the whole group eats in a day. It counts for nothing until both its numbers are in.
pub fn Group.need(self) -> Weight {
  claim if (@head, @daily_need) is (some(head), some(each)) {
    result * 100 == head * each.units * weight_scale
  } else {
    result == 0
  }

  (@head else 0) * (@daily_need else 0).units * 100
}

// The most that the whole group may eat in a day of its limited feeds. A blank limit counts as 0.
pub fn Group.limit(self) -> Weight {
  claim result * 100 == (@head else 0) * (@daily_limit else 0).units * weight_scale

  (@head else 0) * (@daily_limit else 0).units * 100
}

// These count for nothing, so anything that speaks for the whole shelter has to name them.
pub fn Shelter.uncounted_groups(self) -> List<Group> {
  // A group is named just when it may have animals in it, and no feed is planned for them.
  claim result == @groups.filter(group => group.head != 0 and group.need() == 0)

  @groups.filter(group => match group.head {
    none => true
    some(head) => head > 0 and (group.daily_need else 0) == 0
  })
}

// These count for nothing too. A count or a weight of 0 has been entered, so it isn't missing.
pub fn Shelter.uncounted_feeds(self) -> List<Feed> {
  @feeds.filter(feed => feed.count is none or feed.unit_weight is none)
}

// An unticked feed keeps its mark, but the mark does nothing.
pub fn Group.is_limited_in(self, feed: Feed) -> Bool {
  @limited.has(feed.id) and @may_eat.has(feed.id)
}

// These have a limited feed and no limit to go with it, so they get none of that feed.
pub fn Shelter.groups_with_no_limit(self) -> List<Group> {
  @groups.filter(group => {
    group.head != 0 and group.daily_limit is none and @feeds.any(feed => group.is_limited_in(feed))
  })
}

pub fn Feed.stock(self) -> Weight {
  claim result * 100 == (@count else 0).units * @weight_of_one()

  (@count else 0).units * (@unit_weight else 0).units
}

pub fn Feed.weight_of_one(self) -> Weight {
  claim result * 100 == (@unit_weight else 0).units * weight_scale

  (@unit_weight else 0).units * 100
}

pub spec fn is_barn_of(barn: Barn, shelter: Shelter) -> Bool {
  barn.needs == shelter.groups.map(group => group.need())
    and barn.stocks == shelter.feeds.map(feed => feed.stock())
    and every g, group in shelter.groups {
      every f, feed in shelter.feeds { barn.suits[g][f] == group.may_eat.has(feed.id) }
    }
}

pub fn Shelter.barn(self) -> Barn {
  claim is_barn_of(result, self)

  Barn {
    needs: @groups.map(group => group.need()),
    stocks: @feeds.map(feed => feed.stock()),
    suits: @groups.map(group => @feeds.map(feed => group.may_eat.has(feed.id))),
  }
}

pub spec fn is_herd_of(herd: Herd, shelter: Shelter) -> Bool {
  is_barn_of(herd.barn, shelter)
    and herd.limits == shelter.groups.map(group => group.limit())
    and every g, group in shelter.groups {
      every f, feed in shelter.feeds { herd.limited[g][f] == group.limited.has(feed.id) }
    }
}

pub fn Shelter.herd(self) -> Herd {
  claim is_herd_of(result, self)

  Herd {
    barn: @barn(),
    limited: @groups.map(group => @feeds.map(feed => group.limited.has(feed.id))),
    limits: @groups.map(group => group.limit()),
  }
}
