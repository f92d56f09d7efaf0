// All that the page shows of how a barn's stock is shared, with the brief's rules claimed of it.
import ./allotment { Allotment }
import ./answer { days_left, ending_by }
import ./barn { Weight, given_to, needed, taken_from }
import ./chosen { sum_chosen }
import ./group_proofs { allowances_last, is_no_shorter }
import ./group_rations {
  are_rations, days_of, group_rations, is_at_limit, outlasts_its_group, percent_of,
}
import ./herd { Herd, feeds_within_limits, limited_in, usable }
import ./lack { lack_of, lack_the_most, need_of, stock_for, those_that_end_lack_the_most }
import ./limit_bound { no_sharing_within_limits_outlasts_the_plan }
import ./part_rations { is_in_percents, plan_percents }
import ./plan { Days, Plan }

pub type Outlook {
  pub readonly herd: Herd,
  pub readonly days: Days?,
  // These three are by part. The second plan's days are hundredths of a day, and only the parts
  // with no whole day have any.
  pub readonly plan: Plan,
  pub readonly percents: Plan,
  pub readonly short_parts: List<Bool>,
  // These three are by group.
  pub readonly own_days: List<Days?>,
  pub readonly rations: Allotment,
  pub readonly is_short: List<Bool>,
  // These two are by feed: what's kept for allowances that outlast their groups, and whether the
  // parts that run short first may eat it.
  pub readonly kept: List<Weight>,
  pub readonly is_scarce: List<Bool>,
}
  claim @rations.barn == @herd.barn and is_in_percents(@percents.shares.barn, @plan, @herd)
  claim @own_days.size == @is_short.size == @herd.limits.size
  claim @short_parts.size == @plan.days.size
  claim every part, days in @plan.days {
    @short_parts[part] == (days is not none and days == @days)
  }
  claim every days in @plan.days {
    if days is some(own) { @days is some(fewest) and fewest <= own }
  }
  claim @days == days_left(@plan)
  // A group lasts as long as the shorter of its parts, which is never its allowance alone.
  claim every group, days in @own_days {
    days == @plan.days[@herd.remainder_of(group)]
      and @is_short[group] == @short_parts[@herd.remainder_of(group)]
      and is_no_shorter(@herd, @plan, group)
  }
  claim every percent in @percents.days { (percent else 0) < 100 }
  claim are_rations(@herd, @plan, @percents, @rations.amounts)
  claim @kept.size == @is_scarce.size == @herd.barn.stocks.size
  claim every feed, kept in @kept {
    taken_from(@herd.barn, @rations.amounts, feed) + kept <= @herd.barn.stocks[feed]
  }
  claim every feed, is_scarce in @is_scarce {
    is_scarce == any part in 0..@short_parts.size {
      @short_parts[part] and @plan.shares.barn.suits[part][feed]
    }
  }

pub fn outlook_of(herd: Herd) -> Outlook {
  spec parts = result.plan.shares.barn
  claim terminates
  claim result.herd == herd
  claim (result.days is none) == every need in herd.barn.needs { need == 0 }
  claim if result.days is some(days) { feeds_within_limits(herd, result.rations.amounts, days) }
  claim if result.days is some(days) {
    every other: List<List<Weight>> { not feeds_within_limits(herd, other, days + 1) }
  }

  // The parts that run short can't all be fed for another day, whatever the others give up.
  claim if result.days is some(days) {
    lack_of(parts, result.short_parts, days + 1) > 0
      and lack_the_most(parts, result.short_parts, days + 1)
  }

  plan = Plan(herd.parts())
  days = days_left(plan)
  short_parts = ending_by(plan, days else 0)
  proof those_that_end_lack_the_most(plan, days else 0)
  percents = plan_percents(herd, plan)
  (rations, kept) = group_rations(herd, plan, percents)
  groups = herd.limits.size
  proof allowances_last(herd, plan)
  prove every other: List<List<Weight>> {
    if days is some(most) { not feeds_within_limits(herd, other, most + 1) }
  } by {
    no_sharing_within_limits_outlasts_the_plan(herd, plan, other)
  }

  outlook = Outlook {
    herd,
    days,
    own_days: List.filled_by(groups, group => days_of(herd, plan, group)),
    is_short: List.filled_by(groups, group => short_parts[herd.remainder_of(group)]),
    is_scarce: plan.shares.barn.feeds_for(short_parts),
    plan,
    percents,
    short_parts,
    rations,
    kept,
  }

  proof the_rations_last(outlook, days else 0)
  outlook
}

// The rations feed everyone within the limits for the days in the answer, and for any fewer.
pub proof fn the_rations_last(outlook: Outlook, days: Int) {
  spec herd = outlook.herd

  require 0 <= days <= (outlook.days else days)

  claim feeds_within_limits(herd, outlook.rations.amounts, days)

  amounts = outlook.rations.amounts
  prove every group, need in herd.barn.needs {
    usable(herd, amounts, group, days) >= days * need
  } by {
    (given, limited) = (given_to(herd.barn, amounts, group), limited_in(herd, amounts, group))
    own = outlook.own_days[group] else days
    prove 0 <= limited <= given
    if need > 0 and days > 0 {
      fewer_days_fit(given, limited, need, herd.limits[group], own, days)
    }
  }
}

pub proof fn fewer_days_fit(given: Int, limited: Int, need: Int, limit: Int, own: Int, days: Int) {
  require 0 <= days <= own and need >= 0 and limit >= 0
  require given >= own * need and limited <= min(given, own * limit)
  claim given - max(limited - days * limit, 0) >= days * need
}

// No feed that a group may eat goes to a better fed one, unless it's limited feed that the group
// has its limit of.
pub proof fn the_worst_fed_come_first(outlook: Outlook, group: Size, eater: Size, feed: Size) {
  spec herd = outlook.herd
  spec amounts = outlook.rations.amounts

  require group < herd.limits.size and eater < herd.limits.size and feed < herd.barn.stocks.size
  require herd.barn.needs[group] > 0 and herd.barn.suits[group][feed] and amounts[eater][feed] > 0

  claim lasting(outlook, eater) <= lasting(outlook, group)
    or (herd.limited[group][feed] and is_at_limit(herd, outlook.plan, amounts, group))

  suits = outlook.plan.shares.barn.suits
  prove suits[herd.allowance_of(group)][feed]

  // Some part that ends with the group may eat the feed, so nobody who lasts longer has any.
  if suits[herd.remainder_of(group)][feed]
      or not outlasts_its_group(herd, outlook.plan, outlook.percents, group) {
    prove lasting(outlook, eater) <= lasting(outlook, group)
  }
}

// The percent of a day's need that a group gets, or none unless it needs feed and has no whole day.
pub fn Outlook.part_ration(self, group: Size) -> Int? {
  require group < @own_days.size
  claim (result is not none) == (@own_days[group] == 0) and 0 <= (result else 0) < 100

  percent_of(@herd, @percents, group)
}

// How long a group's rations last, in hundredths of a day.
spec fn lasting(outlook: Outlook, group: Size) -> Int {
  100 * (outlook.own_days[group] else 0) + (outlook.part_ration(group) else 0)
}

pub fn Outlook.lasts(self, group: Size) -> Int {
  require group < @own_days.size
  claim result == lasting(self, group)

  @part_ration(group) else (100 * (@own_days[group] else 0))
}

// What's neither in anyone's rations of a feed, nor kept.
pub fn Outlook.left_over(self, feed: Size) -> Weight {
  require feed < @kept.size

  @rations.left(feed) - @kept[feed]
}

// What the parts that run short first need in a day, between them.
pub fn Outlook.short_need(self) -> Weight {
  claim result == need_of(@plan.shares.barn, @short_parts, 1)

  sum_chosen(@plan.shares.barn.needs, @short_parts)
}

// All the stock that those parts may eat.
pub fn Outlook.scarce_stock(self) -> Weight {
  claim result == stock_for(@plan.shares.barn, @short_parts)

  sum_chosen(@herd.barn.stocks, @is_scarce)
}

// How far that stock is from feeding them for so many days.
pub fn Outlook.lack(self, days: Int) -> Int {
  claim result == lack_of(@plan.shares.barn, @short_parts, days)

  spec parts = @plan.shares.barn
  proof sum_scaled(
    range_list(0, parts.needs.size),
    days,
    part => if @short_parts.get(part) == true { needed(parts, part, 1) } else { 0 },
    part => if @short_parts.get(part) == true { needed(parts, part, days) } else { 0 },
  )
  days * @short_need() - @scarce_stock()
}

// Says, of each group, whether it runs short first though its allowance doesn't.
pub fn Outlook.at_their_limit(self) -> List<Bool> {
  claim result.size == @is_short.size
  claim every group, is_named in result {
    if is_named { is_at_limit(@herd, @plan, @rations.amounts, group) }
  }

  List.filled_by(@is_short.size, group => {
    @is_short[group] and @herd.is_divided(group) and not @short_parts[@herd.allowance_of(group)]
  })
}

// Says, of each feed, whether a group may eat it but should leave it for those who run short first.
pub fn Outlook.withheld_from(self, group: Size) -> List<Bool> {
  require group < @is_short.size
  spec barn = @rations.barn
  claim result.size == barn.stocks.size
  claim every feed, is_withheld in result {
    is_withheld
      == (barn.needs[group] > 0
        and not @is_short[group]
        and barn.suits[group][feed]
        and barn.stocks[feed] > 0
        and @is_scarce[feed])
  }

  // Taking the advice costs the group nothing: it has none of those feeds in its rations, and still
  // outlasts the answer.
  claim every feed, is_withheld in result {
    if is_withheld {
      @rations.amounts[group][feed] == 0
        and @days is some(days)
        and given_to(barn, @rations.amounts, group) >= (days + 1) * barn.needs[group]
    }
  }

  lasts_longer = not @is_short[group] and @own_days[group] is not none
  (suits, stocks) = (@rations.barn.suits[group], @rations.barn.stocks)
  List.filled_by(
    stocks.size,
    feed => lasts_longer and @is_scarce[feed] and suits[feed] and stocks[feed] > 0,
  )
}
