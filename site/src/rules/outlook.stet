// All that the page shows of how a barn's stock is shared, with the brief's rules claimed of it.
import ./allotment { Allotment }
import ./answer { days_left, ending_by }
import ./barn { Weight, given_to }
import ./group_rations { group_rations, percent_of }
import ./herd { Herd, feeds_within_limits, limited_in }
import ./lack { lack_of, lack_the_most, need_of, stock_for, those_that_end_lack_the_most }
import ./part_rations { is_in_percents, one_percent, plan_percents }
import ./plan { Days, Plan }

pub type Outlook {
  pub readonly herd: Herd,
  pub readonly days: Days?,
  // These three are by part. The second plan's days are hundredths of a day, and only the parts
  // with no whole day have any.
  pub readonly plan: Plan,
  pub readonly percents: Plan,
  pub readonly short_parts: List<Bool>,
  // These three are by group.
  pub readonly own_days: List<Days?>,
  pub readonly rations: Allotment,
  pub readonly is_short: List<Bool>,
  // Of each feed, what's kept for allowances that outlast their groups, and whether the parts that
  // run short first may eat it.
  pub readonly kept: List<Weight>,
  pub readonly is_scarce: List<Bool>,
}
  claim @rations.barn == @herd.barn and is_in_percents(@percents.shares.barn, @plan, @herd)
  claim @own_days.size == @is_short.size == @herd.limits.size
  claim @short_parts.size == @plan.days.size
  claim every part, days in @plan.days {
    @short_parts[part] == (days is not none and days == @days)
  }
  claim every days in @plan.days {
    if days is some(own) { @days is some(fewest) and fewest <= own }
  }
  // A group lasts as long as the shorter of its parts, which is never its allowance alone.
  claim every group, days in @own_days {
    days == @plan.days[group]
      and @is_short[group] == @short_parts[group]
      and (days is none) == (@herd.barn.needs[group] == 0)
      and if @plan.days[@own_days.size + group] is some(other) {
        days is some(own) and own <= other
      }
  }
  claim every percent in @percents.days { (percent else 0) < 100 }
  claim every group, need in @herd.barn.needs {
    given_to(@herd.barn, @rations.amounts, group)
      == (@own_days[group] else 0) * need
        + (percent_of(@herd, @percents, group) else 0) * one_percent(need)
  }
  // No group has more limited feed than its limit for its days. A part ration is for one day.
  claim every group, limit in @herd.limits {
    limited_in(@herd, @rations.amounts, group) <= max(@own_days[group] else 0, 1) * limit
  }
  claim @kept.size == @is_scarce.size == @herd.barn.stocks.size
  claim every feed, is_scarce in @is_scarce {
    is_scarce == any part in 0..@short_parts.size {
      @short_parts[part] and @plan.shares.barn.suits[part][feed]
    }
  }

pub fn outlook_of(herd: Herd) -> Outlook {
  spec parts = result.plan.shares.barn
  claim terminates
  claim result.herd == herd
  claim result.days == days_left(result.plan)
  claim (result.days is none) == every need in herd.barn.needs { need == 0 }
  claim if result.days is some(days) { feeds_within_limits(herd, result.rations.amounts, days) }
  claim if result.days is some(days) {
    every other: List<List<Weight>> { not feeds_within_limits(herd, other, days + 1) }
  }

  // The parts that run short can't all be fed for another day, whatever the others give up.
  claim if result.days is some(days) {
    lack_of(parts, result.short_parts, days + 1) > 0
      and lack_the_most(parts, result.short_parts, days + 1)
  }

  plan = Plan(herd.parts())
  days = days_left(plan)
  short_parts = ending_by(plan, days else 0)
  proof those_that_end_lack_the_most(plan, days else 0)
  percents = plan_percents(herd, plan)
  (rations, kept) = group_rations(herd, plan, percents)
  groups = herd.limits.size
  Outlook {
    herd,
    days,
    own_days: plan.days[..groups],
    is_short: short_parts[..groups],
    is_scarce: plan.shares.barn.feeds_for(short_parts),
    plan,
    percents,
    short_parts,
    rations,
    kept,
  }
}

// The percent of a day's need that a group gets, or none unless it needs feed and has no whole day.
pub fn Outlook.part_ration(self, group: Size) -> Int? {
  require group < @own_days.size
  claim result == percent_of(@herd, @percents, group)
  claim (result is not none) == (@own_days[group] == 0) and 0 <= (result else 0) < 100

  percent_of(@herd, @percents, group)
}

// How long a group's rations last, in hundredths of a day.
pub fn Outlook.lasts(self, group: Size) -> Int {
  require group < @own_days.size
  claim result == 100 * (@own_days[group] else 0) + (@part_ration(group) else 0)

  @part_ration(group) else (100 * (@own_days[group] else 0))
}

// What's neither in anyone's rations of a feed, nor kept.
pub fn Outlook.left_over(self, feed: Size) -> Weight {
  require feed < @kept.size

  @rations.left(feed) - @kept[feed]
}

// What the parts that run short first need in a day, between them.
pub fn Outlook.short_need(self) -> Weight {
  claim result == need_of(@plan.shares.barn, @short_parts, 1)

  sum_chosen(@plan.shares.barn.needs, @short_parts)
}

// All the stock that those parts may eat.
pub fn Outlook.scarce_stock(self) -> Weight {
  claim result == stock_for(@plan.shares.barn, @short_parts)

  sum_chosen(@herd.barn.stocks, @is_scarce)
}

// How far that stock is from feeding them for so many days.
pub fn Outlook.lack(self, days: Int) -> Int {
  claim result == lack_of(@plan.shares.barn, @short_parts, days)

  days * @short_need() - @scarce_stock()
}

// Says, of each group, whether it runs short first though its allowance doesn't.
pub fn Outlook.at_their_limit(self) -> List<Bool> {
  List.filled_by(@is_short.size, group => {
    @is_short[group] and @herd.is_divided(group) and not @short_parts[@herd.allowance_of(group)]
  })
}

// Says, of each feed, whether a group may eat it but should leave it for those who run short first.
pub fn Outlook.withheld_from(self, group: Size) -> List<Bool> {
  require group < @is_short.size
  spec barn = @rations.barn
  claim result.size == barn.stocks.size
  claim every feed, is_withheld in result {
    is_withheld
      == (barn.needs[group] > 0
        and not @is_short[group]
        and barn.suits[group][feed]
        and barn.stocks[feed] > 0
        and @is_scarce[feed])
  }

  // Taking the advice costs the group nothing: it has none of those feeds in its rations, and still
  // outlasts the answer.
  claim every feed, is_withheld in result {
    if is_withheld {
      @rations.amounts[group][feed] == 0
        and @days is some(days)
        and given_to(barn, @rations.amounts, group) >= (days + 1) * barn.needs[group]
    }
  }

  lasts_longer = not @is_short[group] and @own_days[group] is not none
  (suits, stocks) = (@rations.barn.suits[group], @rations.barn.stocks)
  List.filled_by(
    stocks.size,
    feed => lasts_longer and @is_scarce[feed] and suits[feed] and stocks[feed] > 0,
  )
}

fn sum_chosen(weights: [Weight], chosen: [Bool]) -> Weight {
  require chosen.size == weights.size
  claim result == range_list(0, weights.size)
    .sum(at => if chosen.get(at) == true { weights.get(at) else 0 } else { 0 })

  var sum: Weight = 0
  for at, weight in weights {
    if chosen[at] { sum += weight }
  }

  sum
}

pub fn chosen_of<T: Copy + Equal + Owned>(items: [T], chosen: [Bool]) -> List<T> {
  require chosen.size == items.size
  claim every at, item in items {
    if chosen[at] { result.has(item) }
  }

  claim every item in result {
    any at in 0..items.size { chosen[at] and items[at] == item }
  }

  var kept = List<T>()
  for at, item in items {
    if chosen[at] { kept.push(item) }
  }

  kept
}
