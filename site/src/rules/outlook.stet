// All that the page shows of how a barn's stock is shared, with the brief's rules claimed of it.
import ./allotment { Allotment }
import ./answer { days_left, ending_by, feeds_everyone }
import ./barn { Barn, Weight, given_to }
import ./lack { lack_of, lack_the_most, need_of, stock_for, those_that_end_lack_the_most }
import ./part_rations { all_rations, is_in_percents, one_percent, plan_percents }
import ./plan { Days, Plan }
import ./rations { puts_the_short_first }

pub type Outlook {
  pub readonly plan: Plan,
  pub readonly days: Days?,
  // This plan's days are hundredths of a day, and only the groups with no whole day have any.
  pub readonly percents: Plan,
  pub readonly rations: Allotment,
  // Which groups run short first, and which feeds they may eat.
  pub readonly is_short: List<Bool>,
  pub readonly is_scarce: List<Bool>,
}
  claim @rations.barn == @plan.shares.barn and @is_short.size == @plan.days.size
  claim every group, days in @plan.days { @is_short[group] == (days is not none and days == @days) }
  claim is_in_percents(@percents.shares.barn, @plan)
  claim every percent in @percents.days { (percent else 0) < 100 }
  claim every group, need in @rations.barn.needs {
    given_to(@rations.barn, @rations.amounts, group)
      == (@plan.days[group] else 0) * need + (@percents.days[group] else 0) * one_percent(need)
  }
  claim puts_the_short_first(@rations, @plan.days)
    and puts_the_short_first(@rations, @percents.days)
  claim every days in @plan.days {
    if days is some(own) { @days is some(fewest) and fewest <= own }
  }
  claim @is_scarce.size == @rations.barn.stocks.size
  claim every feed, is_scarce in @is_scarce {
    is_scarce
      == any group in 0..@is_short.size { @is_short[group] and @rations.barn.suits[group][feed] }
  }

pub fn outlook_of(barn: Barn) -> Outlook {
  claim terminates
  claim result.plan.shares.barn == barn and result.rations.barn == barn
  claim result.days == days_left(result.plan)
  claim (result.days is none) == every need in barn.needs { need == 0 }
  claim if result.days is some(days) { feeds_everyone(barn, result.rations.amounts, days) }
  claim if result.days is some(days) {
    every other: List<List<Weight>> { not feeds_everyone(barn, other, days + 1) }
  }

  // Those who are named can't all be fed for another day, whatever the others give up.
  claim if result.days is some(days) {
    lack_of(barn, result.is_short, days + 1) > 0 and lack_the_most(barn, result.is_short, days + 1)
  }

  plan = Plan(barn)
  days = days_left(plan)
  is_short = ending_by(plan, days else 0)
  proof those_that_end_lack_the_most(plan, days else 0)
  percents = plan_percents(plan)
  rations = all_rations(plan, percents)
  Outlook { plan, days, percents, rations, is_short, is_scarce: barn.feeds_for(is_short) }
}

// The percent of a day's need that a group gets, or none unless it needs feed and has no whole day.
pub fn Outlook.part_ration(self, group: Size) -> Int? {
  require group < @plan.days.size
  claim result == @percents.days[group] and (result is not none) == (@plan.days[group] == 0)

  @percents.days[group]
}

// How long a group's rations last, in hundredths of a day.
pub fn Outlook.lasts(self, group: Size) -> Int {
  require group < @plan.days.size
  claim result == 100 * (@plan.days[group] else 0) + (@percents.days[group] else 0)

  @part_ration(group) else (100 * (@plan.days[group] else 0))
}

// What the groups that run short first need in a day, between them.
pub fn Outlook.short_need(self) -> Weight {
  claim result == need_of(@rations.barn, @is_short, 1)

  sum_chosen(@rations.barn.needs, @is_short)
}

// All the stock that those groups may eat.
pub fn Outlook.scarce_stock(self) -> Weight {
  claim result == stock_for(@rations.barn, @is_short)

  sum_chosen(@rations.barn.stocks, @is_scarce)
}

// How far that stock is from feeding them for so many days.
pub fn Outlook.lack(self, days: Int) -> Int {
  claim result == lack_of(@rations.barn, @is_short, days)

  days * @short_need() - @scarce_stock()
}

// Says, of each feed, whether a group may eat it but should leave it for those who run short first.
pub fn Outlook.withheld_from(self, group: Size) -> List<Bool> {
  require group < @is_short.size
  spec barn = @rations.barn
  claim result.size == barn.stocks.size
  claim every feed, is_withheld in result {
    is_withheld
      == (barn.needs[group] > 0
        and not @is_short[group]
        and barn.suits[group][feed]
        and barn.stocks[feed] > 0
        and any other in 0..@is_short.size { @is_short[other] and barn.suits[other][feed] })
  }

  // Taking the advice costs the group nothing: it has none of those feeds in its rations, and still
  // outlasts the answer.
  claim every feed, is_withheld in result {
    if is_withheld {
      @rations.amounts[group][feed] == 0
        and @days is some(days)
        and given_to(barn, @rations.amounts, group) >= (days + 1) * barn.needs[group]
    }
  }

  lasts_longer = not @is_short[group] and @plan.days[group] is not none
  (suits, stocks) = (@rations.barn.suits[group], @rations.barn.stocks)
  List.filled_by(
    stocks.size,
    feed => lasts_longer and @is_scarce[feed] and suits[feed] and stocks[feed] > 0,
  )
}

fn sum_chosen(weights: [Weight], chosen: [Bool]) -> Weight {
  require chosen.size == weights.size
  claim result == range_list(0, weights.size)
    .sum(at => if chosen.get(at) == true { weights.get(at) else 0 } else { 0 })

  var sum: Weight = 0
  for at, weight in weights {
    if chosen[at] { sum += weight }
  }

  sum
}

pub fn chosen_of<T: Copy + Equal + Owned>(items: [T], chosen: [Bool]) -> List<T> {
  require chosen.size == items.size
  claim every at, item in items {
    if chosen[at] { result.has(item) }
  }

  claim every item in result {
    any at in 0..items.size { chosen[at] and items[at] == item }
  }

  var kept = List<T>()
  for at, item in items {
    if chosen[at] { kept.push(item) }
  }

  kept
}
