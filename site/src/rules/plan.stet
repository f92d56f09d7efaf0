// Shares out the stock so that the first group to run short lasts as long as it can, then the
// next, and so on.
import ./allotment { Allotment, is_held_by, is_rival }
import ./barn { Barn, Weight, given_to, needed }
import ./filling { fill, is_topped_up }
import ./search { has_no_bystander, is_dead_end, takes_in_rivals }

pub type Days = Int where it >= 0

// `days` has the whole days that each group is fed for, or none if it needs no feed. Its share may
// also have some of the day after, since every feed that anyone may eat is given out in full.
pub type Plan { pub readonly shares: Allotment, pub readonly days: List<Days?> }
  claim is_fair(@shares, @days) and ends_none_early(@shares, @days)
  claim every group, lasts in @days { (lasts is none) == (@shares.barn.needs[group] == 0) }

// These three facts, about each group whose days are known, are what the answer rests on.
spec fn is_fair(shares: Allotment, days: [Days?]) -> Bool {
  days.size == shares.barn.needs.size
    and (every group in 0..days.size { lasts_as_said(shares, days, group) })
    and (every group in 0..days.size { loses_nothing(shares, days, group) })
    and (every group in 0..days.size { falls_short(shares, days, group) })
}

// The group has all that it needs for its days, and for at most one more.
spec fn lasts_as_said(shares: Allotment, days: [Days?], group: Int) -> Bool {
  barn = shares.barn
  if days[group] is some(last) {
    needed(barn, group, last)
      <= given_to(barn, shares.amounts, group)
      <= needed(barn, group, last + 1)
  }
}

// No feed that the group may eat is left over, or goes to a group that lasts longer.
spec fn loses_nothing(shares: Allotment, days: [Days?], group: Int) -> Bool {
  every feed in 0..shares.barn.stocks.size {
    if days[group] is some(last) and shares.barn.suits[group][feed] {
      is_held_by(shares, feed, holder => ends_by(days[holder], last))
    }
  }
}

// Of the groups that last as long as this one, at least one hasn't enough for the day after.
spec fn falls_short(shares: Allotment, days: [Days?], group: Int) -> Bool {
  if days[group] is some(last) {
    any other in 0..days.size {
      days[other] == last
        and given_to(shares.barn, shares.amounts, other) < needed(shares.barn, other, last + 1)
    }
  }
}

// Of the groups that end on one day, each either hasn't enough for the day after, or is reached
// from one that hasn't by a chain of rivals.
pub spec fn ends_none_early(shares: Allotment, days: [Days?]) -> Bool {
  opaque
  every group, lasts in days {
    every chosen: List<Bool> {
      if lasts is some(last) and takes_in_rivals_on(shares, days, last, chosen) { chosen[group] }
    }
  }
}

// Of the groups that end on day `last`, `chosen` has those that fall short, and all of their
// rivals.
pub spec fn takes_in_rivals_on(
  shares: Allotment,
  days: [Days?],
  last: Int,
  chosen: [Bool],
) -> Bool {
  barn = shares.barn
  chosen.size == days.size
    and (every group in 0..days.size {
      if days[group] == last
          and given_to(barn, shares.amounts, group) < needed(barn, group, last + 1) {
        chosen[group]
      }
    })
    and every group in 0..days.size {
      every holder in 0..days.size {
        if days[group] == last
            and days[holder] == last
            and chosen[group]
            and is_rival(shares, group, holder) {
          chosen[holder]
        }
      }
    }
}

spec fn ends_by(days: Days?, last: Int) -> Bool { days is some(own) and own <= last }

// Feeds all the groups together for longer and longer, in strides that double while they succeed
// and halve when they don't. When even one more day is too much, the groups that are stuck have
// their days, and the rest go on without them. So every group has to get stuck in the end, even one
// whose band has a top.
pub fn Plan.new(barn: Barn) -> Plan {
  claim result.shares.barn == barn

  var shares = Allotment.empty(barn)
  var days = List<Days?>.filled(barn.needs.size, none)
  var day: Days = 0, stride = 1
  while any group in 0..days.size { is_going(barn, days, group) } {
    // The day only goes up, and while it stands still the stride is halved.
    decreases (Int.max_value() - day, stride)
    invariant shares.barn == barn and stride >= 1
    invariant is_fair(shares, days) and has_reached(shares, days, day)

    // Groups that have ended are left alone, so what was true of them when they did stays true.
    invariant ends_none_early(shares, days)

    wants = wants_through(barn, days, day + stride)
    var trial = shares
    stuck = fill(edit trial, wants)
    proof filling_stays_fair(shares, trial, days, wants)
    if not stuck.has(true) {
      (shares, day, stride) = (trial, day + stride, stride * 2)
    } else if stride > 1 {
      stride /= 2
    } else {
      days = settle(trial, days, wants, stuck, day)
      (shares, day) = (trial, day + 1)
    }
  }

  Plan { shares, days }
}

fn is_going(barn: Barn, days: [Days?], group: Int) -> Bool {
  days[group] is none and barn.needs[group] > 0
}

// The groups that are still going have just what they need for `day` days, and the others ended
// before.
spec fn has_reached(shares: Allotment, days: [Days?], day: Int) -> Bool {
  every group in 0..days.size {
    match days[group] {
      some(last) => last < day and shares.barn.needs[group] > 0
      none => given_to(shares.barn, shares.amounts, group) == needed(shares.barn, group, day)
    }
  }
}

fn wants_through(barn: Barn, days: [Days?], day: Days) -> List<Weight?> {
  proved require days.size == barn.needs.size
  claim result.size == days.size
  claim every group, want in result {
    if is_going(barn, days, group) { want == needed(barn, group, day) } else { want is none }
  }

  List.filled_by(days.size, group => if is_going(barn, days, group) {
    some(barn.need_for(group, day))
  } else {
    none
  })
}

// Topping up the groups that are still going takes nothing from those that have ended.
proof fn filling_stays_fair(before: Allotment, after: Allotment, days: [Days?], wants: [Weight?]) {
  require after.barn == before.barn and wants.size == days.size
  require is_fair(before, days) and is_topped_up(before, after, wants)
  require every group, lasts in days {
    if lasts is not none { wants[group] is none }
  }

  require ends_none_early(before, days)
  claim is_fair(after, days) and ends_none_early(after, days)

  prove every lasts in days {
    every chosen: List<Bool> {
      if lasts is some(last) and takes_in_rivals_on(after, days, last, chosen) {
        takes_in_rivals_on(before, days, last, chosen)
      }
    }
  }
}

// Records that the stuck groups last for `day` days.
fn settle(
  shares: Allotment,
  days: [Days?],
  wants: [Weight?],
  stuck: [Bool],
  day: Days,
) -> List<Days?> {
  spec barn = shares.barn
  proved require is_fair(shares, days)
    and wants.size == days.size
    and is_dead_end(shares, wants, stuck)
  proved require every group, want in wants {
    if is_going(barn, days, group) { want == needed(barn, group, day + 1) } else { want is none }
  }

  proved require every group, lasts in days {
    match lasts {
      some(last) => last < day and barn.needs[group] > 0
      none => needed(barn, group, day)
        <= given_to(barn, shares.amounts, group)
        <= needed(barn, group, day + 1)
    }
  }

  proved require ends_none_early(shares, days) and has_no_bystander(shares, wants, stuck)
  claim is_fair(shares, result) and has_reached(shares, result, day + 1)
  claim ends_none_early(shares, result)

  settled = List.filled_by(days.size, group => if stuck[group] { some(day) } else { days[group] })
  prove every chosen: List<Bool> {
    if takes_in_rivals_on(shares, settled, day, chosen) {
      takes_in_rivals(shares, wants, stuck, chosen)
    }
  }

  prove every lasts in days {
    every chosen: List<Bool> {
      if lasts is some(last) and takes_in_rivals_on(shares, settled, last, chosen) {
        takes_in_rivals_on(shares, days, last, chosen)
      }
    }
  }

  settled
}
