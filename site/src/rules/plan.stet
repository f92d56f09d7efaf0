// Shares out the stock so that the first part to run short lasts as long as it can, then the
// next, and so on. A part is a group's remainder or its allowance, as herd.stet divides them.
import ./allotment { Allotment, is_held_by, is_rival }
import ./barn { Barn, Weight, given_to, needed }
import ./filling { fill, is_topped_up }
import ./search { has_no_bystander, is_dead_end, takes_in_rivals }

pub type Days = Int where it >= 0

// `days` has, by part, the whole days that it's fed for, or none if it needs no feed. Its share may
// also have some of the day after, since every feed that anyone may eat is given out in full.
pub type Plan { pub readonly shares: Allotment, pub readonly days: List<Days?> }
  claim is_fair(@shares, @days) and ends_none_early(@shares, @days)
  claim every part, lasts in @days { (lasts is none) == (@shares.barn.needs[part] == 0) }

// These three facts, about each part whose days are known, are what the answer rests on.
spec fn is_fair(shares: Allotment, days: [Days?]) -> Bool {
  days.size == shares.barn.needs.size
    and (every part in 0..days.size { lasts_as_said(shares, days, part) })
    and (every part in 0..days.size { loses_nothing(shares, days, part) })
    and (every part in 0..days.size { falls_short(shares, days, part) })
}

// The part has all that it needs for its days, and for at most one more.
spec fn lasts_as_said(shares: Allotment, days: [Days?], part: Int) -> Bool {
  barn = shares.barn
  if days[part] is some(last) {
    needed(barn, part, last) <= given_to(barn, shares.amounts, part) <= needed(barn, part, last + 1)
  }
}

// No feed that the part may eat is left over, or goes to a part that lasts longer.
spec fn loses_nothing(shares: Allotment, days: [Days?], part: Int) -> Bool {
  every feed in 0..shares.barn.stocks.size {
    if days[part] is some(last) and shares.barn.suits[part][feed] {
      is_held_by(shares, feed, holder => ends_by(days[holder], last))
    }
  }
}

// Of the parts that last as long as this one, at least one hasn't enough for the day after.
spec fn falls_short(shares: Allotment, days: [Days?], part: Int) -> Bool {
  if days[part] is some(last) {
    any other in 0..days.size {
      days[other] == last
        and given_to(shares.barn, shares.amounts, other) < needed(shares.barn, other, last + 1)
    }
  }
}

// Of the parts that end on one day, each either hasn't enough for the day after, or is reached
// from one that hasn't by a chain of rivals.
pub spec fn ends_none_early(shares: Allotment, days: [Days?]) -> Bool {
  opaque
  every part, lasts in days {
    every chosen: List<Bool> {
      if lasts is some(last) and takes_in_rivals_on(shares, days, last, chosen) { chosen[part] }
    }
  }
}

// Of the parts that end on day `last`, `chosen` has those that fall short, and all of their
// rivals.
pub spec fn takes_in_rivals_on(
  shares: Allotment,
  days: [Days?],
  last: Int,
  chosen: [Bool],
) -> Bool {
  barn = shares.barn
  chosen.size == days.size
    and (every part in 0..days.size {
      if days[part] == last
          and given_to(barn, shares.amounts, part) < needed(barn, part, last + 1) {
        chosen[part]
      }
    })
    and every part in 0..days.size {
      every holder in 0..days.size {
        if days[part] == last
            and days[holder] == last
            and chosen[part]
            and is_rival(shares, part, holder) {
          chosen[holder]
        }
      }
    }
}

spec fn ends_by(days: Days?, last: Int) -> Bool { days is some(own) and own <= last }

// Feeds all the parts together for longer and longer, in strides that double while they succeed
// and halve when they don't. When even one more day is too much, the parts that are stuck have
// their days, and the rest go on without them. So every part has to get stuck in the end, even one
// whose band has a top.
pub fn Plan.new(barn: Barn) -> Plan {
  claim result.shares.barn == barn

  var shares = Allotment.empty(barn)
  var days = List<Days?>.filled(barn.needs.size, none)
  var day: Days = 0, stride = 1
  while any part in 0..days.size { is_going(barn, days, part) } {
    // The day only goes up, and while it stands still the stride is halved.
    decreases (Int.max_value() - day, stride)
    invariant shares.barn == barn and stride >= 1
    invariant is_fair(shares, days) and has_reached(shares, days, day)

    // Parts that have ended are left alone, so what was true of them when they did stays true.
    invariant ends_none_early(shares, days)

    wants = wants_through(barn, days, day + stride)
    var trial = shares
    stuck = fill(edit trial, wants)
    proof filling_stays_fair(shares, trial, days, wants)
    if not stuck.has(true) {
      (shares, day, stride) = (trial, day + stride, stride * 2)
    } else if stride > 1 {
      stride /= 2
    } else {
      days = settle(trial, days, wants, stuck, day)
      (shares, day) = (trial, day + 1)
    }
  }

  Plan { shares, days }
}

fn is_going(barn: Barn, days: [Days?], part: Int) -> Bool {
  days[part] is none and barn.needs[part] > 0
}

// The parts that are still going have just what they need for `day` days, and the others ended
// before.
spec fn has_reached(shares: Allotment, days: [Days?], day: Int) -> Bool {
  every part in 0..days.size {
    match days[part] {
      some(last) => last < day and shares.barn.needs[part] > 0
      none => given_to(shares.barn, shares.amounts, part) == needed(shares.barn, part, day)
    }
  }
}

fn wants_through(barn: Barn, days: [Days?], day: Days) -> List<Weight?> {
  proved require days.size == barn.needs.size
  claim result.size == days.size
  claim every part, want in result {
    if is_going(barn, days, part) { want == needed(barn, part, day) } else { want is none }
  }

  List.filled_by(days.size, part => if is_going(barn, days, part) {
    some(barn.need_for(part, day))
  } else {
    none
  })
}

// Topping up the parts that are still going takes nothing from those that have ended.
proof fn filling_stays_fair(before: Allotment, after: Allotment, days: [Days?], wants: [Weight?]) {
  require after.barn == before.barn and wants.size == days.size
  require is_fair(before, days) and is_topped_up(before, after, wants)
  require every part, lasts in days {
    if lasts is not none { wants[part] is none }
  }

  require ends_none_early(before, days)
  claim is_fair(after, days) and ends_none_early(after, days)

  prove every lasts in days {
    every chosen: List<Bool> {
      if lasts is some(last) and takes_in_rivals_on(after, days, last, chosen) {
        takes_in_rivals_on(before, days, last, chosen)
      }
    }
  }
}

// Records that the stuck parts last for `day` days.
fn settle(
  shares: Allotment,
  days: [Days?],
  wants: [Weight?],
  stuck: [Bool],
  day: Days,
) -> List<Days?> {
  spec barn = shares.barn
  proved require is_fair(shares, days)
    and wants.size == days.size
    and is_dead_end(shares, wants, stuck)
  proved require every part, want in wants {
    if is_going(barn, days, part) { want == needed(barn, part, day + 1) } else { want is none }
  }

  proved require every part, lasts in days {
    match lasts {
      some(last) => last < day and barn.needs[part] > 0
      none => needed(barn, part, day)
        <= given_to(barn, shares.amounts, part)
        <= needed(barn, part, day + 1)
    }
  }

  proved require ends_none_early(shares, days) and has_no_bystander(shares, wants, stuck)
  claim is_fair(shares, result) and has_reached(shares, result, day + 1)
  claim ends_none_early(shares, result)

  settled = List.filled_by(days.size, part => if stuck[part] { some(day) } else { days[part] })
  prove every chosen: List<Bool> {
    if takes_in_rivals_on(shares, settled, day, chosen) {
      takes_in_rivals(shares, wants, stuck, chosen)
    }
  }

  prove every lasts in days {
    every chosen: List<Bool> {
      if lasts is some(last) and takes_in_rivals_on(shares, settled, last, chosen) {
        takes_in_rivals_on(shares, days, last, chosen)
      }
    }
  }

  settled
}
