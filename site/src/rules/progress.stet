// Why `fill` can't go round in circles. Serving leaves less hunger, and a switch brings the nearest
// spare feed closer to a hungry part. Nothing here is ever run.
import ./allotment { Allotment, is_rival }
import ./barn { Weight, given_to, taken_from }
import ./search { can_take, is_hungry }

// The weight that the parts still want, between them.
pub spec fn hunger_left(allotment: Allotment, wants: [Weight?]) -> Int {
  range_list(0, wants.size).sum(part => hunger_of(allotment, wants, part))
}

spec fn hunger_of(allotment: Allotment, wants: [Weight?], part: Int) -> Int {
  want = if wants.get(part) is some(some(weight)) { weight } else { 0 }
  max(want - given_to(allotment.barn, allotment.amounts, part), 0)
}

// A chain of at most so many rivals leads to the part from a hungry one.
pub spec fn is_within(allotment: Allotment, wants: [Weight?], links: Int, part: Int) -> Bool {
  if not (0 <= part < wants.size == allotment.barn.needs.size) { return false }
  if links <= 0 { return is_hungry(allotment, wants, part) }
  is_within(allotment, wants, links - 1, part)
    or (wants[part] is not none and any other in 0..wants.size {
      is_within(allotment, wants, links - 1, other) and is_rival(allotment, other, part)
    })
}

pub spec fn has_spare_within(allotment: Allotment, wants: [Weight?], links: Int) -> Bool {
  any part in 0..wants.size {
    is_within(allotment, wants, links, part)
      and any feed in 0..allotment.barn.stocks.size { can_take(allotment, part, feed) }
  }
}

// How long a chain it takes to get from a hungry part to a spare feed.
pub spec fn distance_to_spare(allotment: Allotment, wants: [Weight?]) -> Int {
  range_list(0, wants.size).sum(links => Int(not has_spare_within(allotment, wants, links)))
}

// No part within so many links has a spare feed, but one could eat `from` if `part`, which is
// farther, gave it up.
pub spec fn is_next_link(
  allotment: Allotment,
  wants: [Weight?],
  links: Int,
  part: Int,
  from: Int,
) -> Bool {
  not has_spare_within(allotment, wants, links)
    and not is_within(allotment, wants, links, part)
    and any other in 0..wants.size {
      is_within(allotment, wants, links, other) and allotment.barn.suits[other][from]
    }
}

// One part has changed its feeds, so that some of `from` is to spare.
spec fn is_switched(before: Allotment, after: Allotment, part: Int, from: Int) -> Bool {
  barn = before.barn
  after.barn == barn
    and 0 <= from < barn.stocks.size
    and taken_from(barn, after.amounts, from) < barn.stocks[from]
    and (every p in 0..barn.needs.size {
      given_to(barn, after.amounts, p) == given_to(barn, before.amounts, p)
    })
    and every p in 0..barn.needs.size {
      every feed in 0..barn.stocks.size {
        p == part or after.amounts[p][feed] == before.amounts[p][feed]
      }
    }
}

pub proof fn a_switch_gets_closer(
  before: Allotment,
  after: Allotment,
  wants: [Weight?],
  part: Int,
  from: Int,
) {
  require wants.size == before.barn.needs.size and is_switched(before, after, part, from)
  require any links in 0..wants.size { is_next_link(before, wants, links, part, from) }
  claim hunger_left(after, wants) == hunger_left(before, wants)
  claim distance_to_spare(after, wants) < distance_to_spare(before, wants)

  prove every links in 0..wants.size {
    if is_next_link(before, wants, links, part, from) {
      distance_to_spare(after, wants) < distance_to_spare(before, wants)
    }
  } by {
    nearer_parts_stay(before, after, wants, links, part, from)
    prove every other in 0..wants.size {
      other < links or has_spare_within(after, wants, other)
    } by {
      if other >= links { longer_chains_reach_it_too(after, wants, links, other) }
    }
  }
}

proof fn nearer_parts_stay(
  before: Allotment,
  after: Allotment,
  wants: [Weight?],
  links: Int,
  part: Int,
  from: Int,
) {
  require is_switched(before, after, part, from) and not is_within(before, wants, links, part)
  claim every p in 0..wants.size {
    if is_within(before, wants, links, p) { is_within(after, wants, links, p) }
  }

  if links > 0 {
    nearer_parts_stay(before, after, wants, links - 1, part, from)
  }
}

proof fn longer_chains_reach_it_too(
  allotment: Allotment,
  wants: [Weight?],
  fewer: Int,
  links: Int,
) {
  require 0 <= fewer <= links
  claim if has_spare_within(allotment, wants, fewer) { has_spare_within(allotment, wants, links) }

  if fewer < links {
    longer_chains_reach_it_too(allotment, wants, fewer, links - 1)
  }
}
