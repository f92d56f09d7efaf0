// Finds the next thing to do for the hungry parts, or shows that nothing more can be done.
import ./allotment { Allotment, is_held_by, is_rival }
import ./barn { Weight, given_to, taken_from }
import ./progress { has_spare_within, is_next_link, is_within }

pub type Step = serve | switch(part: Size, from: Size, to: Size) | stop(stuck: List<Bool>)

pub spec fn is_hungry(allotment: Allotment, wants: [Weight?], part: Int) -> Bool {
  wants[part] is some(want) and given_to(allotment.barn, allotment.amounts, part) < want
}

// `stuck` has every part that's still hungry, and is empty if none is. Whatever they may eat is
// held by themselves, or by parts that are to be left alone.
pub spec fn is_dead_end(allotment: Allotment, wants: [Weight?], stuck: [Bool]) -> Bool {
  barn = allotment.barn
  stuck.size == barn.needs.size
    and (every part in 0..stuck.size {
      if is_hungry(allotment, wants, part) { stuck[part] }
    })
    and (every part in 0..stuck.size {
      if stuck[part] { wants[part] is not none }
    })
    and (if stuck.has(true) {
      any part in 0..stuck.size { is_hungry(allotment, wants, part) }
    })
    and every part in 0..stuck.size {
      every feed in 0..barn.stocks.size {
        if stuck[part] and barn.suits[part][feed] {
          is_held_by(allotment, feed, holder => stuck[holder] or wants[holder] is none)
        }
      }
    }
}

// `chosen` has every hungry part, and any of `stuck` that holds a feed which one of its own may
// eat.
pub spec fn takes_in_rivals(
  allotment: Allotment,
  wants: [Weight?],
  stuck: [Bool],
  chosen: [Bool],
) -> Bool {
  chosen.size == stuck.size
    and (every part in 0..stuck.size {
      if is_hungry(allotment, wants, part) { chosen[part] }
    })
    and every part in 0..stuck.size {
      every holder in 0..stuck.size {
        if stuck[part] and stuck[holder] and chosen[part] and is_rival(allotment, part, holder) {
          chosen[holder]
        }
      }
    }
}

// No part is called stuck needlessly: each is hungry, or is reached from one that is by a chain of
// rivals.
pub spec fn has_no_bystander(allotment: Allotment, wants: [Weight?], stuck: [Bool]) -> Bool {
  every chosen: List<Bool> {
    if takes_in_rivals(allotment, wants, stuck, chosen) {
      every part in 0..stuck.size {
        if stuck[part] { chosen[part] }
      }
    }
  }
}

// Searches outward from the hungry parts, through those that hold what they could eat, for the
// nearest part that has a feed to spare. Taking the nearest is what keeps `fill` from going round
// in circles.
pub fn next_step(allotment: Allotment, wants: [Weight?]) -> Step {
  proved require wants.size == allotment.barn.needs.size
  claim terminates
  claim match result {
    :serve => has_spare_within(allotment, wants, 0)
    :switch(part, from, to) => can_take(allotment, part, to)
      and wants[part] is not none
      and from < allotment.barn.stocks.size
      and allotment.amounts[part][from] > 0
      and from != to
      and any links in 0..wants.size { is_next_link(allotment, wants, links, part, from) }
    :stop(stuck) =>
      is_dead_end(allotment, wants, stuck) and has_no_bystander(allotment, wants, stuck)
  }

  spare = spare_feeds(allotment)
  var reached = hungry_parts(allotment, wants)
  for part, is_reached in reached {
    if is_reached and spare[part] is not none { return :serve }
  }

  spec hungry = reached
  spec var links = 0
  loop {
    decreases wants.size - reached.count(it => it)
    invariant 0 <= links <= reached.count(it => it)
    invariant every part, is_reached in reached {
      is_reached == is_within(allotment, wants, links, part)
    }

    invariant reached.size == wants.size and has_no_bystander(allotment, wants, reached)

    invariant every part in 0..wants.size {
      if reached[part] {
        wants[part] is not none and spare[part] is none and hungry.has(true)
      }
    }

    to_give_up = in_the_way(allotment, wants, reached)
    if to_give_up.all(feed => feed is none) { return :stop(reached) }
    for part, found in to_give_up {
      if found is some(from) and spare[part] is some(to) { return :switch(part, from, to) }
    }

    wider = List.filled_by(wants.size, part => reached[part] or to_give_up[part] is not none)
    proof rivals_are_no_bystanders(allotment, wants, reached, wider)
    reached = wider
    spec links += 1
  }
}

proof fn rivals_are_no_bystanders(
  allotment: Allotment,
  wants: [Weight?],
  reached: [Bool],
  wider: [Bool],
) {
  require wider.size == reached.size == wants.size == allotment.barn.needs.size
  require has_no_bystander(allotment, wants, reached)
  require every holder in 0..wider.size {
    if reached[holder] {
      wider[holder]
    } else if wider[holder] {
      any part in 0..reached.size { reached[part] and is_rival(allotment, part, holder) }
    } else {
      true
    }
  }

  claim has_no_bystander(allotment, wants, wider)

  // So such a set has all that were reached before, and with them the rivals that are added now.
  prove every chosen: List<Bool> {
    if takes_in_rivals(allotment, wants, wider, chosen) {
      takes_in_rivals(allotment, wants, reached, chosen)
    }
  }
}

// Finds, for each other part that may be moved, a feed that it holds and that a reached part
// could eat.
fn in_the_way(allotment: Allotment, wants: [Weight?], reached: [Bool]) -> List<Size?> {
  proved require wants.size == allotment.barn.needs.size and reached.size == wants.size
  spec barn = allotment.barn
  claim result.size == wants.size
  claim every part, found in result {
    if found is some(feed) {
      feed < barn.stocks.size
        and allotment.amounts[part][feed] > 0
        and wants[part] is not none
        and not reached[part]
        and any other in 0..wants.size { reached[other] and barn.suits[other][feed] }
    }
  }

  claim every part, found in result {
    if found is none and not reached[part] and wants[part] is not none {
      every other in 0..wants.size {
        every feed in 0..barn.stocks.size {
          if reached[other] and barn.suits[other][feed] { allotment.amounts[part][feed] == 0 }
        }
      }
    }
  }

  is_wanted = allotment.barn.feeds_for(reached)
  List.filled_by(wants.size, part => {
    if reached[part] or wants[part] is none { return none }
    first_held(allotment.amounts[part], is_wanted)
  })
}

pub spec fn can_take(allotment: Allotment, part: Int, feed: Int) -> Bool {
  barn = allotment.barn
  0 <= part < barn.needs.size
    and 0 <= feed < barn.stocks.size
    and barn.suits[part][feed]
    and taken_from(barn, allotment.amounts, feed) < barn.stocks[feed]
}

fn hungry_parts(allotment: Allotment, wants: [Weight?]) -> List<Bool> {
  List.filled_by(wants.size, part => allotment.total(part) < (wants[part] else 0))
}

// Finds, for each part, the first feed that it may eat and that isn't all given out.
fn spare_feeds(allotment: Allotment) -> List<Size?> {
  claim result.size == allotment.barn.needs.size
  claim every part, found in result {
    match found {
      some(feed) => can_take(allotment, part, feed)
      none => every feed in 0..allotment.barn.stocks.size { not can_take(allotment, part, feed) }
    }
  }

  is_spare = List.filled_by(allotment.barn.stocks.size, feed => allotment.left(feed) > 0)
  allotment.barn.suits.map(suits => first_of_both(suits, is_spare))
}

fn first_of_both(a: [Bool], b: [Bool]) -> Size? {
  for at in 0..a.size {
    if a[at] and b[at] { return at }
  }

  none
}

fn first_held(amounts: [Weight], is_wanted: [Bool]) -> Size? {
  proved require amounts.size == is_wanted.size
  claim match result {
    some(feed) => feed < amounts.size and amounts[feed] > 0 and is_wanted[feed]
    none => every feed in 0..amounts.size { amounts[feed] == 0 or not is_wanted[feed] }
  }

  for feed, amount in amounts {
    if amount > 0 and is_wanted[feed] { return feed }
  }

  none
}
