// Tops parts up to what they want, which is a maximum flow from feeds to parts. If a hungry
// part's feeds are all taken, someone who has one of them is moved to a feed that's to spare.
import ./allotment { Allotment, is_held_by }
import ./barn { Weight, given_to }
import ./progress { a_switch_gets_closer, distance_to_spare, has_spare_within, hunger_left }
import ./search { can_take, has_no_bystander, is_dead_end, is_hungry, next_step }

// Gives the parts as much of `wants` as the stock allows, and leaves alone any whose want is none.
// Says, of each part, whether it's stuck competing for too little.
pub fn fill(edit allotment: Allotment, wants: [Weight?]) -> List<Bool> {
  proved require wants.size == allotment.barn.needs.size
  spec barn = old allotment.barn
  claim terminates
  claim allotment.barn == barn
  claim is_dead_end(allotment, wants, result) and has_no_bystander(allotment, wants, result)
  claim is_topped_up(old allotment, allotment, wants)

  loop {
    decreases (hunger_left(allotment, wants), distance_to_spare(allotment, wants))
    invariant allotment.barn == barn and is_topped_up(old allotment, allotment, wants)

    match next_step(allotment, wants) {
      :serve => serve_everyone(edit allotment, wants)
      :switch(part, from, to) => {
        spec before = allotment
        moved = min(allotment.amounts[part][from], allotment.left(to))
        allotment.adjust(part, to, moved)
        allotment.adjust(part, from, -moved)
        proof a_switch_gets_closer(before, allotment, wants, part, from)
      }
      :stop(stuck) => return stuck
    }
  }
}

// Gives each hungry part whatever it may eat that's to spare.
fn serve_everyone(edit allotment: Allotment, wants: [Weight?]) {
  proved require wants.size == allotment.barn.needs.size
  claim allotment.barn == old allotment.barn and is_topped_up(old allotment, allotment, wants)
  claim if has_spare_within(old allotment, wants, 0) {
    hunger_left(allotment, wants) < hunger_left(old allotment, wants)
  }

  for part, want in wants {
    invariant allotment.barn == old allotment.barn and is_topped_up(old allotment, allotment, wants)
    invariant has_served(old allotment, allotment)
      or (allotment == old allotment and every done in 0..part {
        not can_serve(allotment, wants, done, allotment.barn.stocks.size)
      })

    for feed in 0..allotment.barn.stocks.size {
      invariant allotment.barn == old allotment.barn
        and is_topped_up(old allotment, allotment, wants)
      invariant has_served(old allotment, allotment)
        or (allotment == old allotment
          and not can_serve(allotment, wants, part, feed)
          and every done in 0..part {
            not can_serve(allotment, wants, done, allotment.barn.stocks.size)
          })

      hunger = (want else 0) - allotment.total(part)
      if hunger <= 0 { break }
      if allotment.barn.suits[part][feed] and allotment.left(feed) > 0 {
        allotment.adjust(part, feed, min(hunger, allotment.left(feed)))
      }
    }
  }

  proof serving_lessens_hunger(old allotment, allotment, wants)
}

// The part is hungry, and one of the first `feeds` feeds suits it and is to spare.
spec fn can_serve(allotment: Allotment, wants: [Weight?], part: Int, feeds: Int) -> Bool {
  is_hungry(allotment, wants, part) and any feed in 0..feeds { can_take(allotment, part, feed) }
}

spec fn has_served(before: Allotment, after: Allotment) -> Bool {
  any part in 0..before.barn.needs.size {
    given_to(before.barn, after.amounts, part) > given_to(before.barn, before.amounts, part)
  }
}

proof fn serving_lessens_hunger(before: Allotment, after: Allotment, wants: [Weight?]) {
  require after.barn == before.barn
    and wants.size == before.barn.needs.size
    and is_topped_up(before, after, wants)
  claim if has_served(before, after) { hunger_left(after, wants) < hunger_left(before, wants) }
}

// Nobody has less than before, or has been given more than they want. A feed that was all held by
// parts to be left alone still is.
pub spec fn is_topped_up(before: Allotment, after: Allotment, wants: [Weight?]) -> Bool {
  barn = before.barn
  (every part in 0..barn.needs.size {
    had = given_to(barn, before.amounts, part)
    had <= given_to(barn, after.amounts, part) <= max(had, wants[part] else 0)
  })
    and (every part in 0..barn.needs.size {
      every feed in 0..barn.stocks.size {
        if wants[part] is none { after.amounts[part][feed] == before.amounts[part][feed] }
      }
    })
    and every feed in 0..barn.stocks.size {
      if is_held_by(before, feed, holder => wants[holder] is none) {
        is_held_by(after, feed, holder => wants[holder] is none)
      }
    }
}
