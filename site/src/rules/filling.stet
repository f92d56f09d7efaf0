// Tops groups up to what they want, which is a maximum flow from feeds to groups. If a hungry
// group's feeds are all taken, someone who has one of them is moved to a feed that's to spare.
import ./allotment { Allotment, is_held_by }
import ./barn { Weight, given_to }
import ./search { has_no_bystander, is_dead_end, next_step }

// Gives the groups as much of `wants` as the stock allows, and leaves alone any whose want is none.
// Returns which groups are stuck competing for too little.
pub fn fill(edit allotment: Allotment, wants: [Weight?]) -> List<Bool> {
  proved require wants.size == allotment.barn.needs.size
  spec barn = old allotment.barn
  claim allotment.barn == barn
  claim is_dead_end(allotment, wants, result) and has_no_bystander(allotment, wants, result)
  claim is_topped_up(old allotment, allotment, wants)

  loop {
    invariant allotment.barn == barn and is_topped_up(old allotment, allotment, wants)

    match next_step(allotment, wants) {
      :serve => serve_everyone(edit allotment, wants)
      :switch(group, from, to) => {
        moved = min(allotment.amounts[group][from], allotment.left(to))
        allotment.adjust(group, to, moved)
        allotment.adjust(group, from, -moved)
      }
      :stop(stuck) => return stuck
    }
  }
}

// Gives each hungry group whatever it may eat that's to spare.
fn serve_everyone(edit allotment: Allotment, wants: [Weight?]) {
  proved require wants.size == allotment.barn.needs.size
  claim allotment.barn == old allotment.barn and is_topped_up(old allotment, allotment, wants)

  for group, want in wants {
    invariant allotment.barn == old allotment.barn and is_topped_up(old allotment, allotment, wants)

    for feed in 0..allotment.barn.stocks.size {
      hunger = (want else 0) - allotment.total(group)
      if hunger <= 0 { break }
      if allotment.barn.suits[group][feed] and allotment.left(feed) > 0 {
        allotment.adjust(group, feed, min(hunger, allotment.left(feed)))
      }
    }
  }
}

// Nobody has less than before, or has been given more than they want. A feed that was all held by
// groups to be left alone still is.
pub spec fn is_topped_up(before: Allotment, after: Allotment, wants: [Weight?]) -> Bool {
  barn = before.barn
  (every group in 0..barn.needs.size {
    had = given_to(barn, before.amounts, group)
    had <= given_to(barn, after.amounts, group) <= max(had, wants[group] else 0)
  })
    and (every group in 0..barn.needs.size {
      every feed in 0..barn.stocks.size {
        if wants[group] is none { after.amounts[group][feed] == before.amounts[group][feed] }
      }
    })
    and every feed in 0..barn.stocks.size {
      if is_held_by(before, feed, holder => wants[holder] is none) {
        is_held_by(after, feed, holder => wants[holder] is none)
      }
    }
}
