import random
import ./barn { Barn }
import ./model {
  can_feed, days_of_each, parts_of, percents_within_limits, positions, shorter_parts,
}
import ./outlook { Outlook, outlook_of }

// Some of its groups have a few days, and some have under one. Most have a limit below their need.
fn random_herd(seed: u32) -> Herd {
  var rng = random.new(seed)
  most = [300, 1500, 9000][rng.below(3)]
  barn = Barn {
    needs: List<Weight>.filled_by(4, _ => 100 * rng.below(10)),
    stocks: List<Weight>.filled_by(4, _ => if rng.below(5) == 0 { 0 } else { rng.below(most) }),
    suits: List.filled_by(4, _ => List.filled_by(4, _ => rng.below(5) < 3)),
  }

  Herd {
    barn,
    limited: List.filled_by(4, _ => List.filled_by(4, _ => rng.below(5) < 2)),
    limits: List<Weight>.filled_by(4, _ => 25 * rng.below(20)),
  }
}

fn limited_eaten(outlook: Outlook, group: Size) -> Int {
  positions(4)
    .filter(feed => outlook.herd.limited[group][feed])
    .sum(feed => outlook.rations.amounts[group][feed])
}

test "each group's days and percent are the model's, and are fed within its limit" (seed: u32) {
  herd = random_herd(seed)
  outlook = outlook_of(herd)
  (days, percents) = (shorter_parts(days_of_each(parts_of(herd))), percents_within_limits(herd))
  for group, need in herd.barn.needs {
    expect (outlook.own_days[group] else -1) == (days[group] else -1)
    expect outlook.part_ration(group) == percents[group]
    expect 100 * outlook.rations.total(group) == outlook.lasts(group) * need
    expect limited_eaten(outlook, group) <= max(days[group] else 0, 1) * herd.limits[group]
  }
}

test "no sharing within the limits gives everyone one percent more than the lowest" (seed: u32) {
  herd = random_herd(seed)
  outlook = outlook_of(herd)
  lowest = positions(4).filter_map(group => outlook.part_ration(group)).min() else return
  expect not can_feed(herd, herd.barn.needs.map(need => (lowest + 1) * need / 100), 1)
}

test "what's kept is the allowances' later whole days, and is only their limited feed" (seed: u32) {
  herd = random_herd(seed)
  (outlook, parts) = (outlook_of(herd), parts_of(herd))
  days = days_of_each(parts).map(it => it else 0)
  later = positions(4).map(at => max(days[4 + at] - max(days[at], 1), 0) * parts.needs[4 + at])
  expect outlook.kept.sum() == later.sum()
  for feed, kept in outlook.kept {
    expect kept <= outlook.rations.left(feed)
    expect kept == 0 or positions(4).any(group => {
      later[group] > 0 and herd.barn.suits[group][feed] and herd.limited[group][feed]
    })
  }
}

test "limited feed beyond a group's limit goes to a better fed group" {
  // The horses have no hay, and may have a quarter of their need in grain. The pigs get the rest.
  barn = Barn { needs: [400, 100], stocks: [0, 160], suits: [[true, true], [false, true]] }
  outlook = outlook_of(Herd { barn, limited: [[false, true], [false, false]], limits: [100, 0] })
  expect (outlook.part_ration(0), outlook.part_ration(1)) == (25, 60)
  expect outlook.rations.amounts == [[0, 100], [0, 60]]
}

test "a group that's at its limit moves to its other limited feed, to make way" {
  suits: List<List<Bool>> = [[true, true], [true, false]]
  barn = Barn { needs: [400, 200], stocks: [150, 60], suits }
  outlook = outlook_of(Herd { barn, limited: [[true, true], [false, false]], limits: [100, 0] })
  expect (outlook.part_ration(0), outlook.part_ration(1)) == (25, 55)
  expect outlook.rations.amounts == [[40, 60], [110, 0]]
}
