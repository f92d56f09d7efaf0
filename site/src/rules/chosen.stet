// The rules give a set of groups, parts or feeds as a list of Bools, with one for each position.
import ./barn { Weight }

pub fn chosen_of<T: Copy + Equal + Owned>(items: [T], chosen: [Bool]) -> List<T> {
  require chosen.size == items.size
  claim every at, item in items {
    if chosen[at] { result.has(item) }
  }

  claim every item in result {
    any at in 0..items.size { chosen[at] and items[at] == item }
  }

  var kept = List<T>()
  for at, item in items {
    if chosen[at] { kept.push(item) }
  }

  kept
}

pub fn sum_chosen(weights: [Weight], chosen: [Bool]) -> Weight {
  require chosen.size == weights.size
  claim result == range_list(0, weights.size)
    .sum(at => if chosen.get(at) == true { weights.get(at) else 0 } else { 0 })

  var sum: Weight = 0
  for at, weight in weights {
    if chosen[at] { sum += weight }
  }

  sum
}
