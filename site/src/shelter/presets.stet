// What a new shelter or row starts with. The weights are rough figures for an adult at rest and for
// a common bale or bag, and are there to be corrected.
import time { Date }
import ./shelter { Feed, Group, Number, Package, Shelter, Species, Unit }

pub data Animal { name: Text, picture: Text, lb: Number?, kg: Number? }

pub table animal(species: Species) -> Animal {
  :horse   => Animal { name: "Horses", picture: "🐎", lb: 20, kg: 9 }
  :pony    => Animal { name: "Ponies", picture: "🐴", lb: 10, kg: 4.5 }
  :donkey  => Animal { name: "Donkeys", picture: "🐴", lb: 8, kg: 3.5 }
  :cattle  => Animal { name: "Cattle", picture: "🐄", lb: 28, kg: 12.5 }
  :goat    => Animal { name: "Goats", picture: "🐐", lb: 4, kg: 1.8 }
  :sheep   => Animal { name: "Sheep", picture: "🐑", lb: 4, kg: 1.8 }
  :llama   => Animal { name: "Llamas", picture: "🦙", lb: 6, kg: 2.7 }
  :pig     => Animal { name: "Pigs", picture: "🐖", lb: 5, kg: 2.3 }
  :poultry => Animal { name: "Poultry", picture: "🐓", lb: 0.25, kg: 0.12 }
  :other   => Animal { name: "Other animals", picture: "🐾", lb: none, kg: none }
}

pub table FeedKind | label: Str        | package: Package | lb: Number? | kg: Number? {
  grass            | "Grass hay"       | :bale            | 50          | 22
  alfalfa          | "Alfalfa"         | :bale            | 60          | 27
  round            | "Round-baled hay" | :round_bale      | 900         | 400
  pellets          | "Pellets"         | :bag             | 50          | 20
  grain            | "Grain"           | :bag             | 50          | 20
  other            | "Other feed"      | :bag             | none        | none
}

// Its target is two weeks of feeding, counting today.
pub fn empty_shelter(unit: Unit, today: Date) -> Shelter {
  Shelter { unit, counted_on: today, target: today.plus_days(13) else today }
}

// A new group may eat nothing until the coordinator says so.
pub fn new_group(id: Int, species: Species, unit: Unit, taken: [Text]) -> Group {
  usual = animal(species)
  daily_need = if unit == :lb { usual.lb } else { usual.kg }
  Group { id, name: unused_name(usual.name, taken), species, head: none, daily_need }
}

pub fn new_feed(id: Int, kind: FeedKind, unit: Unit, taken: [Text]) -> Feed {
  unit_weight = if unit == :lb { kind.lb } else { kind.kg }
  Feed { id, name: unused_name(kind.label, taken), package: kind.package, count: none, unit_weight }
}

fn unused_name(name: Str, taken: [Text]) -> Text {
  var candidate: Text = name, number = 1
  while taken.has(candidate) {
    number += 1
    candidate = "{name} {number}"
  }

  candidate
}

expect unused_name("Goats", ["Goats", "Goats 2"]) == "Goats 3"
