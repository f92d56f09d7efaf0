import time { Date }
import ./shelter { Feed, Group, Shelter }

// The shelter that a first visit shows. Its stock over its need would suggest 14 days, but the
// horses and goats can't touch the round bales.
pub fn example(today: Date) -> Shelter {
  (grass, alfalfa, senior, pellets, rounds) = (0, 1, 2, 3, 4)
  Shelter {
    feeds: [
      Feed { id: grass, name: "Grass hay", package: :bale, count: 120, unit_weight: 50 },
      Feed { id: alfalfa, name: "Alfalfa", package: :bale, count: 35, unit_weight: 60 },
      Feed { id: senior, name: "Senior feed", package: :bag, count: 30, unit_weight: 50 },
      Feed { id: pellets, name: "Goat pellets", package: :bag, count: 12, unit_weight: 50 },
      Feed { id: rounds, name: "Cow hay", package: :round_bale, count: 14, unit_weight: 900 },
    ],
    groups: [
      Group {
        id: 5,
        name: "Horses",
        species: :horse,
        head: 38,
        daily_need: 20,
        may_eat: [grass, alfalfa],
      },
      Group {
        id: 6,
        name: "Senior horses",
        species: :horse,
        head: 6,
        daily_need: 15,
        may_eat: [senior],
      },
      Group {
        id: 7,
        name: "Goats",
        species: :goat,
        head: 45,
        daily_need: 4,
        may_eat: [grass, alfalfa, pellets],
      },
      Group {
        id: 8,
        name: "Cattle",
        species: :cattle,
        head: 18,
        daily_need: 28,
        may_eat: [grass, rounds],
      },
    ],
    counted_on: today,
    target: today.plus_days(20) else today,
    next_id: 9,
  }
}

// An edit on a later day leaves the count out of date even if it's typed back. The entries are the
// example's all the same, and there's nothing of anyone's own to lose.
pub fn is_the_example(shelter: Shelter) -> Bool {
  Shelter { ..shelter, is_out_of_date: false } == example(shelter.counted_on)
}
