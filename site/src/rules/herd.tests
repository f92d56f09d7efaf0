import ./answer { days_left }
import ./model { SmallHerd, can_feed }
import ./plan { Plan }

// Horses that need 400 a day may eat 1,000 of hay, and 3,000 of grain, which is limited.
fn horses(limit: Weight, may_eat_grain: Bool = true) -> Herd {
  barn = Barn { needs: [400], stocks: [1000, 3000], suits: [[true, may_eat_grain]] }
  Herd { barn, limited: [[false, true]], limits: [limit] }
}

test "a limit divides a need into a remainder of unlimited feed, and an allowance of any" {
  parts = horses(100).parts()
  expect parts.needs == [300, 100] and parts.suits == [[true, false], [true, true]]
  expect Plan(parts).days == [3, 30]
  expect Plan(horses(0).parts()).days == [2, none]
}

test "a limit at or above the need, or on no ticked feed, divides nothing" {
  herd = each(horses(400), horses(401), horses(100, may_eat_grain: false))
  expect herd.parts().needs == [400, 0] and herd.parts().suits[0] == herd.barn.suits[0]
}

test "the parts last just as long as everyone can be fed within the limits" (small: SmallHerd) {
  herd = small.herd()
  days = days_left(Plan(herd.parts())) else return
  expect can_feed(herd, herd.barn.needs.map(need => days * need), days)
  expect not can_feed(herd, herd.barn.needs.map(need => (days + 1) * need), days + 1)
}
