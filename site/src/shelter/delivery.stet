// Adds a delivery to a feed's stack, which has one count and one weight for all that's in it.
import ./shelter { Feed, Hundredths, Number, Package, Shelter, Unit }

// As on a card, a number is none while its field is blank, or has something that isn't a number.
pub data Delivery { count: Number?, unit_weight: Number? }

// The feed that a delivery is for, as it was when its question was opened. Another file can give
// the same id to another feed, and the numbers that were typed are in this package and unit.
pub data Destination { id: Int, name: Text, package: Package, unit: Unit }

pub fn Destination.new(feed: Feed, shelter: Shelter) -> Destination {
  Destination { id: feed.id, name: feed.name, package: feed.package, unit: shelter.unit }
}

pub fn Destination.matches(self, feed: Feed, shelter: Shelter) -> Bool {
  self == Destination(feed, shelter)
}

pub fn Destination.feed_in(self, shelter: Shelter) -> Feed? {
  shelter.feeds.first_where(feed => @matches(feed, shelter)).map(feed => copy feed)
}

pub type Refusal = feed_not_counted | no_count | no_weight | too_many | lost_in_rounding

// Counts and weights are in hundredths here, as they are in the claims below.
spec fn units(number: Number?) -> Int { (number else 0).units }

// The heaviest weight of one at which the stack is no more than it really weighs.
spec fn average_of(feed: Feed, delivery: Delivery) -> Int {
  require units(delivery.count) > 0

  weight = feed.stock() + units(delivery.count) * units(delivery.unit_weight)
  weight / (units(feed.count) + units(delivery.count))
}

pub fn with_delivery(feed: Feed, delivery: Delivery) -> Feed {
  spec total = units(feed.count) + units(delivery.count)
  spec is_filled_in = feed.count is not none
    and feed.unit_weight is not none
    and units(delivery.count) > 0
    and units(delivery.unit_weight) > 0

  // It never adds more weight than came, and never takes any away.
  claim if succeeds {
    0 <= result.stock() - feed.stock() <= units(delivery.count) * units(delivery.unit_weight)
  }

  // Rounding loses less than a hundredth for each bale or bag in the stack.
  claim if succeeds {
    feed.stock() + units(delivery.count) * units(delivery.unit_weight) - result.stock() < total
  }

  claim succeeds
    == (is_filled_in
      and total <= 100_000 * 100
      and average_of(feed, delivery) * total >= feed.stock())

  claim if succeeds {
    units(result.count) == total
      and result == Feed { ..feed, count: result.count, unit_weight: result.unit_weight }
  }

  claim if succeeds {
    units(result.unit_weight)
      == if feed.count == 0 or feed.unit_weight == delivery.unit_weight {
        units(delivery.unit_weight)
      } else {
        average_of(feed, delivery)
      }
  }

  (some(on_hand), some(own_weight)) =
    (feed.count, feed.unit_weight) else fail Refusal.feed_not_counted

  (came, weight) = (delivery.count else 0, delivery.unit_weight else 0)
  if came == 0 { fail Refusal.no_count }
  if weight == 0 { fail Refusal.no_weight }
  count = Number.of(Hundredths.units(on_hand.units + came.units)) else fail Refusal.too_many
  if weight == own_weight or on_hand == 0 { return Feed { ..feed, count, unit_weight: weight } }

  // Rounding takes a little off everything in the stack, which can come to more than a small
  // delivery brings. Adding stock must never shorten the answer, so the stack may not get lighter.
  average = (feed.stock() + came.units * weight.units) / count.units
  if average * count.units < feed.stock() { fail Refusal.lost_in_rounding }
  Feed { ..feed, count, unit_weight: Number(Hundredths.units(average)) }
}
