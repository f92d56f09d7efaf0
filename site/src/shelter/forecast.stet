// A shelter and its outlook, in one value. What's worked out from both takes this, and so can't be
// given the outlook of another shelter.
import ../rules/outlook { Outlook, outlook_of }
import ./shelter { Shelter, is_barn_of }

pub type Forecast { pub readonly shelter: Shelter, pub readonly outlook: Outlook }
  claim is_barn_of(@outlook.plan.shares.barn, @shelter)

pub fn Forecast.new(shelter: Shelter) -> Forecast {
  claim result.shelter == shelter

  Forecast { shelter, outlook: outlook_of(shelter.barn()) }
}
