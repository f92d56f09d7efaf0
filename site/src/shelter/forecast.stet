// A shelter and its outlook, in one value. What's worked out from both takes this, and so can't be
// given the outlook of another shelter.
import ../rules/answer { gives_everyone }
import ../rules/barn { Weight }
import ../rules/outlook { Outlook, outlook_of }
import ./shelter { Shelter, is_barn_of }

pub type Forecast { pub readonly shelter: Shelter, pub readonly outlook: Outlook }
  claim is_barn_of(@outlook.plan.shares.barn, @shelter)

pub fn Forecast.new(shelter: Shelter) -> Forecast {
  spec rations = result.outlook.rations
  claim result.shelter == shelter

  // Nobody goes hungry beside feed: whatever part of a day could be given to everyone, is.
  claim every percent in 0..=100 {
    every other: List<List<Weight>> {
      if gives_everyone(rations.barn, other, percent) {
        gives_everyone(rations.barn, rations.amounts, percent)
      }
    }
  }

  Forecast { shelter, outlook: outlook_of(shelter.barn()) }
}
