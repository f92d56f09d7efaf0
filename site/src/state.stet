// What the page knows, and all that follows from it.
import storage
import widgets/dialog
import ./shelter/changes { Change, changed }
import ./shelter/delivery { Delivery, Destination, with_delivery }
import ./shelter/example { example }
import ./shelter/forecast { Forecast }
import ./shelter/shelter { Feed, Shelter, Unit }
import ./shelter/steps { Steps, max_steps }
import ./shelter/supply { supply_for, target_days }
import ./shelter/wording { say_date }
import ./today

var first_example = example(today.date)
var steps = Steps()

// Undo would erase another tab's work, so a change from there ends this tab's steps.
live saved =
  storage.slot("shelter", @first_example, area: :unsent, on.outside_change: @steps = Steps())

pub live shelter = @saved.value
pub live forecast = Forecast(@shelter)
pub live outlook = @forecast.outlook
pub live target: Int? = some(target_days(@shelter)) catch _ { none }
pub live supply = @target.map(days => supply_for(@forecast, days))
pub live count_age = Int(today.date.day_number()) - Int(@shelter.counted_on.day_number())
pub live is_example = Shelter { ..@shelter, is_out_of_date: false } == example(@shelter.counted_on)
pub live is_empty = @shelter.groups.is_empty() and @shelter.feeds.is_empty()
pub live is_unreadable = @saved.is_unreadable
pub live can_undo = @steps.can_undo()
pub live can_redo = @steps.can_redo()

pub fn apply(change: Change) {
  before = save(change)
  @steps.add_edit(change, before, @shelter)
}

// Changes what's saved, which this tab may lag behind, and returns that as it was.
fn save(change: Change) -> Shelter {
  // An edit can't go by the last check, which may have been before midnight.
  date = today.check()
  @saved.change(it => replace(edit it, changed(it, change, date)))
}

// Returns the feed as it now stands, or none if another tab has just removed it or made it another.
// A refusal fails with its reason before anything is saved. Both go by what's saved, which this tab
// may lag behind.
pub fn add_delivery(to: Destination, delivery: Delivery) -> Feed? {
  change = Change.delivery(to, delivery)
  date = today.check()
  (before, stacked) = @saved.change(it => {
    after = to.feed_in(it).map(feed => with_delivery(feed, delivery))
    (replace(edit it, changed(it, change, date)), after)
  })

  @steps.add_edit(change, before, @shelter)
  stacked
}

// The same stock under a later date promises days that have already been eaten, so this asks first.
pub action date_count_today() {
  skip if running

  is_agreed = await dialog.confirm(
    "Has every feed been counted today?",
    detail: "The count is dated {say_date(today.date, days: -@count_age)}. "
      + "Nothing is taken off for feed eaten since, so every feed must be recounted.",
    accept: "Date it today",
  )
  if not is_agreed { return }

  // This is a step of its own for Undo, even next to a date that's typed.
  before = save(:counted_on(today.date))
  @steps.add_alone(before, @shelter)
}

// The same numbers in another unit are other weights, so this asks first if there are any. It
// returns false if they say no.
pub fn switch_unit(unit: Unit) -> Bool {
  if not @is_empty {
    is_agreed = await dialog.confirm(
      "Switch to {unit.name}?",
      detail: "Nothing is converted. Every need and weight keeps its number, "
        + "so 50 {@shelter.unit.name} becomes 50 {unit.name}.",
      accept: "Switch to {unit.name}",
    )
    if not is_agreed { return false }
  }

  apply(:unit(unit))
  true
}

pub action start_empty() {
  skip if running

  empty = Shelter {
    unit: @shelter.unit,
    counted_on: today.date,
    target: today.date.plus_days(13) else today.date,
    is_out_of_date: false,
  }

  _ = await replace_with(empty, "Clear")
}

pub action show_example() {
  skip if running

  _ = await replace_with(example(today.date), "Clear")
}

// Undo doesn't last, so this asks before it replaces anyone's work. It returns false if they say
// no.
pub fn replace_with(other: Shelter, verb: Str) -> Bool {
  if not @is_example and not @is_empty {
    is_agreed = await dialog.confirm(
      "{verb} these animals and feeds?",
      detail: "Undo can bring them back, but closing or reloading this page, a change in another tab, "
        + "or {max_steps} more steps ends that chance. "
        + "Saving a file first is the sure way to keep them.",
      accept: "{verb} them",
      is_destructive: true,
    )
    if not is_agreed { return false }
  }

  @steps.add_alone(@shelter, other)
  @saved.set(other)
  true
}

pub fn go_back() {
  if @steps.back(@shelter) is some(earlier) { @saved.set(earlier) }
}

pub fn go_forward() {
  if @steps.forward(@shelter) is some(later) { @saved.set(later) }
}
