// What the page knows, and all that follows from it.
import storage
import extra/undo
import widgets/dialog
import ./shelter/changes { Change, changed, is_same_field }
import ./shelter/delivery { Delivery, Destination, with_delivery }
import ./shelter/example { example }
import ./shelter/forecast { Forecast }
import ./shelter/shelter { Feed, Shelter, Unit }
import ./shelter/supply { supply_for, target_days }
import ./shelter/wording { say_date }
import ./today

var first_example = example(today.date)
var history = undo.History<Shelter>.new(max_steps: 200)
var last_change: Change? = none

// Undo would erase another tab's work, so a change from there ends this tab's history.
live saved =
  storage.slot("shelter", @first_example, area: :unsent, on.outside_change: forget_history())

pub live shelter = @saved.value
pub live forecast = Forecast(@shelter)
pub live outlook = @forecast.outlook
pub live target: Int? = some(target_days(@shelter)) catch _ { none }
pub live supply = @target.map(days => supply_for(@forecast, days))
pub live count_age = Int(today.date.day_number()) - Int(@shelter.counted_on.day_number())
pub live is_example = Shelter { ..@shelter, is_out_of_date: false } == example(@shelter.counted_on)
pub live is_empty = @shelter.groups.is_empty() and @shelter.feeds.is_empty()
pub live is_unreadable = @saved.is_unreadable
pub live can_undo = @history.can_undo()
pub live can_redo = @history.can_redo()

pub fn apply(change: Change) {
  // An edit can't go by the last check, which may have been before midnight.
  date = today.check()
  record(change, @saved.change(it => replace(edit it, changed(it, change, date))))
}

// Returns the feed as it now stands, or none if another tab has just removed it or made it another.
// A refusal fails with its reason before anything is saved. Both go by what's saved, which this tab
// may lag behind.
pub fn add_delivery(to: Destination, delivery: Delivery) -> Feed? {
  change = Change.delivery(to, delivery)
  date = today.check()
  (before, stacked) = @saved.change(it => {
    after = to.feed_in(it).map(feed => with_delivery(feed, delivery))
    (replace(edit it, changed(it, change, date)), after)
  })

  record(change, before)
  stacked
}

// Typing on in one field is a single step for Undo.
fn record(change: Change, before: Shelter) {
  if @saved.value == before { return }
  if not (@last_change is some(last) and is_same_field(last, change)) { @history.record(before) }
  @last_change = change
}

// The same stock under a later date promises days that have already been eaten, so this asks first.
pub action date_count_today() {
  skip if running

  is_agreed = await dialog.confirm(
    "Has every feed been counted today?",
    detail: "The count is dated {say_date(today.date, days: -@count_age)}. "
      + "Nothing is taken off for feed eaten since, so every feed must be recounted.",
    accept: "Date it today",
  )
  if not is_agreed { return }

  // This is a step of its own for Undo, even next to a date that's typed.
  @last_change = none
  apply(:counted_on(today.date))
  @last_change = none
}

// The same numbers in another unit are other weights, so this asks first if there are any. It
// returns false if they say no.
pub fn switch_unit(unit: Unit) -> Bool {
  if not @is_empty {
    is_agreed = await dialog.confirm(
      "Switch to {unit.name}?",
      detail: "Nothing is converted. Every need and weight keeps its number, "
        + "so 50 {@shelter.unit.name} becomes 50 {unit.name}.",
      accept: "Switch to {unit.name}",
    )
    if not is_agreed { return false }
  }

  apply(:unit(unit))
  true
}

pub action start_empty() {
  skip if running

  empty = Shelter {
    unit: @shelter.unit,
    counted_on: today.date,
    target: today.date.plus_days(13) else today.date,
    is_out_of_date: false,
  }

  _ = await replace_with(empty, "Clear")
}

pub action show_example() {
  skip if running

  _ = await replace_with(example(today.date), "Clear")
}

// Undo doesn't last, so this asks before it replaces anyone's work. It returns false if they say
// no.
pub fn replace_with(other: Shelter, verb: Str) -> Bool {
  if not @is_example and not @is_empty {
    is_agreed = await dialog.confirm(
      "{verb} these animals and feeds?",
      detail: "Undo can bring them back, but closing or reloading this page, a change in another tab, "
        + "or {@history.max_steps} more steps ends that chance. "
        + "Saving a file first is the sure way to keep them.",
      accept: "{verb} them",
      is_destructive: true,
    )
    if not is_agreed { return false }
  }

  if other != @shelter { @history.record(@shelter) }
  restore(other)
  true
}

pub fn go_back() {
  var current = copy @shelter
  if @history.undo(edit current) { restore(current) }
}

pub fn go_forward() {
  var current = copy @shelter
  if @history.redo(edit current) { restore(current) }
}

fn restore(version: Shelter) {
  @saved.set(version)
  @last_change = none
}

fn forget_history() {
  @history.clear()
  @last_change = none
}
