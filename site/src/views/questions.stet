// The changes that ask first, and what they ask. A yes applies to the entries as they then stand.
import widgets/dialog
import ../shelter/example { example }
import ../shelter/presets { empty_shelter }
import ../shelter/shelter { Shelter, Unit }
import ../shelter/steps { max_steps }
import ../shelter/wording { say_date }
import ../state
import ../today

// The same stock under a later date promises days that have already been eaten.
pub action date_count_today() {
  skip if running

  is_agreed = await dialog.confirm(
    "Has every feed been counted today?",
    detail: "The count is dated {say_date(today.date, days: -state.count_age)}. "
      + "Nothing is taken off for feed eaten since, so every feed must be recounted.",
    accept: "Date it today",
  )

  // Undo takes back just this, even next to a date that's typed.
  if is_agreed { state.apply(:counted_on(today.date), is_own_step: true) }
}

// The same numbers in another unit are other weights, so this asks if there are any. It returns
// false if they say no.
pub fn switch_unit(unit: Unit) -> Bool {
  if not state.is_empty {
    is_agreed = await dialog.confirm(
      "Switch to {unit.name}?",
      detail: "Nothing is converted. Every need and weight keeps its number, "
        + "so 50 {state.shelter.unit.name} becomes 50 {unit.name}.",
      accept: "Switch to {unit.name}",
    )
    if not is_agreed { return false }
  }

  state.apply(:unit(unit))
  true
}

pub action start_empty() {
  skip if running

  _ = await replace_with(empty_shelter(state.shelter.unit, today.date), "Clear")
}

pub action show_example() {
  skip if running

  _ = await replace_with(example(today.date), "Clear")
}

// Undo doesn't last, so this asks before it replaces anyone's work. It returns false if they say
// no.
pub fn replace_with(other: Shelter, verb: Str) -> Bool {
  if not state.is_example and not state.is_empty {
    is_agreed = await dialog.confirm(
      "{verb} these animals and feeds?",
      detail: "Undo can bring them back, but closing or reloading this page, a change in another tab, "
        + "or {max_steps} more steps ends that chance. "
        + "Saving a file first is the sure way to keep them.",
      accept: "{verb} them",
      is_destructive: true,
    )
    if not is_agreed { return false }
  }

  state.replace_with(other)
  true
}
