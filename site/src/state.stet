// What the page knows, and all that follows from it.
import locale
import storage
import time { Date }
import extra/undo
import ./rules/outlook { outlook_of }
import ./shelter/changes { Change, changed, is_same_field }
import ./shelter/example { example }
import ./shelter/shelter { Shelter }
import ./shelter/supply { supply_for, target_days }

pub var today = local_date()
var first_example = example(@today)
var history = undo.History<Shelter>.new(max_steps: 200)
var last_change: Change? = none

// Undo would erase another tab's work, so a change from there ends this tab's history.
live saved =
  storage.slot("shelter", @first_example, area: :unsent, on.outside_change: forget_history())

pub live shelter = @saved.value
pub live outlook = outlook_of(@shelter.barn())
pub live target: Int? = some(target_days(@shelter)) catch _ { none }
pub live supply = @target.map(days => supply_for(@shelter, @outlook.plan, days))
pub live can_undo = @history.can_undo()
pub live can_redo = @history.can_redo()

// Typing on in one field is a single step for Undo.
pub fn apply(change: Change) {
  before = @saved.change(it => replace(edit it, changed(it, change)))
  if @saved.value == before { return }
  if not (@last_change is some(last) and is_same_field(last, change)) { @history.record(before) }
  @last_change = change
}

pub fn go_back() {
  var current = copy @shelter
  if @history.undo(edit current) { restore(current) }
}

pub fn go_forward() {
  var current = copy @shelter
  if @history.redo(edit current) { restore(current) }
}

fn restore(version: Shelter) {
  @saved.set(version)
  @last_change = none
}

fn forget_history() {
  @history.clear()
  @last_change = none
}

fn local_date() -> Date { locale.local_date(Clock.now()) else time.date(Clock.now()) }
