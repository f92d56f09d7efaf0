// The steps that Undo and Redo go through. Typing on in one field is a single step.
import extra/undo
import ./changes { Change }
import ./shelter { Shelter }

pub const max_steps = 200

// A field that's typed in. A row's field goes by the row's id.
type Field =
  | name(id: Int)
  | head(id: Int)
  | daily_need(id: Int)
  | daily_limit(id: Int)
  | count(id: Int)
  | unit_weight(id: Int)
  | counted_on
  | target

// `typing_in` is the field of the latest step, for as long as more typing there would add to it.
pub type Steps { history: undo.History<Shelter>, typing_in: Field? = none }

pub fn Steps.new() -> Steps {
  Steps { history: undo.History<Shelter>.new(max_steps: max_steps) }
}

pub fn Steps.can_undo(self) -> Bool { @history.can_undo() }

pub fn Steps.can_redo(self) -> Bool { @history.can_redo() }

// An edit that changes nothing isn't a step, and doesn't end one.
pub fn Steps.add_edit(edit self, change: Change, before: Shelter, after: Shelter) {
  if after == before { return }
  field = field_of(change)
  if field is none or field != @typing_in { @history.record(before) }
  @typing_in = field
}

// Adds a step that's never joined to any typing before it or after it.
pub fn Steps.add_alone(edit self, before: Shelter, after: Shelter) {
  if after != before { @history.record(before) }
  @typing_in = none
}

// These two return the shelter to go to from the current one, or none if there's no such step.
pub fn Steps.back(edit self, take shelter: Shelter) -> Shelter? {
  @typing_in = none
  if @history.undo(edit shelter) { some(shelter) } else { none }
}

pub fn Steps.forward(edit self, take shelter: Shelter) -> Shelter? {
  if @history.redo(edit shelter) { some(shelter) } else { none }
}

fn field_of(change: Change) -> Field? {
  match change {
    :group(id, :name(_)) | :feed(id, :name(_)) => :name(id)
    :group(id, :head(_)) => :head(id)
    :group(id, :daily_need(_)) => :daily_need(id)
    :group(id, :daily_limit(_)) => :daily_limit(id)
    :feed(id, :count(_)) => :count(id)
    :feed(id, :unit_weight(_)) => :unit_weight(id)
    :counted_on(_) => :counted_on
    :target(_) => :target
    else => none
  }
}
