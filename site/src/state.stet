// The saved shelter, all that follows from it, and the ways to change it.
import storage
import ./rules/plan { Days }
import ./shelter/changes { Change, changed }
import ./shelter/delivery { Refusal }
import ./shelter/example { example, is_the_example }
import ./shelter/forecast { Forecast }
import ./shelter/shelter { Shelter }
import ./shelter/steps { Steps }
import ./shelter/supply { TargetProblem, supply_for, target_days }
import ./today

pub type Target = days(Days) | refused(TargetProblem)

var first_example = example(today.date)
var steps = Steps()

// Undo would erase another tab's work, so a change from there ends this tab's steps.
live saved =
  storage.slot("shelter", @first_example, area: :unsent, on.outside_change: @steps = Steps())

pub live shelter = @saved.value
pub live forecast = Forecast(@shelter)
pub live outlook = @forecast.outlook
pub live target = Target.days(target_days(@shelter)) catch problem { :refused(problem) }
pub live supply = if @target is :days(days) { some(supply_for(@forecast, days)) } else { none }
pub live count_age = Int(today.date.day_number()) - Int(@shelter.counted_on.day_number())
pub live is_example = is_the_example(@shelter)
pub live is_empty = @shelter.groups.is_empty() and @shelter.feeds.is_empty()
pub live is_unreadable = @saved.is_unreadable
pub live can_undo = @steps.can_undo()
pub live can_redo = @steps.can_redo()

// Changes what's saved, which this tab may lag behind. If it's a delivery that's refused, this
// saves nothing and returns the reason.
pub fn apply(change: Change, is_own_step: Bool = false) -> ignorable Refusal? {
  // An edit can't go by the last check, which may have been before midnight.
  date = today.check()
  before = @saved.change(it => replace(edit it, changed(it, change, date))) catch reason {
    return reason
  }

  if is_own_step {
    @steps.add_alone(before, @shelter)
  } else {
    @steps.add_edit(change, before, @shelter)
  }

  none
}

pub fn replace_with(other: Shelter) {
  @steps.add_alone(@shelter, other)
  @saved.set(other)
}

pub fn go_back() {
  if @steps.back(@shelter) is some(earlier) { @saved.set(earlier) }
}

pub fn go_forward() {
  if @steps.forward(@shelter) is some(later) { @saved.set(later) }
}
