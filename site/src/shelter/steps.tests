import ../helpers { august_2 }
import ./changes { changed }
import ./example { example }
import ./shelter { HeadCount }

type Press = edit_by(Change) | edit_alone(Change) | back | forward

// How many times Undo can be pressed after these, starting from the example.
fn steps_after(presses: [Press]) -> Int {
  var steps = Steps(), shelter = example(august_2)
  for press in presses {
    before = copy shelter
    match press {
      :edit_by(change) => {
        shelter = changed(before, change, august_2)
        steps.add_edit(change, before, shelter)
      }
      :edit_alone(change) => {
        shelter = changed(before, change, august_2)
        steps.add_alone(before, shelter)
      }
      :back => shelter = steps.back(before) else before
      :forward => shelter = steps.forward(before) else before
    }
  }

  var count = 0
  while steps.back(shelter) is some(earlier) {
    shelter = earlier
    count += 1
  }

  count
}

fn head(count: Int, id: Int = 5) -> Change { :group(id, :head(HeadCount.of(count))) }

test "typing on is one step in one field, and two in the same field of two rows" {
  expect steps_after([:edit_by(head(1)), :edit_by(head(12))]) == 1
  expect steps_after([:edit_by(head(1)), :edit_by(head(12, id: 6))]) == 2
}

test "each tick is a step, even of the same feed" {
  expect steps_after([false, true].map(it => Press.edit_by(:group(5, :tick(0, it))))) == 2
}

test "an edit that changes nothing isn't a step, and doesn't end one" {
  nothing = Press.edit_by(:remove_feed(99))
  expect steps_after([nothing]) == 0
  expect steps_after([:edit_by(head(1)), nothing, :edit_by(head(12))]) == 1
}

test "a step of its own ends the typing, even if it changes nothing" {
  expect steps_after([:edit_by(head(1)), :edit_alone(head(2)), :edit_by(head(3))]) == 3
  expect steps_after([:edit_by(head(1)), :edit_alone(head(1)), :edit_by(head(3))]) == 2
}

test "typing after Undo or Redo is a new step" {
  expect steps_after([:edit_by(head(1)), :back, :edit_by(head(12))]) == 1
  expect steps_after([:edit_by(head(1)), :back, :forward, :edit_by(head(12))]) == 2
}
