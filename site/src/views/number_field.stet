import ../shelter/shelter { Number, max_number }
import ../shelter/typing { read_number, read_whole }
import ../shelter/wording { say_hundredths }

// Stet's own number fields keep the last value that could be read, so "200000" would count as
// 20,000. This one sends none instead, and says what's wrong.
pub view NumberField(
  label: Str,
  unit: Str,
  number: Number?,
  is_whole: Bool = false,
  on.change: Number?,
  ...input,
) {
  var text = shown(number)
  live is_wrong = not @text.is_blank() and read(@text, is_whole) is none

  // The number can also change by Undo, or in another tab.
  task follow {
    restart on number

    if read(@text, is_whole) != number { @text = shown(number) }
  }

  <label>
    <span class="label">{label}</span>
    <span class="input" class.blank={number is none}>
      <input
        inputmode={if is_whole { "numeric" } else { "decimal" }}
        autocomplete="off"
        aria-invalid={@is_wrong}
        value={edit @text}
        on.input={on.change(read(@text, is_whole))}
        ...
      />
      <span class="unit">{unit}</span>
    </span>
    if @is_wrong {
      <small class="field-error" role="alert">
        if is_whole {
          "Enter a whole number up to {max_number.with_commas()}."
        } else {
          "Enter up to {max_number.with_commas()}, with at most two decimals."
        }
      </small>
    }
  </label>
}

fn read(text: Str, is_whole: Bool) -> Number? {
  if is_whole { read_whole(text) } else { read_number(text) }
}

// A comma between thousands would turn into a decimal mark if a digit after it were deleted.
fn shown(number: Number?) -> Text {
  number.map(it => say_hundredths(it.units).replace(",", "")) else ""
}
