// Every text of up to eight of these characters.
fn all_texts() -> List<Text> {
  var texts: List<Text> = [""], longest: List<Text> = [""]
  for _ in 0..8 {
    longest = longest.flat_map(text => ["0", "1", ",", "."].map(char => "{text}{char}"))
    texts.extend(longest)
  }

  texts
}

// The ways that people write a number. Zeros may pad it, unless its thousands are separated.
fn spellings(hundredths: Int, is_whole: Bool) -> List<Text> {
  (whole, part) = (hundredths / 100, hundredths % 100)
  var padded = List.filled_by(8, zeros => "{"0".repeat(zeros)}{whole}")
  var ways = if part == 0 { padded + [whole.with_commas()] } else { List<Text>() }
  if is_whole { return ways }

  var fractions = [part.zero_pad(2)].map(it => it)
  if part % 10 == 0 { fractions.push("{part / 10}") }
  if part == 0 { fractions.push("") }
  if whole == 0 { padded.push("") }
  for fraction in fractions {
    ways.push("{whole.with_commas()}.{fraction}")
    for digits in padded { ways.extend(["{digits}.{fraction}", "{digits},{fraction}"]) }
  }

  ways
}

test "a text is only taken for a number that people would write that way" {
  is_whole = each(false, true)
  for text in all_texts() {
    if read(text, is_whole) is some(number) { expect spellings(number.units, is_whole).has(text) }
  }
}

test "deleting or adding a digit in a field gives the number that its digits spell" (
  number: Number,
) {
  text = shown(number)
  expect read(text, false) == number
  for at in 0..text.size {
    if not text[at].is_digit() { continue }
    for edited in ["{text[..at]}{text[at + 1..]}", "{text[..at]}7{text[at..]}"] {
      expect read(edited, false) == read(edited.replace(",", ""), false)
    }
  }
}
