// Reads the numbers that people type.
import ./shelter { HeadCount, Hundredths, Number }

// A lone comma before one or two last digits is a decimal mark, as in 1,5. Any other has to
// separate thousands, as in 1,200. Three decimals are refused, so 1.200 can't be taken for the
// wrong one.
pub fn read_number(typed: Str) -> Number? {
  text = typed.trim()
  (whole, fraction) = match text.cut(',') {
    (before, some(after)) if after.size <= 2 and not text.has('.') => (before, some(after))
    else => text.cut('.')
  }

  decimals = fraction else ""
  if decimals.size > 2 or (whole.is_empty() and decimals.is_empty()) { return none }
  digits = try without_commas(whole)
  Number.of(
    Hundredths.units(try "{digits}{decimals}{"0".repeat(2 - decimals.size)}".parse_digits(10))
  )
}

// This has no decimal mark, so 1,00 is a slip and not one animal.
pub fn read_whole(typed: Str) -> Number? {
  digits = try without_commas(typed.trim())
  Number(try HeadCount.of(try digits.parse_digits(10)))
}

// Thousands never start with a zero, so 0,125 isn't taken for 125.
fn without_commas(whole: Str) -> Text? {
  parts = whole.split(',').list()
  is_in_thousands = 1 <= parts[0].size <= 3
    and not whole.starts_with("0")
    and parts[1..].all(part => part.size == 3)
  if parts.size == 1 or is_in_thousands { whole.replace(",", "") } else { none }
}
