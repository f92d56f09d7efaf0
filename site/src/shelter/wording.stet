// How names, weights and dates are written.
import locale
import time { Date }
import ../rules/barn { Weight }
import ./shelter { Feed, Group, Package, Unit, weight_scale }

// This goes with every plan whose count is out of date.
pub const recount_warning =
  "The entries have changed since the count, so feed may run out sooner than shown. "
    + "Count every feed again."

pub fn group_name(group: Group) -> Text { name_or(group.name, "Unnamed group") }

pub fn feed_name(feed: Feed) -> Text { say_feed(feed.name) }

pub fn say_feed(name: Str) -> Text { name_or(name, "Unnamed feed") }

fn name_or(name: Str, fallback: Str) -> Text {
  if name.is_blank() { fallback } else { name.trim() }
}

pub fn say_days(days: Int) -> Text { days.with_noun("day", "days") }

pub fn say_how_long(hundredths_of_a_day: Int) -> Text {
  if hundredths_of_a_day < 100 { return "{hundredths_of_a_day}% of a day" }
  say_days(hundredths_of_a_day / 100)
}

// Writes a number as a person would, with no zeros trailing after the point.
pub fn say_hundredths(hundredths: Int) -> Text {
  (whole, part) = ((hundredths / 100).with_commas(), hundredths % 100)
  if part == 0 { return whole }
  if part % 10 == 0 { "{whole}.{part / 10}" } else { "{whole}.{part.zero_pad(2)}" }
}

expect say_hundredths(120_000) == "1,200"
expect say_hundredths(250) == "2.5"
expect say_hundredths(5) == "0.05"

// For an amount that's above 0. Something is never shown as nothing, even if it rounds to that.
pub fn say_some(hundredths: Int, noun: Str) -> Text {
  if hundredths == 0 { "under 0.01 {noun}" } else { "{say_hundredths(hundredths)} {noun}" }
}

// Rounds to the nearest hundredth.
pub fn say_weight(weight: Weight, unit: Unit) -> Text {
  if weight == 0 { return "0 {unit.name}" }
  say_some((weight + weight_scale / 200) / (weight_scale / 100), unit.name)
}

expect say_weight(12_345_650, :lb) == "1,234.57 lb"
expect say_weight(1, :kg) == "under 0.01 kg"
expect say_weight(0, :kg) == "0 kg"

pub fn package_noun(hundredths: Int, package: Package) -> Str {
  if hundredths == 100 { package.one } else { package.many }
}

pub fn say_packages(hundredths: Int, package: Package) -> Text {
  "{say_hundredths(hundredths)} {package_noun(hundredths, package)}"
}

// The date that's `days` after `start`. Its year is left out while that can't be mistaken.
pub fn say_date(start: Date, days: Int = 0) -> Text {
  date = start.plus_days(days) else return "beyond the year 9999"
  if days.abs() > 300 { return locale.date(date) }
  "{locale.date(date, :short_weekday)}, {locale.date(date, :month_and_day)}"
}
