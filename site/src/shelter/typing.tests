import ./wording { say_hundredths }

expect read_number(" 20 ") == 20
expect read_number("2.") == 2
expect read_number(".5") == 0.5
expect read_number("22.68") == 22.68
expect read_number("1,5") == 1.5
expect read_number("1,200") == 1200
expect read_number("1,200.5") == 1200.5
expect read_number("100,000") == 100_000
expect read_whole(" 38 ") == 38
expect read_whole("100,000") == 100_000
expect read_whole("100001") is none

test "anything doubtful is refused" {
  typed = each(
    "",
    ".",
    ",",
    "-1",
    "+1",
    "1e3",
    "1.200",
    "1,2000",
    ",200",
    "1.2.3",
    "1,2.5",
    "12 bales",
    "100000.01",
    "99999999999999999999",
  )
  expect read_number(typed) is none
}

test "a number reads back as it's shown" (number: Number) {
  expect read_number(say_hundredths(number.units)) == number
}
