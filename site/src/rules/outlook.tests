import ./model { SmallBarn }

test "the short groups' own need and stock explain the answer" (small: SmallBarn) {
  outlook = outlook_of(small.barn())
  days = outlook.days else return
  expect outlook.scarce_stock() / outlook.short_need() == days
}
