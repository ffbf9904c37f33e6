import ./samples { march, stay }

test "weekdays agree with the standard calendar" (day: Day) {
  expect Int(weekday_of(day)) + 1 == date_of(day).weekday()
}

test "a stay has at least one night" {
  expect Stay.between(date_of(march(5)), date_of(march(6))) == stay(5, 6)
  expect Stay.between(date_of(march(5)), date_of(march(each(4, 5)))) is none
}

test "a period includes both of its ends, on its weekdays only" {
  weekends = Period { first: march(6), last: march(13), weekdays: [:sat, :sun] }
  day = each(-1..=21)
  expect weekends.has(march(day)) == (day is 6 | 7 | 13)
  expect not weekends.has_night_of(stay(8, 13))
  expect weekends.has_night_of(stay(8, 14))
}
