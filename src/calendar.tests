import zone

test "a date is written as the calendar has it" (day: time.DayNumber) {
  expect date_text(day) == zone.format("%a %Y-%m-%d", time.Date.from_day_number(day).start_of_day())
}

test "a date outside the years 0 to 9999 is still exact" {
  expect date_text(2_932_896) == "Fri 9999-12-31"
  expect date_text(2_932_897) == "Sat +10000-01-01"
  expect date_text(-719_528) == "Sat 0000-01-01"
  expect date_text(-719_529) == "Fri -0001-12-31"
}

test "a date is read as the day that it's written for" (day: time.DayNumber) {
  expect parse_day(date_text(day)[4..]) == some(day)
}
