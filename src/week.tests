test "a day falls on its own weekday and no other, before 1970 and after" {
  (day, weekday) =
    each((-8, Weekday.wed), (-4, Weekday.sun), (0, Weekday.thu), (20_939, Weekday.sat))
  expect weekday_of(day) == weekday

  var only = no_weekday
  only[Int(weekday)] = true
  for later in 0..7 { expect falls_on(day + later, only) == (later == 0) }
}
