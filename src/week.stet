// The days of the week. They're in order from Thursday, because day 0, 1970-01-01, was one.

pub table Weekday | label: Str {
  thu             | "Thu"
  fri             | "Fri"
  sat             | "Sat"
  sun             | "Sun"
  mon             | "Mon"
  tue             | "Tue"
  wed             | "Wed"
}

// Some days of the week, each at its position in Weekday.
pub type Weekdays = [Bool; 7]

pub const every_weekday: Weekdays = [true; 7]
pub const no_weekday: Weekdays = [false; 7]

fn position_of(day: Int) -> Size { day.floor_mod(7) }

pub fn weekday_of(day: Int) -> Weekday { Weekday.all[position_of(day)] }

pub fn falls_on(day: Int, weekdays: Weekdays) -> Bool { weekdays[position_of(day)] }

pub fn union(a: Weekdays, b: Weekdays) -> Weekdays {
  claim every weekday in 0..7 { result[weekday] == (a[weekday] or b[weekday]) }

  var in_either = a
  for weekday in 0..7 { in_either[weekday] = a[weekday] or b[weekday] }
  in_either
}
