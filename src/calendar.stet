// Turns dates into day numbers, which count from 1970-01-01, and back.
part proofs/calendar

import time
import ./plan { Days }
import ./week { Weekday, weekday_of }

const days_in_400_years = 146_097

// A date in the Gregorian calendar, in any year at all.
pub spec data Date { year: Int, month: Int, day: Int }

pub spec fn is_leap(year: Int) -> Bool {
  year.floor_mod(4) == 0 and (year.floor_mod(100) != 0 or year.floor_mod(400) == 0)
}

pub spec fn month_length(year: Int, month: Int) -> Int {
  match month {
    2 => if is_leap(year) { 29 } else { 28 }
    4 | 6 | 9 | 11 => 30
    else => 31
  }
}

pub spec fn Date.is_real(self) -> Bool {
  1 <= @month <= 12 and 1 <= @day <= month_length(@year, @month)
}

// `numbers_count_days` proves that this formula is right.
pub spec fn Date.number(self) -> Int {
  leap_years = (@year + 3).floor_div(4) - (@year + 99).floor_div(100) + (@year + 399).floor_div(400)
  before_month = [0, 31, 59, 90, 120, 151, 181, 212, 243, 273, 304, 334].get(@month - 1) else 0
  leap_day = if @month > 2 and is_leap(@year) { 1 } else { 0 }
  365 * @year + leap_years + before_month + leap_day + @day - 719_529
}

pub spec fn Date.next(self) -> Date {
  if @day < month_length(@year, @month) { return Date { ..self, day: @day + 1 } }
  if @month < 12 { return Date { year: @year, month: @month + 1, day: 1 } }
  Date { year: @year + 1, month: 1, day: 1 }
}

pub proof fn numbers_count_days(date: Date) {
  require date.is_real()
  claim Date { year: 1970, month: 1, day: 1 }.number() == 0
  claim date.next().is_real() and date.next().number() == date.number() + 1
}

// YYYY-MM-DD, with a sign if the year isn't from 0 to 9999.
pub spec fn Date.spelling(self) -> [u8] {
  year = if @year < 0 {
    "-" + zero_padded(-@year, 4)
  } else if @year > 9999 {
    "+" + zero_padded(@year, 4)
  } else {
    zero_padded(@year, 4)
  }

  year + "-" + zero_padded(@month, 2) + "-" + zero_padded(@day, 2)
}

// Day 0 was a Thursday.
pub spec fn weekday_name(day: Int) -> [u8] {
  match day.floor_mod(7) {
    0 => "Thu"
    1 => "Fri"
    2 => "Sat"
    3 => "Sun"
    4 => "Mon"
    5 => "Tue"
    else => "Wed"
  }
}

// True if the text is this day's weekday and date.
pub spec fn shows_day(text: [u8], day: Int) -> Bool {
  any date: Date {
    date.is_real() and date.number() == day and text == weekday_name(day) + " " + date.spelling()
  }
}

// True if the word is this day's date, in a year that a plan may name.
pub spec fn names_day(word: [u8], day: Int) -> Bool {
  any date: Date {
    date.is_real() and date.number() == day and 0 <= date.year <= 9999 and word == date.spelling()
  }
}

pub fn parse_day(word: [u8]) -> Days? {
  claim if result is some(day) { names_day(word, day) }
  claim every day: Int {
    if names_day(word, day) { result is some(found) and found == day }
  }

  claim never panics
  claim terminates

  date = try time.Date.parse(word)
  proof agrees_with_library(date)
  date.day_number()
}

// Reads a weekday's name in lower case.
pub fn parse_weekday(word: Str) -> Weekday? {
  claim every day in 0..7 {
    (result is some(found) and Int(found) == day) == (word == weekday_name(day).lower_ascii())
  }

  claim never panics
  claim terminates

  Weekday.from_name(word)
}

// Gaps can add up to a day outside a Date's years. The calendar repeats every 400 years, so any day
// is written by way of its twin in the 400 years from 1970.
pub fn date_text(day: Int) -> Text {
  claim shows_day(result, day)
  claim never panics
  claim terminates

  twin = time.Date.from_day_number(day.floor_mod(days_in_400_years))
  year = twin.year + 400 * day.floor_div(days_in_400_years)
  sign = if year < 0 { "-" } else if year > 9999 { "+" } else { "" }
  weekday = weekday_of(day).label
  text = "{weekday} {sign}{year.abs().zero_pad(4)}-{twin.month.zero_pad(2)}-{twin.day.zero_pad(2)}"
  proof time.date_round_trip_from_day(day.floor_mod(days_in_400_years))
  proof agrees_with_library(twin)
  proof repeats_every_400_years(from_library(twin), day.floor_div(days_in_400_years))
  prove weekday == weekday_name(day)
  text
}
