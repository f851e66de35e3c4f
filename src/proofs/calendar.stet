// Why the library's dates, which only have the years 0 to 9999, are enough for any year.
part of calendar

spec fn from_library(date: time.Date) -> Date {
  Date { year: date.year, month: date.month, day: date.day }
}

proof fn agrees_with_library(date: time.Date) {
  claim from_library(date).is_real() and from_library(date).number() == time.epoch_day(date)
  claim from_library(date).spelling() == time.date_text(date)
}

proof fn repeats_every_400_years(date: Date, times: Int) {
  require date.is_real()
  claim Date { ..date, year: date.year + 400 * times }.is_real()
  claim Date { ..date, year: date.year + 400 * times }.number()
    == date.number() + times * days_in_400_years
}
