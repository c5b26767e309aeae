// Ranges of builds, by their dates.
import time { Date, YearMonth }

// Both ends are included.
pub data Range { first: Date, last: Date } where first <= last

pub const all_time = Range {
  first: Date { year: 0, month: 1, day: 1 },
  last: Date { year: 9999, month: 12, day: 31 },
}

pub fn day(date: Date) -> Range { Range { first: date, last: date } }

pub fn month_of(date: Date) -> Range {
  Range { first: date.year_month().first_day(), last: date.year_month().last_day() }
}

pub fn year_of(date: Date) -> Range {
  Range {
    first: Date { year: date.year, month: 1, day: 1 },
    last: Date { year: date.year, month: 12, day: 31 },
  }
}

pub fn Range.has(self, date: Date) -> Bool { @first <= date and date <= @last }

pub Range is Shown, FromText {
  misfit = "must be a day, a month or a year, or two in order, as in 2025-11..2026-01-15"

  fn text(self) -> Text {
    if @first == @last { "{@first}" } else { "{@first}..{@last}" }
  }

  fn read(text: Str) -> Range? {
    (start, some(end)) = text.cut_text("..") else return parse_period(text)
    first = (try parse_end(start)).first
    last = (try parse_end(end)).last
    if first <= last { Range { first, last } } else { none }
  }
}

// An end that's left out is open.
fn parse_end(text: Str) -> Range? {
  if text.is_empty() { all_time } else { parse_period(text) }
}

fn parse_period(text: Str) -> Range? {
  if Date.parse(text) is some(date) { return day(date) }
  if YearMonth.parse(text) is some(month) { return month_of(month.first_day()) }
  year_of(try Date.parse("{text}-01-01"))
}

test "a range is made of days, months and years" {
  expect Range.read("2024-02-29")?.text() == "2024-02-29"
  expect Range.read("2024-02")?.text() == "2024-02-01..2024-02-29"
  expect Range.read("2024")?.text() == "2024-01-01..2024-12-31"
  expect Range.read("2023-11..2024")?.text() == "2023-11-01..2024-12-31"
  expect Range.read("2024-03-05..")?.text() == "2024-03-05..9999-12-31"
  expect Range.read("..") == all_time
}

test "an impossible or backward range is refused" {
  expect Range.read(each("", "24", "2023-02-29", "2024-13", "2024..2023", "2020..2021..2022"))
    is none
}

test "a range includes both of its ends" (range: Range) {
  expect range.has(range.first) and range.has(range.last)
  expect Range.read("{range}") == range
  if range.first.plus_days(-1) is some(before) { expect not range.has(before) }
  if range.last.plus_days(1) is some(after) { expect not range.has(after) }
}
