// The planner works in whole days, counted from 1 January 1970.
import time { Date }

pub const first_entered = 10_957  // 1 January 2000
pub const last_entered = 47_481   // 31 December 2099

// A day that someone can enter. The range catches a year that's mistyped, such as 2207.
pub type EnteredDay = Int
  where first_entered <= it <= last_entered, "must be in the years 2000 to 2099"

// This is later than any day in a plan. Cargo that has no way onward waits until then.
pub const forever = 2_000_000

pub type Day = Int where 0 <= it <= forever

const months: List<Text> = [
  "Jan", "Feb", "Mar", "Apr", "May", "Jun", "Jul", "Aug", "Sep", "Oct", "Nov", "Dec",
]

pub fn from_date(date: Date) -> EnteredDay? { EnteredDay.of(date.day_number()) }

pub fn to_date(day: Day) -> Date { Date.from_day_number(day) }

pub fn day_and_month(day: Day) -> Text {
  date = to_date(day)
  "{date.day} {months[date.month - 1]}"
}

pub fn long(day: Day) -> Text { "{day_and_month(day)} {to_date(day).year}" }

// Leaves out the year only if it's that of the planning date.
pub fn short(day: Day, today: Day) -> Text {
  if to_date(day).year == to_date(today).year { day_and_month(day) } else { long(day) }
}

pub fn count(days: Int) -> Text { days.with_noun("day", "days") }

// A run of days. It includes `from`, and stops just before `until`.
pub data Span { from: Day, until: Day }

pub fn Span.covers(self, day: Int) -> Bool {
  // Other claims are written in terms of this, so a slip here would change what they mean.
  claim result == (day >= @from and day <= @until - 1)

  @from <= day < @until
}

// Whether it lasts until this day or later.
pub fn Span.reaches(self, day: Int) -> Bool { day < @until }

pub fn Span.length(self) -> Int { @until - @from }

// The days that both cover, or none if there aren't any.
pub fn Span.overlap(self, other: Span) -> Span? {
  both = Span { from: max(@from, other.from), until: min(@until, other.until) }
  if both.from < both.until { both } else { none }
}

// Names the first and the last day that the span covers.
pub fn Span.dates(self, today: Day) -> Text {
  require @from < @until

  if @until == forever { return "{short(@from, today)} onward" }
  last = @until - 1
  (start, end) = (to_date(@from), to_date(last))
  if start.year != end.year { return "{long(@from)} – {long(last)}" }
  if start.month != end.month { return "{day_and_month(@from)} – {short(last, today)}" }
  if start.day != end.day { return "{start.day}–{short(last, today)}" }
  short(last, today)
}
