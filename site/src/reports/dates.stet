// Days as people read them.
import locale
import time
import ../rules/schema { Day }

pub fn date_of(day: Day) -> time.Date { time.Date.from_day_number(day) }

pub fn local_day() -> Day {
  now = Clock.now()
  (locale.local_date(now) else time.date(now)).day_number()
}

pub fn show(day: Day) -> Text { locale.date(date_of(day)) }

// While a year is being typed, a date field passes through years such as 0002 and 0020. So a date
// only counts once it's in this range.
pub const earliest = "1900-01-01"
pub const latest = "2199-12-31"

pub fn entered(date: time.Date?) -> Day? {
  typed = try date
  if 1900 <= typed.year <= 2199 { typed.day_number() } else { none }
}

// Says roughly how far a day is from today, as in "in 3 weeks".
pub fn distance(day: Day, today: Day) -> Text {
  days = (day - today).abs()
  length = match days {
    0 => return "today"
    1..=13 => days.with_noun("day", "days")
    14..=69 => ((days + 3) / 7).with_noun("week", "weeks")
    70..=699 => ((days * 12 + 182) / 365).with_noun("month", "months")
    else => ((days + 182) / 365).with_noun("year", "years")
  }

  if day < today { "{length} ago" } else { "in {length}" }
}

expect distance(1, 0) == "in 1 day" and distance(0, 20) == "3 weeks ago"
expect distance(365, 0) == "in 12 months" and distance(0, 1090) == "3 years ago"
