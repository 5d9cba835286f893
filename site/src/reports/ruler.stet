// What's drawn along the date slider: the headcount, the days with changes, and the years.
import time
import ../rules/ledger { Ledger }
import ../rules/schema { Day, first_day, last_day }
import ./dates

// Returns each day on which anything changes, in order.
pub fn change_days(ledger: Ledger) -> List<Day> {
  var days = Set<Day>()
  for id in 0..ledger.records.size {
    for day in ledger.days_of(id) { days.add(day) }
  }

  days.map(day => day).sorted()
}

pub data Span { first: Day, last: Day }

// Covers today and every change, with a margin so that the slider can go beyond them.
pub fn span_of(days: [Day], today: Day) -> Span {
  first = min(days.first() else today, today)
  last = max(days.last() else today, today)
  margin = max(45, (last - first) / 30)
  Span { first: max(first - margin, first_day), last: min(last + margin, last_day) }
}

pub fn Span.percent(self, day: Day) -> F64 {
  (100.0 * F64(day - @first) / F64(@last - @first)).clamp(0.0, 100.0)
}

// Returns the years to label, each with its first day. A long span skips some.
pub fn Span.years(self) -> List<(Int, Day)> {
  (first, last) = (dates.date_of(@first).year, dates.date_of(@last).year)
  step = (last - first) / 8 + 1
  var years = List<(Int, Day)>()
  for year in first + 1..=last {
    if year % step == 0 {
      years.push((year, time.Date { year, month: 1, day: 1 }.day_number()))
    }
  }

  years
}

// Returns each day on which someone joins or leaves, with the headcount from then on.
pub fn headcounts(ledger: Ledger) -> List<(Day, Int)> {
  var gains = Map<Day, Int>()
  for person in ledger.ids(:person) {
    for entry in (ledger.timeline(person, :status) else continue).entries {
      if entry.value is :active { gains.get_or_insert(entry.day, 0) += 1 }
      if ledger.value_before(person, :status, entry.day) is :active {
        gains.get_or_insert(entry.day, 0) -= 1
      }
    }
  }

  var counts = List<(Day, Int)>()
  for day in gains.keys().sorted() { counts.push((day, (counts.last()?.1 else 0) + gains[day])) }
  counts
}

// Returns the outline of the headcount graph, in a box that's 100 by 100.
pub fn graph_path(counts: [(Day, Int)], span: Span) -> Text {
  peak = max(1, counts.map(it => it.1).max() else 0)
  var path = "M0 100"
  for (day, count) in counts {
    height = 90.0 * F64(count) / F64(peak)
    path.add(" H{span.percent(day).to_fixed(2)} V{(100.0 - height).to_fixed(1)}")
  }

  "{path} H100 V100"
}
