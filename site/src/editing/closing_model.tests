// Closes Lead in drawn histories, and compares the outcome with a plain table of who reports where.
import messages
import ../rules/directory { Directory }
import ../rules/fixtures {
  add, change, chief, clerk, cook, cy, head, lead, porter, small_office, temporary,
}
import ../rules/schema { Day, Id, Value }
import ./draft { Destination, Draft, Ending }
import ./objections { problem_with }
import ./status { status_problem }

with Intl = messages.English {}

const positions: List<Id> = [chief, head, lead, clerk, cook, porter]
const final_day: Day = 10

// There are few days and positions, so that changes often meet.
type Date = Int where 1 <= it <= 6
type Length = Int where 1 <= it <= 3
type Post = Int where 0 <= it <= 5

type Step =
  | line(Date, Length?, Post, boss: Post?)
  | close(Date, Post)
  | reopen(Date, Post)
  | loan(Date, Length, Post)

type Steps = List<Step> where it.size <= 12

// It starts with Clerk and Cook under a vacant Lead, and Porter under Cook.
fn after_steps(steps: [Step]) -> Directory {
  var staff = small_office()
  staff.record(change(1, cy, :status, :ended))
  add(edit staff, :position, "Cook", [(:reports_to, lead)])
  add(edit staff, :position, "Porter", [(:reports_to, cook)])
  for step in steps {
    staff.record(match step {
      :line(day, length, post, boss) => {
        value = boss.map(it => Value.link(positions[it])) else :blank
        match length {
          some(days) => temporary(day, day + days, positions[post], :reports_to, value)
          none => change(day, positions[post], :reports_to, value)
        }
      }
      :loan(day, days, post) =>
        temporary(day, day + days, positions[post], :reports_to, :link(lead))
      :close(day, post) => change(day, positions[post], :status, :ended)
      :reopen(day, post) => change(day, positions[post], :status, :active)
    }) catch _ {
      continue
    }
  }

  staff
}

data Closing { day: Day, back: Day?, reports: List<Id>, boss: Id? }

// Whether a report would have gone back to another boss by this day, leaving out its later changes.
fn has_gone_back(before: Directory, closing: Closing, id: Id, by: Day) -> Bool {
  var line = copy (before.ledger.timeline(id, :reports_to) else panic("it's a position"))
  for later in closing.day + 1..=final_day { line.erase(later, later, none) }
  for day in closing.day..=by {
    if line.value(day) != Value.link(lead) { return true }
  }

  false
}

// Returns each position's boss on one day. A move gives way to a change that starts after it.
fn bosses_on(before: Directory, closing: Closing, day: Day) -> Map<Id, Id?> {
  Map.of(positions, id => {
    since = before.ledger.in_force(id, :reports_to, day)?.day else 0
    is_moved = closing.reports.has(id)
      and since <= closing.day <= day < (closing.back else final_day + 1)
      and not has_gone_back(before, closing, id, day)
    (id, if is_moved { closing.boss } else { before.ledger.link(id, :reports_to, day) })
  })
}

fn is_open(before: Directory, closing: Closing, id: Id, day: Day) -> Bool {
  since = before.ledger.in_force(id, :status, day)?.day else 0
  is_closed = id == lead and since <= closing.day <= day < (closing.back else final_day + 1)
  before.ledger.is_active(id, day) and not is_closed
}

fn breaks_a_rule(before: Directory, closing: Closing, day: Day) -> Bool {
  bosses = bosses_on(before, closing, day)
  for id, boss in bosses {
    above = boss else continue
    if is_open(before, closing, id, day) and not is_open(before, closing, above, day) {
      return true
    }

    var reached = boss
    for _ in positions { reached = bosses[reached else break] }
    if reached is not none { return true }
  }

  false
}

fn is_saved(edit staff: Directory, form: Draft, day: Day) -> Bool {
  made = form.to_change(staff.ledger, day)
  match form.ending.returns_on {
    some(back) => staff.record_absence(made, lead, back)
    none => staff.record(made)
  } catch _ {
    return false
  }

  true
}

test "a closing moves just its reports, or else breaks a rule and saves nothing" (
  steps: Steps,
  length: Length?,
  chosen: Post?,
) {
  before = after_steps(steps)
  ledger = before.ledger
  target = chosen.map(it => positions[it])
  for start in 1..=6 {
    for destination in [Destination.its_boss, :picked(target)] {
      back = length.map(it => Day(start + it))
      ending = Ending { returns_on: back, destination }
      form = Draft { kind: :position, intent: :end(lead), ending }
      untimely = status_problem(ledger, lead, :ended, start, returns_on: back)
      expect problem_with(form, ledger, start) == untimely
      if untimely is not none { continue }
      closing = Closing {
        day: start,
        back,
        reports: positions.filter(
          id => ledger.is_active(id, start) and ledger.link(id, :reports_to, start) == lead
        ),
        boss: if destination is :its_boss { ledger.link(lead, :reports_to, start) } else { target },
      }

      expect form.reports(ledger, start) == closing.reports
      var staff = copy before
      days = List.filled_by(final_day + 1, day => Day(day))
      is_refused = days.any(day => breaks_a_rule(before, closing, day))
      expect is_saved(edit staff, form, start) != is_refused
      if is_refused {
        expect staff == before
        continue
      }

      for day in days {
        for id, boss in bosses_on(before, closing, day) {
          expect staff.ledger.link(id, :reports_to, day) == boss
          expect staff.ledger.is_active(id, day) == is_open(before, closing, id, day)
        }
      }
    }
  }
}
