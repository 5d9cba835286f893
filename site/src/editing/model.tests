// Edits one field at random, and compares it with a plain list of the changes that were entered.
import json
import messages
import ../reports/dates
import ../rules/directory { Directory }
import ../rules/fixtures {
  ada, add, bo, change, chief, clerk, cy, di, lead, office, porter, small_office,
}
import ../rules/ledger { Spot }
import ../rules/schema { Day, Field, Id, Kind, Value }
import ./draft { Draft }
import ./hints
import ./objections { problem_with }

with Intl = messages.English {}

// There are few days and values, so that changes often meet.
type Date = Int where 1 <= it <= 6
type Length = Int where 1 <= it <= 4
type Choice = Int where 0 <= it <= 2
type Which = Int where 0 <= it <= 3  // This counts back from the latest change.

type Step =
  | lasting(Date, Choice)
  | temporary(Date, Length, Choice)
  | remove(Which)
  | remove_end(Which)
  | move_start(Which, Date)
  | move_end(Which, Date)  // This gives a lasting change its first end.

const final_day: Day = 11
const depot: Id = 9

// From this day Cy is Porter and Lead reports to Clerk, so Di can't be Porter, and Clerk can't
// report to Lead. Each of those is its field's last choice.
const barred_from: Day = 7

data Subject { kind: Kind, id: Id, field: Field }

// Every field of every kind of record.
fn subjects() -> List<Subject> {
  [(Kind.person, di), (Kind.position, clerk), (Kind.department, office)].flat_map(
    ((kind, id)) => kind.fields().map(field => Subject { kind, id, field })
  )
}

fn Subject.value(self, choice: Choice) -> Value {
  values: List<Value> = match @field {
    :position => [:link(clerk), :blank, :link(porter)]
    :reports_to => [:link(chief), :blank, :link(lead)]
    :department => [:link(office), :blank, :link(depot)]
    :stand_in => [:blank, :link(ada), :link(bo)]
    :name => [:text("One"), :text("Two"), :text("Three")]
    else => [:text("One"), :blank, :text("Three")]
  }

  values[choice]
}

fn Subject.start(self) -> Directory {
  var staff = small_office()
  add(edit staff, :department, "Depot", [])
  add(edit staff, :position, "Porter", [])
  staff.record(change(0, clerk, :reports_to, :link(chief)))
  staff.record(change(barred_from, lead, :reports_to, :link(clerk)))
  staff.record(change(barred_from, cy, :position, :link(porter)))
  staff.record(change(0, @id, @field, @value(0)))
  staff
}

fn Subject.enter(self, edit staff: Directory, entered: Entered) {
  var form = Draft { kind: @kind, intent: :change(@id), until: entered.end }
  form.entered[@field] = @value(entered.choice)
  staff.record(form.to_change(staff.ledger, entered.start))
}

// The model is a list of these, in the order that they were entered.
data Entered { start: Day, end: Day?, choice: Choice }

fn Entered.stop(self) -> Int { @end else final_day + 1 }

// This is the latest-starting change that has begun and hasn't ended. Of two, it's the second.
fn showing(model: [Entered], day: Day) -> Entered {
  var found = Entered { start: 0, end: none, choice: 0 }
  for entered in model {
    if found.start <= entered.start <= day < entered.stop() { found = entered }
  }

  found
}

// A change is gone once a second one of the same day lasts at least as long.
fn is_replaced(model: [Entered], at: Int) -> Bool {
  model[at + 1..].any(it => it.start == model[at].start and it.stop() >= model[at].stop())
}

fn place_of(model: [Entered], which: Which) -> Int? {
  if model.is_empty() { none } else { model.size - 1 - which % model.size }
}

// Returns none for a step that's refused, or has nothing to work on.
fn model_step(subject: Subject, take model: List<Entered>, step: Step) -> List<Entered>? {
  match step {
    :lasting(start, choice) | :temporary(start, _, choice) => {
      was = showing(model, start)
      if was.choice != choice or was.end is not none {
        model.push(Entered { start, end: step.end(), choice })
      }
    }
    :remove(which) => _ = model.remove(try place_of(model, which))
    :move_start(which, to) => {
      at = try place_of(model, which)
      moved = model.remove(at)
      if to >= moved.stop() or (to != moved.start and model.any(it => it.start == to)) {
        return none
      }

      model.insert(at, Entered { ..moved, start: to })
    }
    :remove_end(which) | :move_end(which, _) => {
      at = try place_of(model, which)
      if model[at].end is none and step is :remove_end(_) { return none }
      model[at].end = step.end()
      if model[at].stop() <= model[at].start or is_replaced(model, at) { return none }
    }
  }

  for at in reverse 0..model.size {
    if is_replaced(model, at) { _ = model.remove(at) }
  }

  for day in barred_from..=final_day {
    if subject.field is :position | :reports_to and showing(model, day).choice == 2 { return none }
  }

  model
}

fn Step.end(self) -> Day? {
  match self {
    :temporary(start, length, _) => start + length
    :move_end(_, to) => to
    else => none
  }
}

fn is_accepted(subject: Subject, edit staff: Directory, model: [Entered], step: Step) -> Bool {
  match step {
    :lasting(start, choice) | :temporary(start, _, choice) =>
      subject.enter(edit staff, Entered { start, end: step.end(), choice })
    :remove(which) | :remove_end(which) | :move_start(which, _) | :move_end(which, _) => {
      entered = model[place_of(model, which) else return false]
      spot = Spot { id: subject.id, field: subject.field, day: entered.start, until: entered.end }
      match step {
        :move_start(_, to) => staff.move([spot], to)
        :move_end(_, to) => staff.move([], to, ends: [spot])
        :remove_end(_) => staff.erase([], ends: [spot])
        else => staff.erase([spot])
      }
    }
  } catch _ {
    return false
  }

  true
}

// Takes the steps in both, and compares them on every day after each one.
fn after_steps(subject: Subject, steps: [Step]) -> Directory {
  var staff = subject.start(), model = List<Entered>()
  for step in steps {
    expected = model_step(subject, model, step)
    expect is_accepted(subject, edit staff, model, step) == (expected is not none)
    model = expected else model
    for day in 0..=final_day {
      expect staff.ledger.value(subject.id, subject.field, day)
        == subject.value(showing(model, day).choice)
    }
  }

  staff
}

fn subject_for(number: u8) -> Subject {
  all = subjects()
  all[Int(number) % all.size]
}

test "a field shows the latest change that has begun and hasn't ended" (
  number: u8,
  steps: List<Step>,
) {
  staff = after_steps(subject_for(number), steps)
  expect json.try_decode<Directory>(json.encode(staff)) == staff
}

test "once a temporary change is over, it's as if it had never been entered" (
  before: List<Step>,
  stay: (Date, Length, Choice),
  since: (Date, Length?, Choice),
) {
  subject = Subject { kind: :person, id: di, field: :location }
  var without = after_steps(subject, before), staff = copy without
  end: Day = stay.0 + stay.1
  subject.enter(edit staff, Entered { start: stay.0, end, choice: stay.2 })

  next = Entered {
    start: since.0,
    end: since.1.map(length => Day(since.0 + length)),
    choice: since.2,
  }

  subject.enter(edit staff, next)
  subject.enter(edit without, next)
  for day in end..=final_day {
    expect staff.ledger.value(di, :location, day) == without.ledger.value(di, :location, day)
  }
}

test "a form is saved just if that records something, and the end that was typed" (
  number: u8,
  before: List<Step>,
  choice: Choice?,
  length: Length?,
  has_note: Bool,
) {
  subject = subject_for(number)
  saved = after_steps(subject, before)
  for start in 1..=6 {
    until = length.map(it => Day(start + it))
    var staff = copy saved
    var form = Draft { kind: subject.kind, intent: :change(subject.id), until }
    if choice is some(chosen) { form.entered[subject.field] = subject.value(chosen) }
    if has_note { form.note = "Audit" }
    staff.record(form.to_change(staff.ledger, start)) catch _ { continue }
    has_end =
      until is none or staff.ledger.starting(subject.id, subject.field, start)?.until == until
    expect (problem_with(form, saved.ledger, start) is none) == (staff != saved and has_end)
  }
}

test "the form names every value that saving it would erase" (before: List<Step>, length: Length?) {
  saved = after_steps(Subject { kind: :person, id: di, field: :location }, before)
  for start in 1..=6 {
    (value, until) = (Value.text("New"), length.map(it => Day(start + it)))
    spot = Spot { id: di, field: :location, day: start, until }
    said = hints.reach_of(saved.ledger, spot, value)
    var staff = copy saved, form = Draft { kind: :person, intent: :change(di), until }
    form.entered[:location] = value
    staff.record(form.to_change(staff.ledger, start))
    for entry in saved.ledger.records[di].timelines[Int(Field.location)].entries {
      if staff.ledger.entry(Spot { ..spot, day: entry.day, until: entry.until }) == entry {
        continue
      }

      named: Text = if entry.value is :text(text) { "“{text}”" } else { "blank" }
      expect said.contains("Replaces {named}") or said.contains("Also replaces {named}")
    }
  }
}

test "the form names just the days on which a new value will go and come back" (
  before: List<Step>,
  start: Date,
  length: Length?,
) {
  var staff = after_steps(Subject { kind: :person, id: di, field: :location }, before)
  (value, until) = (Value.text("New"), length.map(it => Day(start + it)))
  said = hints.reach_of(staff.ledger, Spot { id: di, field: :location, day: start, until }, value)

  var form = Draft { kind: :person, intent: :change(di), until }
  form.entered[:location] = value
  staff.record(form.to_change(staff.ledger, start))
  for day in start + 1..=final_day {
    was_shown = staff.ledger.value(di, :location, day - 1) == value
    is_shown = staff.ledger.value(di, :location, day) == value
    expect said.contains(dates.show(day)) == (is_shown != was_shown)
    expect said.contains("comes back on {dates.show(day)}") == (is_shown and not was_shown)
  }
}
