// Which position each row of a staff list gets, and in which department.
import ../rules/ledger { Ledger }
import ../rules/schema { Day, Field, Id, Value }
import ../rules/timeline { Entry }
import ./lookup { Lookup, is_same }
import ./people { Listed }
import ./sheet { Column, Row }
import ./work { Work }

pub fn settle_positions(edit work: Work, listed: [Listed]) {
  vacate(edit work, listed)
  day = work.day()
  var ledger = work.outcome()

  // Someone with no position for a while won't go back to their old one if they choose now.
  for Listed { row, person } in listed {
    if position_of(work, person) is not none or row.text(:position).is_empty() { continue }
    ledger.enter(person else continue, :position, Entry { day, value: :blank })
  }

  titles = Lookup(ledger, ledger.active(:position, day), :name, day)
  var departments = Lookup(ledger, ledger.active(:department, day), :name, day)
  var holders = holders_from(ledger, day)
  for Listed { row, person } in listed {
    (title, kept) = (row.text(:position), position_of(work, person))
    if kept is none and title.is_empty() {
      is_certain = person is not none or row.cells.has(:position)
      if is_certain and not row.text(:department).is_empty() {
        work.report([row.number], "There's a department, but no position to put in it.")
      }

      continue
    }

    department = department_for(edit work, edit departments, row, kept)
    id = person else continue
    position = kept
      else titles.all(title).first_where(it => {
        is_free = holders.get(it)?.all(holder => holder == id) else true
        is_free and (department is none or department == work.value(it, :department))
      })
      else add_position(edit work, row, id)

    holders.get_or_insert(position, []).push(id)
    work.set(id, :position, :link(position))
    if department is some(value) { work.set(position, :department, value) }
  }
}

// The position that the person held before the import fills in for the columns that are missing.
fn add_position(edit work: Work, row: Row, person: Id) -> Id {
  (position, day) = (work.add(:position, row.text(:position)), work.day())
  former = work.before.position_held(person, day) else return position
  for (column, field) in [
    (Column.department, Field.department),
    (Column.manager, Field.reports_to),
  ] {
    if not row.cells.has(column) {
      work.set(position, field, work.before.value(former, field, day))
    }
  }

  position
}

pub fn position_of(work: Work, person: Id?) -> Id? { work.value(try person, :position).target() }

// Takes away every position that isn't kept, before anyone chooses, so that people can swap.
fn vacate(edit work: Work, listed: [Listed]) {
  day = work.day()
  var returning = List<Id>()
  for Listed { row, person } in listed {
    (id, title) = (person else continue, row.cells.get(:position) else continue)
    if not is_same(title, work.text(id, :position)) { work.set(id, :position, :blank) }
    if not work.before.is_active(id, day) { returning.push(id) }
  }

  // While someone was away, their position may have been closed or given to another.
  staying = work.before.active(:person, day).filter(id => work.value(id, :status) is :active)
  var taken = Set.of(staying.filter_map(id => position_of(work, id)))
  for id in returning {
    former = position_of(work, id) else continue
    if taken.has(former) or not work.before.is_active(former, day) {
      work.set(id, :position, :blank)
    } else {
      _ = taken.add(former)
    }
  }
}

// Returns those who hold each position on this day, or on any later one.
fn holders_from(ledger: Ledger, first: Day) -> Map<Id, List<Id>> {
  var holders = Map<Id, List<Id>>()
  for person in ledger.ids(:person) {
    for day in ledger.days_of(person).map(day => max(day, first)) {
      holders.get_or_insert(ledger.position_held(person, day) else continue, []).push(person)
    }
  }

  holders
}

// Returns none if the row doesn't say which department it is.
fn department_for(edit work: Work, edit departments: Lookup, row: Row, kept: Id?) -> Value? {
  name = try row.cells.get(:department)
  if kept is some(position) and is_same(name, work.text(position, :department)) {
    return work.value(position, :department)
  }

  if name.is_empty() { return :blank }
  match departments.all(name) {
    [only] => :link(only)
    [] => {
      id = work.add(:department, name)
      departments.add(name, id)
      :link(id)
    }
    else => {
      work.report([row.number], "“{name}” could mean several departments. Rename one of them.")
      none
    }
  }
}
