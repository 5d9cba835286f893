// Who each row of a staff list is, and so who joins, returns and leaves.
import unicode { name_key }
import ../editing/status { status_problem }
import ../reports/dates
import ../reports/names { name_of }
import ../rules/ledger { Ledger }
import ../rules/schema { Day, Field, Id, Value }
import ./lookup { Lookup }
import ./sheet { Column, Row }
import ./work { Work }

// `person` is none if the row has a problem with who it is.
pub data Listed { row: Row, person: Id? }

// Rows that share any of these are one person.
type Identity = known(Id) | email(Text) | name_alone(Text)

const own_fields: List<(Column, Field)> = [
  (:name, :name), (:location, :location), (:email, :email), (:phone, :phone),
]

pub fn settle_people(edit work: Work, rows: [Row], is_whole: Bool) -> List<Listed> {
  claim result.size == rows.size and every at, row in rows { identical(result[at].row, row) }

  meanings = meanings_of(rows, work.before, work.day())
  var listed = List<Listed>(), first_with = Map<Identity, Int>(), twins = Map<Int, List<Row>>()
  for at, row in rows {
    listed.push(Listed { row, person: none })
    if row.text(:name).is_empty() {
      work.report([row.number], "There's no name.")
    } else if meanings[at].ids.size > 1 {
      work.report([row.number], meanings[at].doubt)
    } else {
      known = meanings[at].ids.first().map(id => id)
      identities = identities_of(row, known)
      first = identities.filter_map(it => first_with.get(it).map(found => found)).min() else at
      for identity in identities { _ = first_with.get_or_insert(identity, first) }
      twins.get_or_insert(first, []).push(row)
      if first == at { listed[at].person = enroll(edit work, row, known) }
    }
  }

  for _, group in twins {
    if group.size > 1 {
      work.report(group.map(row => row.number), why_one_person(group))
    }
  }

  if is_whole {
    dismiss_all_but(edit work, Set.of(meanings.flat_map(meaning => meaning.ids)))
  }

  listed
}

// The people whom a row could be, and what to say if there are several.
data Meaning { ids: List<Id>, doubt: Text }

fn meanings_of(rows: [Row], ledger: Ledger, day: Day) -> List<Meaning> {
  by_email = Lookup(ledger, ledger.ids(:person), :email, day)
  by_name = Lookup(ledger, ledger.ids(:person), :name, day)
  owners = rows.map(row => staff_first(by_email.all(row.text(:email)), ledger, day))
  claimed = Set.of(owners.flat_map(ids => ids))
  List.filled_by(rows.size, at => {
    (name, email) = (rows[at].text(:name), rows[at].text(:email))
    if not owners[at].is_empty() {
      return Meaning { ids: owners[at], doubt: "Several people have the email “{email}”." }
    }

    Meaning {
      ids: staff_first(by_name.all(name).filter(id => not claimed.has(id)), ledger, day),
      doubt: "“{name}” could mean several people. They need different emails, here and in the directory.",
    }
  })
}

fn staff_first(people: [Id], ledger: Ledger, day: Day) -> List<Id> {
  on_staff = people.filter(id => ledger.is_active(id, day))
  if on_staff.is_empty() { people } else { on_staff }
}

fn identities_of(row: Row, known: Id?) -> List<Identity> {
  (name, email) = (name_key(row.text(:name)), name_key(row.text(:email)))
  var identities: List<Identity> = [
    if email.is_empty() { :name_alone(name) } else { :email(email) },
  ]
  if known is some(id) { identities.push(:known(id)) }
  identities
}

// Rows with different emails can only be one person by matching the same name in the directory.
fn why_one_person(rows: [Row]) -> Text {
  name = rows[0].text(:name)
  remedy = if Set.of(rows.map(row => name_key(row.text(:email)))).size == rows.size {
    "If they're namesakes, first give {name} the right email in the directory."
  } else {
    "Namesakes need different emails."
  }

  "These are one person, {name}. {remedy}"
}

// Puts a row's person on the staff, with the details that are their own.
fn enroll(edit work: Work, row: Row, known: Id?) -> Id? {
  day = work.day()
  id = known else work.add(:person, row.text(:name))
  if work.before.start_of(id) is some(start) and start > day {
    name = name_of(work.before, id, day)
    work.report([row.number], "{name} only starts on {dates.show(start)}.")
    return none
  }

  if work.value(id, :status) is :ended { change_status(edit work, id, :active, [row.number]) }
  for (column, field) in own_fields {
    work.set_text(id, field, row.cells.get(column) else continue)
  }

  id
}

fn dismiss_all_but(edit work: Work, listed: Set<Id>) {
  for id in work.before.active(:person, work.day()) {
    if not listed.has(id) { change_status(edit work, id, :ended, []) }
  }
}

// A leaving or a return is held back just when its form would be.
fn change_status(edit work: Work, id: Id, status: Value, rows: [Int]) {
  if status_problem(work.before, id, status, work.day()) is some(problem) {
    work.report(rows, problem)
  }

  work.set(id, :status, status)
}
