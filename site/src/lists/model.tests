// Brings drawn lists into drawn histories, and compares that with the README's rules done slowly.
import messages
import ../reports/names { field_text }
import ../rules/conflicts { first_clash }
import ../rules/directory { Directory }
import ../rules/fixtures { add, change, chief, cy, di, office, small_office, temporary }
import ../rules/ledger { Ledger }
import ../rules/managers { manager_of }
import ../rules/org { Org }
import ../rules/schema { Day, Field, Id, Kind, Value }
import ../rules/timeline { Entry }
import ./download { staff_list }
import ./plan { plan_for }
import ./preview { preview_of }
import ./sheet { Column, Row, Sheet }

with Intl = messages.English {}

// There are few days and texts, so that they often meet. Every import is for `today`.
const today: Day = 3
const final_day: Day = 8
const called: List<Text> = ["Ada", "Bo", "Cy", "Di", "di", "Eve"]
const titles: List<Text> = ["Chief", "Head", "Lead", "clerk", "Aide", ""]
const teams: List<Text> = ["Office", "office", "Office", "Lab", "Depot", ""]
const emails: List<Text> = ["", "", "a@x", "A@x", "b@x", "Bo"]
const bosses: List<Text> = ["", "Ada", "Ada", "Bo", "Di", "a@x"]

type Pick = Int where 0 <= it <= 5
type Date = Int where 1 <= it <= 5
type Stay = Int where 1 <= it <= 2
type What = name | email | position | leaving | return_ | closing | title | team | line | stand_in
data Step { what: What, date: Date, whom: Pick, pick: Pick, stay: Stay? }
type Steps = List<Step> where it.size <= 14
data Line { name: Pick, title: Pick, team: Pick, email: Pick, manager: Pick }
type Lines = List<Line> where 1 <= it.size <= 4
data Headings { position: Bool, department: Bool, email: Bool }

fn text_value(text: Str) -> Value {
  if text.is_empty() { :blank } else { :text(text) }
}

fn history(steps: Steps) -> Directory {
  var staff = small_office()
  add(edit staff, :position, "Lead", [(:reports_to, chief)])
  add(edit staff, :department, "Lab", [])
  add(edit staff, :person, "Eve", [], day: if steps.size % 3 == 0 { today + 1 } else { 0 })
  staff.record(change(1, cy, :status, :ended))
  (people, posts) = (staff.ledger.ids(:person), staff.ledger.ids(:position))
  for Step { what, date, whom, pick, stay } in steps {
    (person, post) = (people[whom % 5], posts[whom % 5])
    picked = posts.get(pick).map(it => Value.link(it)) else :blank
    edit_made: (Id, Field, Value) = match what {
      :name => (person, :name, :text(called[pick]))
      :email => (person, :email, text_value(emails[pick]))
      :position => (person, :position, picked)
      :leaving => (person, :status, :ended)
      :return_ => (person, :status, :active)
      :closing => (post, :status, :ended)
      :title => (post, :name, :text(titles[pick % 5]))
      :team => (post, :department, [Value.blank, :link(office), :link(10)][pick % 3])
      :line => (post, :reports_to, picked)
      :stand_in => (post, :stand_in, :link(people[pick % 5]))
    }

    (id, field, value) = edit_made
    if date < (staff.ledger.start_of(id) else 0) { continue }
    made = match stay {
      some(length) if field is not :status => temporary(date, date + length, id, field, value)
      else => change(date, id, field, value)
    }

    staff.record(made) catch _ { continue }
  }

  staff
}

fn sheet_of(lines: Lines, has: Headings, has_manager: Bool) -> Sheet {
  var rows = List<Row>()
  for at, line in lines {
    var row = Row { number: at + 2, cells: Map() }
    row.cells[:name] = called[line.name]
    if has.position { row.cells[:position] = titles[line.title] }
    if has.department { row.cells[:department] = teams[line.team] }
    if has.email { row.cells[:email] = emails[line.email] }
    if has_manager { row.cells[:manager] = bosses[line.manager] }
    rows.push(row)
  }

  Sheet { rows, skipped: [] }
}

fn has_text(ledger: Ledger, id: Id, field: Field, text: Str) -> Bool {
  field_text(ledger, id, field, max(today, ledger.start_of(id) else 0)).equals_no_case_ascii(text)
}

fn give(edit ledger: Ledger, id: Id, field: Field, value: Value) {
  if ledger.value(id, field, today) != value {
    ledger.enter(id, field, Entry { day: today, value })
  }
}

fn create(edit ledger: Ledger, kind: Kind, name: Str) -> Id {
  id = ledger.add(kind)
  give(edit ledger, id, :status, :active)
  give(edit ledger, id, :name, :text(name))
  id
}

fn people_with(ledger: Ledger, field: Field, text: Str, except: [Id]) -> List<Id> {
  all = ledger.ids(:person)
    .filter(id => not text.is_empty() and has_text(ledger, id, field, text) and not except.has(id))
  current = all.filter(id => ledger.is_active(id, today))
  if current.is_empty() { all } else { current }
}

// Returns false if the form would hold it back.
fn give_status(edit ledger: Ledger, id: Id, status: Value) -> Bool {
  next = ledger.records[id].timelines[Int(Field.status)].entries.first_where(it => it.day >= today)
  if next is some(it) and (it.day == today or it.value == status) { return false }
  give(edit ledger, id, :status, status)
  true
}

// Returns each row's person, or none if there's a problem.
fn model_people(edit ledger: Ledger, rows: [Row], is_whole: Bool) -> List<Id>? {
  before = copy ledger
  claimed = rows.flat_map(row => people_with(before, :email, row.text(:email), []))
  var people = List<Id>()
  for at, row in rows {
    (name, email) = (row.text(:name), row.text(:email))
    for other in rows[..at] {
      is_namesake = other.text(:name).equals_no_case_ascii(name)
      if other.text(:email).equals_no_case_ascii(email) and (is_namesake or email != "") {
        return none
      }
    }

    var found = people_with(before, :email, email, [])
    if found.is_empty() { found = people_with(before, :name, name, claimed) }
    id = if found.is_empty() { create(edit ledger, :person, name) } else { found[0] }
    if found.size > 1 or people.has(id) or ledger.value(id, :status, today) is :blank {
      return none
    }

    if not ledger.is_active(id, today) and not give_status(edit ledger, id, :active) { return none }
    for (column, field) in [(Column.name, Field.name), (Column.email, Field.email)] {
      cell = row.cells.get(column) else continue
      if not has_text(ledger, id, field, cell) { give(edit ledger, id, field, text_value(cell)) }
    }

    people.push(id)
  }

  for id in before.active(:person, today) {
    if is_whole and not people.has(id) and not give_status(edit ledger, id, :ended) { return none }
  }

  people
}

fn is_wanted(ledger: Ledger, post: Id, others: [Id], last: Day) -> Bool {
  range_of(today, last).any(day => others.any(id => ledger.position_held(id, day) == post))
}

fn range_of(first: Day, last: Day) -> List<Day> {
  List.filled_by(last - first + 1, n => Day(first + n))
}

fn model(before: Ledger, rows: [Row], is_whole: Bool) -> Ledger? {
  var ledger = copy before, choosers = List<Id>()
  people = try model_people(edit ledger, rows, is_whole)
  var settled = before.active(:person, today)
  for is_returning in [false, true] {
    for at, id in people {
      title = rows[at].cells.get(:position) else continue
      if before.is_active(id, today) == is_returning { continue }
      is_lost = is_returning
        and ledger.link(id, :position, today) is some(post)
        and (not ledger.is_active(post, today) or is_wanted(ledger, post, settled, today))
      if is_lost or not has_text(ledger, id, :position, title) {
        ledger.enter(id, :position, Entry { day: today, value: :blank })
        if not title.is_empty() { choosers.push(id) }
      }

      settled.push(id)
    }
  }

  for at, id in people {
    (title, team) = (rows[at].text(:position), rows[at].cells.get(:department))
    var department = Value.blank
    if team is some(name) and not name.is_empty() {
      found =
        ledger.ids(:department).first_where(it => has_text(ledger, it, :name, name)).map(it => it)
      department = :link(found else create(edit ledger, :department, name))
    }

    if choosers.has(id) {
      others = ledger.ids(:person).filter(other => other != id)
      free = ledger.active(:position, today)
        .first_where(
          post => has_text(ledger, post, :name, title)
            and (team is none or ledger.value(post, :department, today) == department)
            and not is_wanted(ledger, post, others, final_day)
        )
        .map(it => it)
      post = free else create(edit ledger, :position, title)
      give(edit ledger, id, :position, :link(post))
      if free is none and before.position_held(id, today) is some(old_post) {
        if team is none {
          give(edit ledger, post, :department, before.value(old_post, :department, today))
        }

        if not rows[at].cells.has(:manager) {
          give(edit ledger, post, :reports_to, before.value(old_post, :reports_to, today))
        }
      }
    }

    match ledger.link(id, :position, today) {
      some(post) => if team is not none { give(edit ledger, post, :department, department) }
      none => if department is not :blank { return none }
    }
  }

  if first_clash(ledger) is none { ledger } else { none }
}

test "an import's people, positions and departments are as in the model" (
  steps: Steps,
  lines: Lines,
  has: Headings,
  is_whole: Bool,
) {
  (staff, list) = (history(steps), sheet_of(lines, has, false))
  outcome = if plan_for(staff, list, today, is_whole) is :ready(made) {
    some(made.after.ledger)
  } else {
    none
  }

  expect outcome == model(staff.ledger, list.rows, is_whole)
}

test "managers change only reporting lines, and only those that they have to" (
  steps: Steps,
  lines: Lines,
  has: Headings,
) {
  (staff, list) = (history(steps), sheet_of(lines, has, true))
  :ready(made) = plan_for(staff, list, today, false) else return
  var expected = model(staff.ledger, list.rows, false) else panic("it's refused")
  (after, chart) = (made.after.ledger, Org.on(made.after, today))
  for person in made.listed.filter_map(it => it.person) {
    post = after.link(person, :position, today) else continue
    old_line = staff.ledger.value(post, :reports_to, today)
    if after.value(post, :reports_to, today) == old_line { continue }
    manager = manager_of(chart, person)?.person
    own = if manager is some(boss) { after.value(boss, :position, today) } else { :blank }
    give(edit expected, post, :reports_to, own)

    var without = copy made.after
    without.record(change(today, post, :reports_to, old_line)) catch _ { continue }
    expect manager_of(Org.on(without, today), person)?.person != manager
  }

  expect after == expected
}

// Only taking a position that was there already, or giving one up, can alter what a file leaves
// out.
test "whatever a file has no column for stays as it was, for everyone on the staff" (
  steps: Steps,
  lines: Lines,
  has_department: Bool,
  has_email: Bool,
  has_manager: Bool,
) {
  has = Headings { position: each(true, false), department: has_department, email: has_email }
  staff = history(steps)
  :ready(made) = plan_for(staff, sheet_of(lines, has, has_manager), today, false) else return
  (before, after) = (staff.ledger, made.after.ledger)
  for person in before.active(:person, today) {
    for (has_column, field) in [(has.position, Field.position), (has.email, Field.email)] {
      expect has_column or after.value(person, field, today) == before.value(person, field, today)
    }

    was = before.link(person, :position, today) else continue
    now = after.link(person, :position, today) else continue
    if now != was and now < staff.next_id() { continue }
    for (has_column, field) in [
      (has.department, Field.department),
      (has_manager, Field.reports_to),
    ] {
      expect has_column or after.value(now, field, today) == before.value(was, field, today)
    }
  }
}

test "the preview names each record and field that differs afterward, and no other" (
  steps: Steps,
  lines: Lines,
  has: Headings,
  has_manager: Bool,
  is_whole: Bool,
) {
  staff = history(steps)
  :ready(made) = plan_for(staff, sheet_of(lines, has, has_manager), today, is_whole) else return
  (before, after, shown) = (staff.ledger, made.after.ledger, preview_of(staff, made))
  for id, record in after.records {
    differing = Field.all.filter(
      it => after.timeline(id, it)?.entries != (before.timeline(id, it)?.entries else [])
    )
    (items, edits) = (shown.items.filter(it => it.id == id), shown.edits.filter(it => it.id == id))
    expect items.size == differing.count(field => field is :status)
    for at, field in differing.filter(field => field is not :status) {
      (was, now) = (field_text(before, id, field, today), field_text(after, id, field, today))
      if id >= staff.next_id() {
        expect "{items[0].name} {items[0].detail}".contains(now) and edits.is_empty()
      } else {
        expect edits[at].was.starts_with(if was.is_empty() { "none" } else { was })
        expect edits[at].now.starts_with(if now.is_empty() { "none" } else { now })
      }
    }

    expect edits.size <= differing.count(field => field is not :status)
  }
}

// It's refused only if two of the staff share an email, or share a name and have none.
test "a day's download never changes anything on that day" (
  steps: Steps,
  day: Date,
  is_whole: Bool,
) {
  staff = history(steps)
  if staff.ledger.active(:person, day).is_empty() { return }
  list = sheet.read(staff_list(staff, day))
  (known, mails) = (
    list.rows.map(it => it.text(:name).lower_ascii()),
    list.rows.map(it => it.text(:email).lower_ascii()),
  )
  keys = List.filled_by(known.size, at => if mails[at] == "" { known[at] } else { mails[at] })
  is_unclear = Set.of(keys).size < keys.size or mails.any(mail => known.has(mail))
  match plan_for(staff, list, day, is_whole) {
    :ready(made) => expect made.change.values.is_empty() and made.after == staff
    :stopped(_) => expect is_unclear
  }
}
