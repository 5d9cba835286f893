import ./schema { Kind, Value }
import ./timeline { Entry }

fn set(edit ledger: Ledger, id: Id, field: Field, day: Day, value: Value) {
  ledger.put(id, field, Entry { day, value })
}

// Records 0 to 2 are positions and 3 and 4 are people. They all start on day 0.
fn small_ledger() -> Ledger {
  var ledger = Ledger()
  for kind in [Kind.position, :position, :position, :person, :person] {
    id = ledger.add(kind)
    set(edit ledger, id, :status, 0, :active)
    set(edit ledger, id, :name, 0, :text("Record {id}"))
  }

  ledger
}

test "a loop is found on the day that its last link takes effect" {
  var ledger = small_ledger()
  set(edit ledger, 0, :reports_to, 900, :link(2))
  set(edit ledger, 1, :reports_to, 10, :link(0))
  expect first_clash(ledger) is none
  set(edit ledger, 2, :reports_to, 20, :link(1))
  expect first_clash(ledger) == Clash { day: 900, conflict: :reporting_loop([0, 2, 1]) }
}

test "two positions can trade places on one day, but can't overlap for a day" {
  var ledger = small_ledger()
  set(edit ledger, 1, :reports_to, 0, :link(0))
  set(edit ledger, 1, :reports_to, 50, :blank)
  set(edit ledger, 0, :reports_to, 50, :link(1))
  expect first_clash(ledger) is none
  set(edit ledger, 0, :reports_to, 49, :link(1))
  expect first_clash(ledger) == Clash { day: 49, conflict: :reporting_loop([0, 1]) }
}

test "a position can't report to itself, even on the last day there is" {
  var ledger = small_ledger()
  set(edit ledger, 1, :reports_to, schema.last_day, :link(1))
  expect first_clash(ledger) == Clash { day: schema.last_day, conflict: :reporting_loop([1]) }
}

test "a position is free from the day that its holder leaves" {
  var ledger = small_ledger()
  set(edit ledger, 3, :position, 0, :link(0))
  set(edit ledger, 4, :position, 30, :link(0))
  expect first_clash(ledger) == Clash { day: 30, conflict: :two_holders(4, 3) }
  set(edit ledger, 3, :status, 30, :ended)
  expect first_clash(ledger) is none
}

test "a position can't close under its holder, but a stand-in can leave" {
  var ledger = small_ledger()
  set(edit ledger, 1, :stand_in, 0, :link(4))
  set(edit ledger, 4, :status, 10, :ended)
  set(edit ledger, 3, :position, 0, :link(0))
  set(edit ledger, 0, :status, 40, :ended)
  expect first_clash(ledger) == Clash { day: 40, conflict: :dead_link(3, :position, 0) }
}

test "a record has no values before it starts, and always has a name afterward" {
  var ledger = small_ledger()
  set(edit ledger, 3, :name, 5, :blank)
  expect first_clash(ledger) == Clash { day: 5, conflict: :nameless(3) }
  set(edit ledger, 4, :phone, -1, :text("101"))
  expect first_clash(ledger) == Clash { day: -1, conflict: :before_start(4, :phone) }
}
