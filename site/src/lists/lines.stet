// The reporting lines that give each row of a staff list its manager.
import ../rules/directory { Change, Directory }
import ../rules/managers { manager_of }
import ../rules/org { Org }
import ../rules/schema { Id, Value }
import ./lookup { Lookup }
import ./people { Listed }
import ./positions { position_of }
import ./work { Work }

// `line` is what the person's own position would report to, to give them this manager.
data Wish { person: Id, position: Id, manager: Id?, line: Value }

pub fn settle_lines(edit work: Work, listed: [Listed], before: Directory) {
  if not listed.any(it => it.row.cells.has(:manager)) { return }
  wishes = wishes_of(edit work, listed, Org.on(before, work.day()))

  // If the positions already have a conflict, no reporting line would mend it.
  var chart = chart_after(before, work.change) else return
  acting = Set.of(chart.vacancies().filter_map(id => chart.seats[id].stand_in))
  _ = grant(edit work, wishes.filter(wish => not acting.has(wish.person)), chart)

  // A stand-in's manager depends on which of their positions is higher, and so on the other lines.
  // Halfway through a swap there may be a loop, and then the last chart has to do.
  var waiting = wishes.filter(wish => acting.has(wish.person))
  while not waiting.is_empty() {
    if chart_after(before, work.change) is some(latest) { chart = latest }
    untouched = grant(edit work, waiting, chart)
    if untouched.size == waiting.size { return }
    waiting = untouched
  }
}

// Returns none if the outcome has a conflict.
fn chart_after(before: Directory, change: Change) -> Org? {
  var after = copy before
  after.record(change) catch _ { return none }
  Org.on(after, change.day)
}

// Returns the wishes that are true anyway, whose lines stay.
fn grant(edit work: Work, wishes: [Wish], chart: Org) -> List<Wish> {
  var untouched = List<Wish>()
  for wish in wishes {
    if manager_of(chart, wish.person)?.person == wish.manager {
      untouched.push(wish)
    } else {
      work.set(wish.position, :reports_to, wish.line)
    }
  }

  untouched
}

fn wishes_of(edit work: Work, listed: [Listed], old_chart: Org) -> List<Wish> {
  (ledger, day) = (work.outcome(), work.day())
  staff = ledger.active(:person, day)
  (by_name, by_email) = (Lookup(ledger, staff, :name, day), Lookup(ledger, staff, :email, day))
  stand_ins =
    Set.of(ledger.active(:position, day).filter_map(id => ledger.link(id, :stand_in, day)))
  var wishes = List<Wish>()
  for Listed { row, person } in listed {
    cell = row.text(:manager)
    var meant = Set.of(by_name.all(cell) + by_email.all(cell)).map(id => id)

    // A download has only a shared name to give for a manager who has no email.
    if person is some(id) and manager_of(old_chart, id) is some(old_manager) {
      if meant.filter(it => work.text(it, :email).is_empty()) == [old_manager.person] {
        meant = [old_manager.person]
      }
    }

    manager = meant.first().map(id => id)
    unplaced = [person, manager]
      .filter_map(id => id)
      .first_where(id => position_of(work, id) is none and not stand_ins.has(id))

    if meant.size > 1 {
      work.report(
        [row.number],
        "The manager, “{cell}”, could mean several people. Use an email that only they have.",
      )
    } else if manager is none and not cell.is_empty() {
      work.report(
        [row.number],
        "The manager, “{cell}”, is unknown. It has to be someone on the staff after the import.",
      )
    } else if manager is some(id) and id == person {
      work.report([row.number], "{work.text(id, :name)} can't be their own manager.")
    } else if manager is not none and unplaced is some(id) {
      role = if id == person { "have a manager" } else { "be a manager" }
      work.report([row.number], "{work.text(id, :name)} needs a position to {role}.")
    } else if wish_of(work, person, manager) is some(wish) {
      wishes.push(wish)
    }
  }

  wishes
}

// Returns none if one of them only stands in, and so has no position to put the other's under.
fn wish_of(work: Work, person: Id?, manager: Id?) -> Wish? {
  line: Value = if manager is none { :blank } else { :link(try position_of(work, manager)) }
  Wish { person: try person, position: try position_of(work, person), manager, line }
}
