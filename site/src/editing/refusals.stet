// Why the directory refused an edit, in words.
import ../reports/dates
import ../reports/names { label_of, name_of, value_text }
import ../rules/conflicts { Clash }
import ../rules/directory { Refusal }
import ../rules/ledger { Ledger, Spot }
import ../rules/schema { Day, Id }

pub fn explain(refusal: Refusal, ledger: Ledger) -> Text {
  match refusal {
    :clash(found, proposed) => explain_clash(found, proposed, ledger)
    :day_taken(Spot { id, field, day, .. }) => {
      label = label_of(ledger.records[id].kind, field)
      "{name_of(ledger, id, day)} already has a change of “{label}” on {dates.show(day)}, and a field has only one value a day."
    }
    :late_start(end) => "A temporary change has to start before it ends, on {dates.show(end)}."
    :early_end(start) => "A temporary change has to end after it starts, on {dates.show(start)}."
    :no_start(Spot { id, day, .. }) => without_a_start(name_of(ledger, id, day), day)
    :misfit => "The directory was just changed in another tab. Check this, and try again."
  }
}

fn explain_clash(clash: Clash, proposed: Ledger, ledger: Ledger) -> Text {
  Clash { day, conflict } = clash
  date = dates.show(day)

  // A refused edit may have erased a name, or added a record that the ledger doesn't have.
  names = List.filled_by(proposed.records.size, id => {
    if ledger.start_of(id) is none { name_of(proposed, id, day) } else { name_of(ledger, id, day) }
  })

  match conflict {
    :reporting_loop(path) => {
      ring = closed_ring(proposed, path, day).map(id => names[id])
      "That would make a reporting loop on {date}: {ring.join(" → ")}."
    }
    :two_holders(first, second) => {
      title = value_text(ledger, proposed.value(first, :position, day), day)
      "{names[first]} and {names[second]} would both be {title} on {date}."
    }
    :dead_link(from, field, to) => {
      verb = match field {
        :position => "hold"
        :reports_to => "report to"
        else => "belong to"
      }

      "On {date}, {names[from]} would {verb} {names[to]}, which wouldn't exist."
    }
    :before_start(id, _) | :nameless(id) => without_a_start(names[id], day)
  }
}

fn without_a_start(name: Str, day: Day) -> Text {
  "{name} would have a change on {dates.show(day)}, with no start before it."
}

// Leaves out any positions that only lead into the loop, and ends where it began.
fn closed_ring(ledger: Ledger, path: [Id], day: Day) -> List<Id> {
  again = ledger.link(path[path.size - 1], :reports_to, day) else panic("a loop has no top")
  path[(path.find(again) else panic("a loop stays on its path"))..] + [again]
}
