// Closing a position, which hands its reports on to another in the same change.
part of draft

// What's entered in the form for a leaving or a closing. `returns_on` is the day of a return or a
// reopening that goes with it. Only a position has a use for `destination`.
pub data Ending { returns_on: Day? = none, destination: Destination = :its_boss }

// Where a closed position's reports go. Until one is picked, it's whichever that position reports
// to on the effective date. `searching` has words in the picker that no choice has followed yet.
pub type Destination = its_boss | picked(Id?) | searching(words: Text)

// Emptying the picker is a way to choose none.
pub fn Ending.search(edit self, words: Str) {
  @destination = if words.is_blank() { :picked(none) } else { :searching(words) }
}

fn Ending.forget(edit self, id: Id, name: Str) {
  if @destination == :picked(id) { @destination = :searching(name) }
}

// Returns the positions that a closing hands on. The form lists these, and Save moves these.
pub fn Draft.reports(self, ledger: Ledger, day: Day) -> List<Id> {
  claim every other: Id { result.has(other) == @hands_on(ledger, other, day) }

  :end(id) = @intent else return []
  if @kind is not :position { return [] }
  others = ledger.active(:position, day).filter(other => other != id)
  others.filter(other => ledger.link(other, :reports_to, day) == id)
}

// Returns the position that they'll report to.
pub fn Draft.new_boss(self, ledger: Ledger, day: Day) -> Value {
  claim result == @chosen_boss(ledger, day)

  :picked(target) = @ending.destination else return ledger.value(@id(ledger), :reports_to, day)
  target.map(id => Value.link(id)) else :blank
}

// Returns the day that a report's move is over. That's when it would have gone back to another
// boss, or the reopening if that's sooner.
pub fn Draft.end_of_move(self, ledger: Ledger, report: Id, day: Day) -> Day? {
  claim every later: Day {
    if @hands_on(ledger, report, day) and day <= later {
      (later < stop_of(result)) == @is_still_moved(ledger, report, day, later)
    }
  }

  reopening = @ending.returns_on
  back = (ledger.timeline(report, :reports_to) else return reopening).end_of_value(day)
  if stop_of(back) < stop_of(reopening) { back } else { reopening }
}

fn Draft.add_moves(self, edit values: Map<(Id, Field), NewValue>, ledger: Ledger, day: Day) {
  spec before = old values
  claim every key: (Id, Field) {
    is_moved = key.1 is :reports_to and @hands_on(ledger, key.0, day)
    values.get(key) == if is_moved { some(@move_of(ledger, key.0, day)) } else { before.get(key) }
  }

  (reports, boss) = (@reports(ledger, day), @new_boss(ledger, day))
  for at, report in reports {
    invariant every key: (Id, Field) {
      is_moved = key.1 is :reports_to and reports[..at].has(key.0)
      values.get(key) == if is_moved { some(@move_of(ledger, key.0, day)) } else { before.get(key) }
    }

    values[(report, :reports_to)] = NewValue {
      value: boss,
      until: @end_of_move(ledger, report, day),
      note: ledger.kept_note(report, :reports_to, day),
    }
  }
}

// The claims on a closing are written with these.

// Whether the form closes a position, and this is another open one that reports to it on that day.
pub spec fn Draft.hands_on(self, ledger: Ledger, other: Id, day: Day) -> Bool {
  @kind is :position
    and @intent is :end(closed)
    and other != closed
    and ledger.kind(other) is some(:position)
    and ledger.value(other, :status, day) is :active
    and ledger.value(other, :reports_to, day) == Value.link(closed)
}

spec fn Draft.chosen_boss(self, ledger: Ledger, day: Day) -> Value {
  match @ending.destination {
    :picked(some(position)) => :link(position)
    :picked(none) => :blank
    :its_boss | :searching(_) => ledger.value(@id(ledger), :reports_to, day)
  }
}

// A report goes where it was chosen to, until its move is over, and keeps its own note. This shares
// two helpers with the code. `end_of_move` has a claim of its own, but `kept_note`'s answer is only
// tested.
spec fn Draft.move_of(self, ledger: Ledger, report: Id, day: Day) -> NewValue {
  NewValue {
    value: @chosen_boss(ledger, day),
    until: @end_of_move(ledger, report, day),
    note: ledger.kept_note(report, :reports_to, day),
  }
}

// Whether one of a closing's moves shows here. It does for as long as it lasts, unless a later
// change has taken over.
spec fn Draft.shows_a_move(self, ledger: Ledger, day: Day, seen: FieldOnDay) -> Bool {
  seen.field is :reports_to
    and @hands_on(ledger, seen.id, day)
    and @is_still_moved(ledger, seen.id, day, seen.day)
    and not ledger.is_out_of_reach(day, seen)
}

// A move lasts until any reopening, or until the report would have gone back to another boss.
spec fn Draft.is_still_moved(self, ledger: Ledger, report: Id, day: Day, later: Day) -> Bool {
  later < stop_of(@ending.returns_on) and @would_stay(ledger, report, day, later)
}

// Whether a report would be under the closing position all through these days, but for later
// changes.
spec fn Draft.would_stay(self, ledger: Ledger, report: Id, first: Day, last: Day) -> Bool {
  line = ledger.timeline(report, :reports_to) else return false
  every day: Day {
    if first <= day <= last { line.value_as_of(first, day) == Value.link(@id(ledger)) }
  }
}
