// Has another tab make edits under an open dialog. Each drawn change has a text of its own, so
// these tests always know which is which, however its dates are altered.
import messages
import ../rules/directory { Directory }
import ../rules/fixtures { change, cy, di, small_office, temporary }
import ../rules/ledger { Ledger, Spot }
import ../rules/schema { Field, Value }
import ./amendment { Amendment, Offer, offers_for, ticked_ends, ticked_starts }
import ./version { Marks, Version }

with Intl = messages.English {}

// There are few days, so that changes often meet. Everyone joins on day 0.
type Date = Int where 0 <= it <= 3
type Stay = Int where 1 <= it <= 2
type Subject = di_location | di_phone | cy_location
type Step = enter(Subject, Date, Stay?) | amend(Amendment, from: Date, box: u8, to: Date)
type Steps = List<Step> where it.size <= 10

// A value with the very dates of another corrects it, and so only adds a star to its text.
fn enter(edit staff: Directory, subject: Subject, day: Date, stay: Stay?, number: Int) {
  id = if subject is :cy_location { cy } else { di }
  field: Field = if subject is :di_phone { :phone } else { :location }
  spot = Spot { id, field, day, until: stay.map(length => day + length) }
  value: Value = match staff.ledger.entry(spot)?.value {
    some(:text(text)) => :text("{text}*")
    else => :text("No. {number}")
  }

  staff.record(match spot.until {
    some(end) => temporary(day, end, id, field, value)
    none => change(day, id, field, value)
  })
}

fn amend(edit staff: Directory, what: Amendment, from: Date, box: u8, to: Date) {
  offers = offers_for(staff.ledger, what, di, from).filter(offer => offer.spots[0].id >= cy)
  if offers.is_empty() { return }
  chosen = [Offer { ..offers[Int(box) % offers.size], is_ticked: true }]
  match what {
    :move | :end => staff.move(ticked_starts(chosen), to, ends: ticked_ends(chosen))
    :remove => staff.erase(ticked_starts(chosen), ends: ticked_ends(chosen))
  }
}

// Returns the directory before and after each edit, and before and after undoing it.
fn edits_of(steps: Steps) -> List<(Directory, Directory)> {
  var staff = small_office(), edits = List<(Directory, Directory)>()
  for number, step in steps {
    before = copy staff
    match step {
      :enter(subject, day, stay) => enter(edit staff, subject, day, stay, number)
      :amend(what, from, box, to) => amend(edit staff, what, from, box, to)
    } catch _ {
      continue
    }

    edits.extend([(before, staff), (staff, before)])
  }

  edits
}

fn unmarked(staff: Directory) -> Version { Version { staff, marks: Marks {} } }

fn change_at(ledger: Ledger, spot: Spot) -> Text {
  entry = ledger.entry(spot) else panic("nothing is there")
  text = if entry.value is :text(typed) { typed.replace("*", "") } else { "" }
  "{spot.id} {spot.field.name} {text}"
}

// A box stands for the starts of some changes, or for their ends.
fn meaning_of(ledger: Ledger, offer: Offer) -> (Bool, List<Text>) {
  (offer.part is :end, offer.spots.map(spot => change_at(ledger, spot)))
}

fn ticked_in(ledger: Ledger, offers: [Offer]) -> List<(Bool, List<Text>)> {
  offers.filter(offer => offer.is_ticked).map(offer => meaning_of(ledger, offer)).sorted()
}

test "whatever another tab does, just the same things are ticked, or else the dialog closes" (
  steps: Steps,
  what: Amendment,
  ticks: u8,
) {
  for (before, after) in edits_of(steps) {
    (seen, now) = (unmarked(before), unmarked(after))
    for day in 0..=3 {
      var shown = offers_for(before.ledger, what, di, day)
      for at in 0..shown.size { shown[at].is_ticked = ((ticks >> (at % 8)) & 1) == 1 }
      fresh = offers_for(after.ledger, what, di, day)
      wanted = ticked_in(before.ledger, shown)
      can_stay = wanted.all(it => fresh.any(offer => meaning_of(after.ledger, offer) == it))
      loss = follow_ticks(edit shown, fresh, Update { seen, now })
      expect loss == if can_stay { none } else { some(Loss.ticked) }
      if can_stay {
        expect ticked_in(after.ledger, shown) == wanted
        expect shown.map(offer => offer.label) == fresh.map(offer => offer.label)
      }
    }
  }
}

test "a correction closes just if its change has left the day, and never saves to another" (
  steps: Steps,
) {
  var form = Draft { kind: :person, intent: :correct(di) }
  form.entered[:location] = :text("Oslo")
  for (before, after) in edits_of(steps) {
    (seen, now) = (unmarked(before), unmarked(after))
    for day in 0..=3 {
      spot = Spot { id: di, field: :location, day }
      until = (before.ledger.starting(di, :location, day) else continue).until
      meant = change_at(before.ledger, Spot { ..spot, until })
      entries = (after.ledger.timeline(di, :location) else panic("she has a location")).entries
      found = entries.first_where(
        it => change_at(after.ledger, Spot { ..spot, day: it.day, until: it.until }) == meant
      )

      var corrected = Corrected()
      corrected.follow(form, day, Update { seen, now: seen })
      corrected.follow(form, day, Update { seen, now })
      expect corrected.loss(form) == if found?.day == day { none } else { some(Loss.corrected) }
      if found?.day != day { continue }
      is_same_end =
        form.to_change(after.ledger, day).values.get((di, :location))?.until == found?.until
      expect (corrected.problem(form, after.ledger) is none) == is_same_end
    }
  }
}

fn place_after(spot: Spot, seen: Version, now: Version) -> Spot? {
  Update { seen, now }.place_of(spot)
}

test "a change is told from an earlier one with its value, and from a new record's" {
  var staff = small_office()
  for (day, place) in [(10, "Oslo"), (20, "Rome"), (30, "Oslo")] {
    staff.record(change(day, di, :location, :text(place)))
  }

  (seen, spot) = (unmarked(staff), Spot { id: di, field: :location, day: 30 })
  staff.move([spot], 35)
  expect place_after(spot, seen, unmarked(staff)) == Spot { ..spot, day: 35 }
  expect place_after(spot, seen, Version { staff, marks: Marks { stamps: [(di, "new")] } }) is none
  staff.erase([Spot { ..spot, day: 35 }])
  expect place_after(spot, seen, unmarked(staff)) is none
}

test "when another tab leaves one change where two alike were, neither is taken for it" {
  var staff = small_office()
  for end in [30, 20] {
    staff.record(temporary(10, end, di, :location, :text("Oslo")))
  }

  (seen, spot) = (unmarked(staff), Spot { id: di, field: :location, day: 10 })
  staff.move([], 40, ends: [Spot { ..spot, until: 20 }])
  expect place_after(Spot { ..spot, until: 30 }, seen, unmarked(staff)) is none
}
