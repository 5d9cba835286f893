// Has another tab make drawn edits under an open dialog. Each change has a text of its own, so
// these tests always know which is which, however its dates are altered.
import messages
import ../rules/directory { Directory }
import ../rules/fixtures { change, cy, di, small_office, temporary }
import ../rules/ledger { Ledger, Spot }
import ../rules/schema { Field, Value }
import ./amendment { Amendment, Offer, offers_for, ticked_ends, ticked_starts, with_ticks }
import ./correction { Corrected }
import ./draft { Draft }
import ./version { Marks, Version }

with Intl = messages.English {}

// There are few days, so that changes often meet. Everyone joins on day 0.
type Date = Int where 0 <= it <= 3
type Stay = Int where 1 <= it <= 2
type Subject = di_location | di_phone | cy_location
type Step = enter(Subject, Date, Stay?) | amend(Amendment, from: Date, box: u8, to: Date)
type Steps = List<Step> where it.size <= 10

// A value with the very dates of another corrects it, and so only adds a star to its text.
fn enter(edit staff: Directory, subject: Subject, day: Date, stay: Stay?, number: Int) {
  id = if subject is :cy_location { cy } else { di }
  field: Field = if subject is :di_phone { :phone } else { :location }
  spot = Spot { id, field, day, until: stay.map(length => day + length) }
  value: Value = match staff.ledger.entry(spot)?.value {
    some(:text(text)) => :text("{text}*")
    else => :text("No. {number}")
  }

  staff.record(match spot.until {
    some(end) => temporary(day, end, id, field, value)
    none => change(day, id, field, value)
  })
}

fn amend(edit staff: Directory, what: Amendment, from: Date, box: u8, to: Date) {
  offers = offers_for(staff.ledger, what, di, from).filter(offer => offer.spots[0].id >= cy)
  if offers.is_empty() { return }
  chosen = [Offer { ..offers[Int(box) % offers.size], is_ticked: true }]
  match what {
    :move | :end => staff.move(ticked_starts(chosen), to, ends: ticked_ends(chosen))
    :remove => staff.erase(ticked_starts(chosen), ends: ticked_ends(chosen))
  }
}

// Returns the directory before and after each edit, and before and after undoing it.
fn edits_of(steps: Steps) -> List<(Directory, Directory)> {
  var staff = small_office(), edits = List<(Directory, Directory)>()
  for number, step in steps {
    before = copy staff
    match step {
      :enter(subject, day, stay) => enter(edit staff, subject, day, stay, number)
      :amend(what, from, box, to) => amend(edit staff, what, from, box, to)
    } catch _ {
      continue
    }

    edits.extend([(before, staff), (staff, before)])
  }

  edits
}

fn unmarked(staff: Directory) -> Version { Version { staff, marks: Marks {} } }

fn change_at(ledger: Ledger, spot: Spot) -> Text {
  entry = ledger.entry(spot) else panic("nothing is there")
  text = if entry.value is :text(typed) { typed.replace("*", "") } else { "" }
  "{spot.id} {spot.field.name} {text}"
}

// A box stands for the starts of some changes, or for their ends.
fn meaning_of(ledger: Ledger, offer: Offer) -> (Bool, List<Text>) {
  (offer.part is :end, offer.spots.map(spot => change_at(ledger, spot)))
}

fn ticked_in(ledger: Ledger, offers: [Offer]) -> List<(Bool, List<Text>)> {
  offers.filter(offer => offer.is_ticked).map(offer => meaning_of(ledger, offer)).sorted()
}

test "whatever another tab does, just the same things are ticked, or else the dialog closes" (
  steps: Steps,
  what: Amendment,
  ticks: u8,
) {
  for (before, after) in edits_of(steps) {
    for day in 0..=3 {
      var shown = offers_for(before.ledger, what, di, day)
      for at in 0..shown.size { shown[at].is_ticked = ((ticks >> (at % 8)) & 1) == 1 }
      fresh = offers_for(after.ledger, what, di, day)
      wanted = ticked_in(before.ledger, shown)
      can_stay = wanted.all(it => fresh.any(offer => meaning_of(after.ledger, offer) == it))
      followed = with_ticks(fresh, unmarked(after), shown, unmarked(before))
      expect followed.map(offers => ticked_in(after.ledger, offers))
        == if can_stay { some(wanted) } else { none }
      if followed is some(offers) {
        expect offers.map(offer => offer.label) == fresh.map(offer => offer.label)
      }
    }
  }
}

test "a correction closes just if its change has left the day, and never saves to another" (
  steps: Steps,
) {
  var form = Draft { kind: :person, intent: :correct(di) }
  form.entered[:location] = :text("Oslo")
  for (before, after) in edits_of(steps) {
    for day in 0..=3 {
      spot = Spot { id: di, field: :location, day }
      until = (before.ledger.starting(di, :location, day) else continue).until
      meant = change_at(before.ledger, Spot { ..spot, until })
      entries = (after.ledger.timeline(di, :location) else panic("she has a location")).entries
      found = entries.first_where(
        it => change_at(after.ledger, Spot { ..spot, day: it.day, until: it.until }) == meant
      )

      var corrected = Corrected()
      corrected.follow(form, day, unmarked(before), unmarked(before))
      corrected.follow(form, day, unmarked(after), unmarked(before))
      expect corrected.is_lost(form) == (found?.day != day)
      if corrected.is_lost(form) { continue }
      is_same_end =
        form.to_change(after.ledger, day).values.get((di, :location))?.until == found?.until
      expect (corrected.problem(form, after.ledger) is none) == is_same_end
    }
  }
}
