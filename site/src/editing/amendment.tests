// The proofs begin with a filled-in form or a list of entries. These tests cover what comes before:
// that the dialogs offer the right entries, and never ask the directory for something malformed.
import messages
import ../rules/directory { Directory }
import ../rules/fixtures { clerk, cy, di, lead, small_office }
import ../rules/schema { Field }
import ./draft { Draft, Handover }
import ./hints { losses_behind }
import ./objections { problem_with }

with Intl = messages.English {}

// There are few days and people, so that changes often meet. Everyone joins on day 0.
type Date = Int where 0 <= it <= 4
type Person = Int where cy <= it <= di
type Post = Int where lead <= it <= clerk
type Wish = relocate(u8, until: Date?) | transfer(Post, Handover, until: Date?) | leave | rejoin
type Wishes = List<(Person, Date, Wish)> where it.size <= 12

fn form_for(person: Id, wish: Wish) -> Draft {
  var form = Draft { kind: :person, intent: :change(person) }
  match wish {
    :relocate(room, until) =>
      (form.entered[:location], form.until) = (:text("Room {room}"), until.map(it => Day(it)))
    :transfer(post, handover, until) => {
      form.entered[:position] = :link(post)
      form.until = until.map(it => Day(it))
      for other in [cy, di] { form.handovers[other] = handover }
    }
    :leave => form.intent = :end(person)
    :rejoin => form.intent = :restore(person)
  }

  form
}

fn history_of(wishes: Wishes) -> Directory {
  var staff = small_office()
  for (person, day, wish) in wishes {
    form = form_for(person, wish)
    if problem_with(form, staff.ledger, day) is not none { continue }
    staff.record(form.to_change(staff.ledger, day)) catch refusal { expect refusal is :clash(_, _) }
  }

  staff
}

fn all_spots(ledger: Ledger) -> List<Spot> {
  var spots = List<Spot>()
  for id, record in ledger.records {
    for field in Field.all {
      for entry in record.timelines[Int(field)].entries {
        spots.push(Spot { id, field, day: entry.day, until: entry.until })
      }
    }
  }

  spots
}

fn in_order(spots: [Spot]) -> List<Spot> {
  spots.sorted_by(spot => (spot.id, Int(spot.field), spot.day, spot.until else -1))
}

test "a move offers each start and each end of its day once" (wishes: Wishes, person: Person) {
  ledger = history_of(wishes).ledger
  spots = in_order(all_spots(ledger))
  for day in 0..=4 {
    offers = offers_for(ledger, :move, person, day).map(offer => Offer { ..offer, is_ticked: true })
    expect in_order(ticked_starts(offers)) == spots.filter(spot => spot.day == day)
    expect in_order(ticked_ends(offers)) == spots.filter(spot => spot.until == day)
  }
}

// A record's lasting first values go with its start, even one that's replaced for a while.
fn takes_effect(ledger: Ledger, spot: Spot) -> Bool {
  is_first_value = spot.day == 0 and spot.until is none
  is_first_value or ledger.in_force(spot.id, spot.field, spot.day) == ledger.entry(spot)
}

test "what takes effect for the record is ticked at first, or else its ends" (
  wishes: Wishes,
  person: Person,
) {
  (ledger, what) = (history_of(wishes).ledger, each(Amendment.move, Amendment.remove))
  own = in_order(all_spots(ledger)).filter(spot => spot.id == person)
  for day in 0..=4 {
    offers = offers_for(ledger, what, person, day)
    is_deletion = what is :remove and day == 0
    starts = own.filter(spot => is_deletion or (spot.day == day and takes_effect(ledger, spot)))
    expect in_order(ticked_starts(offers)) == starts
    expect in_order(ticked_ends(offers))
      == own.filter(spot => starts.is_empty() and spot.until == day)
  }
}

test "an end is offered for each lasting change of the day, and ticked if it's the only one" (
  wishes: Wishes,
  person: Person,
) {
  ledger = history_of(wishes).ledger
  lasting = all_spots(ledger).filter(it => it.until is none and it.field is not :status)
  for day in 0..=4 {
    wanted = in_order(lasting.filter(spot => spot.day == day and day > 0))
    own = wanted.filter(spot => spot.id == person)
    offers = offers_for(ledger, :end, person, day)
    expect in_order(offers.flat_map(offer => offer.spots)) == wanted
    expect ticked_ends(offers) == own.filter(_ => own.size == 1)
    expect ticked_starts(offers).is_empty()
  }
}

test "whatever is ticked, a refusal has a reason that can be explained" (
  wishes: Wishes,
  what: Amendment,
  ticks: u32,
  from: Date,
  to: Date,
) {
  var staff = history_of(wishes), offers = offers_for(staff.ledger, what, di, from)
  for at in 0..offers.size { offers[at].is_ticked = ((ticks >> (at % 32)) & 1) == 0 }
  (starts, ends) = (ticked_starts(offers), ticked_ends(offers))
  match what {
    :move | :end => staff.move(starts, to, ends: ends)
    :remove => staff.erase(starts, ends: ends)
  } catch refusal {
    expect refusal is not :misfit
  }
}

test "there's one warning for each change that a new end erases" (wishes: Wishes, to: Date?) {
  before = history_of(wishes)
  (spots, until) = (all_spots(before.ledger), to.map(it => Day(it)))
  for spot in spots {
    var staff = copy before
    match until {
      some(day) => staff.move([], day, ends: [spot])
      none => staff.erase([], ends: [spot])
    } catch _ {
      continue
    }

    expect losses_behind(before.ledger, spot, until).size
      == spots.size - all_spots(staff.ledger).size
  }
}
