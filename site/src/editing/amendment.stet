// The entries that are offered when a change is moved to another date, given an end, or removed.
import ../reports/dates
import ../reports/history { Event, Line, Part, event_on, events_of }
import ../reports/names { name_of }
import ../rules/directory { has_to_last }
import ../rules/ledger { Ledger, Spot }
import ../rules/schema { Day, Id }

pub table Amendment | title: Str                | verb: Str {
  move              | "Move to another date"    | "Move"
  end               | "Give it an end"          | "Save"
  remove            | "Remove from the history" | "Remove"
}

pub data Offer { label: Text, spots: List<Spot>, part: Part, is_own: Bool, is_ticked: Bool = false }

// Any line of the history can be moved or removed, but only a lasting change can be given an end.
pub fn Amendment.suits(self, ledger: Ledger, line: Line) -> Bool {
  self is not :end or line.spots.all(spot => spot.until is none and not has_to_last(ledger, spot))
}

// Other records' changes on the same day are offered too, unticked, since a swap or a
// reorganization can only be amended as a whole.
pub fn offers_for(ledger: Ledger, amendment: Amendment, id: Id, day: Day) -> List<Offer> {
  // A record can't have changes without a start, so removing that takes its whole history.
  is_deletion = amendment is :remove and ledger.start_of(id) == day
  own = events_of(ledger, id).filter(event => is_deletion or event.day == day)
  var offers = List<Offer>()
  for event in own {
    offers.append(offers_of(ledger, amendment, event, day, is_own: true))
  }

  // An end or a covered start belongs to another change than the one that takes effect that day.
  main = Part.all.first_where(part => offers.any(offer => offer.part == part))
  must_choose = amendment is :end and offers.size > 1
  for edit offer in offers {
    offer.is_ticked = is_deletion or (offer.part == main and not must_choose)
  }

  if is_deletion { offers.retain(offer => offer.part is not :end) }

  for other in 0..ledger.records.size {
    if other != id {
      offers.append(offers_of(ledger, amendment, event_on(ledger, other, day), day))
    }
  }

  offers
}

fn offers_of(
  ledger: Ledger,
  amendment: Amendment,
  event: Event,
  day: Day,
  is_own: Bool = false,
) -> List<Offer> {
  name = name_of(ledger, event.id, day)
  when = if event.day == day { "" } else { " ({dates.show(event.day)})" }
  event.lines.filter(line => amendment.suits(ledger, line)).map(line => Offer {
    label: "{name}: {line.text}{when}",
    spots: line.spots,
    part: if amendment is :end { :end } else { line.part },
    is_own,
  })
}

pub fn ticked_starts(offers: [Offer]) -> List<Spot> {
  claim every spot: Spot {
    result.has(spot) == offers.any(
      it => it.is_ticked and it.part is :start | :covered_start and it.spots.has(spot)
    )
  }

  offers.filter(offer => offer.is_ticked and offer.part is not :end).flat_map(offer => offer.spots)
}

pub fn ticked_ends(offers: [Offer]) -> List<Spot> {
  claim every spot: Spot {
    result.has(spot) == offers.any(it => it.is_ticked and it.part is :end and it.spots.has(spot))
  }

  offers.filter(offer => offer.is_ticked and offer.part is :end).flat_map(offer => offer.spots)
}
