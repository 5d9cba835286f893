// What an open form makes of another tab's edits: what it keeps, what it lets go of, and when it
// has to close. state/forms.stet tells the form of each edit, and does the closing.
import ../reports/dates
import ../reports/names { label_of, name_of }
import ../rules/ledger { Ledger, Spot }
import ../rules/schema { Day, Field, Id }
import ../rules/timeline { Entry, Timeline }
import ./amendment { Offer }
import ./draft { Draft }
import ./version { Version }

// Why a form has to close. `deed` is what the other tab did.
pub table Loss | deed: Str {
  directory    | "replaced the whole directory"
  record       | "removed its record"
  ticked       | "changed something that was ticked"
  corrected    | "moved or removed a change that you were correcting"
}

// The directory as a form last saw it, and as it is now.
pub data Update { seen: read Version, now: read Version }

// Every form is lost with its directory, and with the record that it's for.
pub fn Update.loss_for(self, subject: Id?) -> Loss? {
  if @replaces_all() { return :directory }
  if @keeps(try subject) { none } else { :record }
}

fn Update.replaces_all(self) -> Bool { @now.marks.edition != @seen.marks.edition }

// Whether a number still stands for the record that it did.
fn Update.keeps(self, id: Id) -> Bool {
  not @replaces_all()
    and @now.marks.stamp_of(id) == @seen.marks.stamp_of(id)
    and @now.staff.ledger.start_of(id) is not none
}

// Returns where a change is now, or none if it has gone. Changes have no marks, but an edit alters
// only one of a change's start, its end and its value.
fn Update.place_of(self, spot: Spot) -> Spot? {
  if not @keeps(spot.id) { return none }
  entry = try @seen.staff.ledger.entry(spot)
  if @now.staff.ledger.entry(spot)?.value == entry.value { return spot }

  before = try @seen.staff.ledger.timeline(spot.id, spot.field)
  after = try @now.staff.ledger.timeline(spot.id, spot.field)
  found = try counterpart(entry, missing_from(before, after))

  // The match has to hold looking back too. What was found may just as well have come from another
  // change that has gone, such as one that was lengthened over this one, and then it isn't this.
  if counterpart(found, missing_from(after, before)) != entry { return none }
  Spot { ..spot, day: found.day, until: found.until }
}

// Returns the entries of `other` that this timeline doesn't have, whatever their notes are.
fn missing_from(line: Timeline, other: Timeline) -> List<Entry> {
  other.entries.filter(it => line.entry(it.day, it.until)?.value != it.value)
}

// The value counts first, since a change that's lengthened can take the dates of one it replaces.
fn counterpart(entry: Entry, others: [Entry]) -> Entry? {
  redated = others.filter(
    it => it.value == entry.value and (it.day == entry.day or it.until == entry.until)
  )

  match redated {
    [only] => only
    [] => others.first_where(it => it.day == entry.day and it.until == entry.until)
    else => none
  }
}

// A change form lets go of each record that has gone, which keeps the name that it had on `day`.
pub fn follow_choices(edit form: Draft, day: Day, update: Update) {
  before = update.seen.staff.ledger
  for id in 0..before.records.size {
    if not update.keeps(id) { form.forget(id, name_of(before, id, day)) }
  }
}

// A dialog's `offers` give way to the `fresh` ones, with just the same things ticked. It's lost if
// one of those is no longer offered by itself.
pub fn follow_ticks(edit offers: List<Offer>, fresh: [Offer], update: Update) -> Loss? {
  var kept = fresh.map(offer => Offer { ..offer, is_ticked: false })
  for ticked in offers.filter(offer => offer.is_ticked) {
    var spots = List<Spot>()
    for spot in ticked.spots { spots.push(update.place_of(spot) else return :ticked) }
    at = kept.find_where(it => it.spots == spots and (it.part is :end) == (ticked.part is :end))
    kept[at else return :ticked].is_ticked = true
  }

  offers = kept
  none
}

// The changes that an open correction is for. Save corrects whatever takes effect on the form's
// day, so it mustn't go ahead once another tab has left something else there. `gone` has the fields
// whose change has been moved or removed.
pub type Corrected { spots: Map<Field, Spot> = Map(), gone: Set<Field> = Set() }

pub fn Corrected.new() -> Corrected { Corrected {} }

// Follows the changes through an update, and takes in any that the day has gained.
pub fn Corrected.follow(edit self, form: Draft, day: Day, update: Update) {
  :correct(id) = form.intent else return
  ledger = update.now.staff.ledger
  for field in Field.all {
    if @spots.swap_remove(field) is some(spot) {
      match update.place_of(spot) {
        some(found) if found.day == day => @spots[field] = found
        else => _ = @gone.add(field)
      }
    } else if not @gone.has(field) and ledger.starting(id, field, day) is some(entry) {
      @spots[field] = Spot { id, field, day, until: entry.until }
    }
  }
}

// Until a field has been touched, any of the day's changes may be the one that's meant.
pub fn Corrected.loss(self, form: Draft) -> Loss? {
  is_lost =
    @gone.any(field => form.entered.has(field) or form.entered.is_empty() or @spots.is_empty())
  if is_lost { :corrected } else { none }
}

// A change can't be corrected while a shorter one of the same day shows in its place.
pub fn Corrected.problem(self, form: Draft, ledger: Ledger) -> Text? {
  for field, _ in form.entered {
    spot = @spots.get(field) else continue
    end = ledger.starting(spot.id, field, spot.day)?.until else continue
    if end != spot.until {
      label = label_of(form.kind, field)
      return "Another tab has replaced this change of “{label}” until {dates.show(end)}, so it can't be corrected."
    }
  }

  none
}
