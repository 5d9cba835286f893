// The changes that an open correction is for. Save corrects whatever takes effect on the form's
// day, so it mustn't go ahead once another tab has left something else there.
import ../reports/dates
import ../reports/names { label_of }
import ../rules/ledger { Ledger, Spot }
import ../rules/schema { Day, Field }
import ./draft { Draft }
import ./version { Version }

// `gone` has the fields whose change has been moved or removed.
pub type Corrected { spots: Map<Field, Spot> = Map(), gone: Set<Field> = Set() }

pub fn Corrected.new() -> Corrected { Corrected {} }

// Follows the changes from `seen` to `now`, and takes in any that the day has gained.
pub fn Corrected.follow(edit self, form: Draft, day: Day, now: Version, seen: Version) {
  :correct(id) = form.intent else return
  for field in Field.all {
    if @spots.swap_remove(field) is some(spot) {
      match now.place_of(spot, seen) {
        some(found) if found.day == day => @spots[field] = found
        else => _ = @gone.add(field)
      }
    } else if not @gone.has(field) and now.staff.ledger.starting(id, field, day) is some(entry) {
      @spots[field] = Spot { id, field, day, until: entry.until }
    }
  }
}

// Until a field has been touched, any of the day's changes may be the one that's meant.
pub fn Corrected.is_lost(self, form: Draft) -> Bool {
  @gone.any(field => form.entered.has(field) or form.entered.is_empty() or @spots.is_empty())
}

// A change can't be corrected while a shorter one of the same day shows in its place.
pub fn Corrected.problem(self, form: Draft, ledger: Ledger) -> Text? {
  for field, _ in form.entered {
    spot = @spots.get(field) else continue
    end = ledger.starting(spot.id, field, spot.day)?.until else continue
    if end != spot.until {
      label = label_of(form.kind, field)
      return "Another tab has replaced this change of “{label}” until {dates.show(end)}, so it can't be corrected."
    }
  }

  none
}
