import messages
import ../rules/fixtures { Career, career_end, di, with_career }

with Intl = messages.English {}

test "someone has been on or off the staff since the last day that it changed" (career: Career) {
  ledger = with_career(career).ledger
  var since: Day = 0
  for day in 0..=career_end {
    if ledger.is_active(di, day) != ledger.is_active(di, day - 1) { since = day }
    state = if ledger.is_active(di, day) { "On" } else { "Off" }
    expect standing_of(ledger, di, day) == "{state} the staff since {dates.show(since)}"
  }
}
