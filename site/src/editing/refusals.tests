import messages
import ../rules/directory { Change, Directory }
import ../rules/fixtures { bo, change, chief, clerk, head, office, small_office }

with Intl = messages.English {}

fn refusal_of(take staff: Directory, attempt: Change) -> Text {
  staff.record(attempt) catch refusal { return explain(refusal, staff.ledger) }
  "accepted"
}

test "a refusal names the day and the records" {
  staff = small_office()
  expect refusal_of(staff, change(1, head, :reports_to, :link(clerk)))
    == "That would make a reporting loop on Jan 2, 1970: Head → Clerk → Lead → Head."
  expect refusal_of(staff, change(1, bo, :position, :link(chief)))
    == "Bo and Ada would both be Chief on Jan 2, 1970."
  expect refusal_of(staff, change(1, office, :status, :ended))
    == "On Jan 2, 1970, Chief would belong to Office, which wouldn't exist."
}
