import ../rules/directory { Directory }
import ../rules/fixtures { bo, change, clerk, cy, di, head, lead, small_office }

fn draft_for(id: Id, entered: List<(Field, Value)>) -> Draft {
  Draft { kind: :person, intent: :change(id), entered: Map.of_pairs(entered) }
}

test "only the fields that differ on the effective date are saved" {
  var staff = small_office()
  staff.record(change(20, di, :location, :text("Oslo")))
  form = draft_for(di, [(:name, :text(" Di ")), (:location, :text("Oslo")), (:phone, :text(" "))])
  expect form.to_change(staff.ledger, 10) == change(10, di, :location, :text("Oslo"))
  expect form.to_change(staff.ledger, 30).values.is_empty()
}

test "a handover applies only to the person that it was chosen for" {
  ledger = small_office().ledger
  var form = draft_for(di, [(:position, :link(lead))])
  form.handovers[cy] = :swap
  expect form.to_change(ledger, 10).values.get((cy, :position))?.value == Value.link(clerk)
  form.entered[:position] = :link(head)
  expect form.displaced(ledger, 10) == bo
  expect form.to_change(ledger, 10) == change(10, di, :position, :link(head))
}

test "the end of a temporary change doesn't undo a change that came meanwhile" {
  var staff = small_office()
  staff.record(change(each(20, 30), di, :location, :text("Oslo")))
  var form = draft_for(di, [(:location, :text("Porto")), (:position, :link(lead))])
  form.handovers[cy] = :swap
  form.until = 30
  staff.record(form.to_change(staff.ledger, 10))
  expect staff.ledger.value(di, :location, 30) == :text("Oslo")
  expect staff.ledger.link(cy, :position, 29) == clerk
    and staff.ledger.link(cy, :position, 30) == lead
}

test "correcting someone's leaving doesn't displace their successor" {
  var staff = small_office()
  staff.record(change(10, bo, :status, :ended))
  staff.record(change(10, cy, :position, :link(head)))
  expect Draft { kind: :person, intent: :correct(bo) }.displaced(staff.ledger, 10) is none
}

fn send_to_paris(edit staff: Directory, from: Day) {
  form = Draft { ..draft_for(di, [(:location, :text("Paris"))]), until: 30 }
  staff.record(form.to_change(staff.ledger, from))
}

test "a temporary change gives no end to the other changes of its day, and keeps its own" {
  var staff = small_office()
  send_to_paris(edit staff, 0)
  staff.record(draft_for(di, [(:phone, :text("101"))]).to_change(staff.ledger, 0))
  expect staff.ledger.value(di, :location, 29) == :text("Paris")
  expect staff.ledger.value(di, :location, 30) == :blank
  expect staff.ledger.value(di, :phone, 30) == :text("101")
  expect staff.ledger.position_held(di, 30) == clerk
}

test "correcting a temporary change keeps its end" {
  var staff = small_office()
  send_to_paris(edit staff, 10)
  place = each("Rome", "Paris")
  form = Draft { ..draft_for(di, [(:location, :text(place))]), intent: :correct(di), note: "Audit" }
  staff.record(form.to_change(staff.ledger, 10))
  expect staff.ledger.value(di, :location, 29) == :text(place)
  expect staff.ledger.value(di, :location, 30) == :blank
  expect note_on(staff.ledger, di, 10) == "Audit"
}

test "someone who is displaced by a corrected temporary change comes back at its end" {
  var staff = small_office()
  staff.record(
    Draft { ..draft_for(di, [(:position, :blank)]), until: 30 }.to_change(staff.ledger, 10)
  )
  var form = Draft { ..draft_for(di, [(:position, :link(head))]), intent: :correct(di) }
  form.handovers[bo] = :unassign
  staff.record(form.to_change(staff.ledger, 10))
  expect staff.ledger.position_held(bo, 29) is none and staff.ledger.position_held(bo, 30) == head
}
