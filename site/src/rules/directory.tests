import ./fixtures {
  ada, bo, change, chief, clerk, cy, di, head, include, lead, small_office, temporary,
}

test "an edit that's harmless now is refused if it loops with a planned one" {
  var staff = small_office()
  staff.record(change(10, lead, :reports_to, :link(chief)))
  staff.record(change(500, head, :reports_to, :link(lead)))
  before = staff
  expect staff.record(change(20, lead, :reports_to, :link(head))) fails :clash(
    Clash { day: 500, .. },
    _,
  )
  expect staff == before
}

test "erasing or postponing the entry that averts a loop is refused" {
  var staff = small_office()
  staff.record(change(10, lead, :reports_to, :link(chief)))
  staff.record(change(50, head, :reports_to, :link(lead)))
  averting = Spot { id: lead, field: :reports_to, day: 10 }
  expect staff.erase([averting]) fails :clash(Clash { day: 50, .. }, _)
  expect staff.move([averting], 51) fails :clash(Clash { day: 50, .. }, _)
  staff.move([averting], 50)
  expect staff.ledger.link(lead, :reports_to, 49) == head
}

test "a move doesn't write over another entry" {
  var staff = small_office()
  staff.record(change(10, ada, :location, :text("Leeds")))
  staff.record(change(20, ada, :location, :text("Oslo")))
  expect staff.move([Spot { id: ada, field: :location, day: 10 }], 20) fails :day_taken(_)
}

test "two people can swap positions in one change" {
  var staff = small_office(), swap = change(10, cy, :position, :link(clerk))
  expect staff.record(swap) fails :clash(_, _)
  include(edit swap, di, :position, :link(lead))
  staff.record(swap)
}

test "each of a change's values has a note of its own, or none" {
  var staff = small_office(), moves = change(10, ada, :phone, :text("101"), note: "New")
  for (id, note) in [(bo, ""), (cy, "Own")] {
    include(edit moves, id, :phone, :text("102"), note: note)
  }

  staff.record(moves)
  expect [ada, bo, cy].filter_map(id => staff.ledger.starting(id, :phone, 10)?.note)
    == ["New", "", "Own"]
}

test "a position can't be given away for good while its holder is due back" {
  var staff = small_office()
  staff.record(temporary(10, 20, cy, :position, :blank))
  expect staff.record(change(15, di, :position, :link(lead))) fails :clash(Clash { day: 20, .. }, _)
  staff.record(temporary(15, 20, di, :position, :link(lead)))

  away = Spot { id: cy, field: :position, day: 10, until: 20 }
  cover = Spot { id: di, field: :position, day: 15, until: 20 }
  expect staff.erase([], ends: [cover]) fails :clash(Clash { day: 20, .. }, _)
  expect staff.move([], 19, ends: [away]) fails :clash(Clash { day: 19, .. }, _)
  staff.move([], 30, ends: [away, cover])
  expect staff.ledger.link(di, :position, 29) == lead
    and staff.ledger.link(cy, :position, 30) == lead
}

test "two ends of one start can't be moved or removed at once, since one change would vanish" {
  var staff = small_office()
  staff.record(temporary(10, 30, ada, :location, :text("Oslo")))
  staff.record(temporary(10, 20, ada, :location, :text("Rome")))
  ends = each([20, 30], [30, 20]).map(until => Spot { id: ada, field: :location, day: 10, until })
  expect staff.move([], each(30, 40), ends: ends) fails :misfit
  expect staff.erase([], ends: ends) fails :misfit
}

test "a lasting change is given an end, unless it's a status or a first value" {
  var staff = small_office()
  staff.record(change(0, ada, :location, :text("Oslo")))
  staff.record(change(10, ada, :location, :text("Rome"), note: "Audit"))
  staff.record(change(30, ada, :status, :ended))
  rome = Spot { id: ada, field: :location, day: 10 }
  expect staff.move([], 40, ends: [Spot { ..rome, day: 0 }]) fails :misfit
  expect staff.move([], 40, ends: [Spot { id: ada, field: :status, day: 30 }]) fails :misfit
  expect staff.move([], 10, ends: [rome]) fails :early_end(10)
  staff.move([], 20, ends: [rome])
  expect staff.ledger.in_force(ada, :location, 19)
    == Entry { day: 10, value: :text("Rome"), note: "Audit", until: 20 }
  expect staff.ledger.value(ada, :location, 20) == :text("Oslo")
}

test "a directory that was saved with a change before its record's start can still be mended" {
  var ledger = copy small_office().ledger
  ledger.put(di, :position, Entry { day: -5, value: :blank })
  ledger.put(di, :location, Entry { day: 10, value: :text("Oslo") })
  var staff = archive.unpack(archive.pack(Directory.of(ledger))) else panic("it has to load")
  staff.move([Spot { id: di, field: :location, day: 10 }], 20)
  early = Spot { id: di, field: :position, day: -5 }
  expect staff.move([early], -1) fails :no_start(_)
  if each(true, false) { staff.move([early], 1) } else { staff.erase([early]) }
  expect staff.ledger.entry(early) is none
}

test "a record can't be made to begin by leaving" {
  var staff = small_office(), leaving = change(10, di, :status, :ended)
  include(edit leaving, di, :name, :text("Dee"))
  staff.record(leaving)
  start = [Field.status, :name, :position].map(field => Spot { id: di, field, day: 0 })
  expect staff.move(start, 20) fails :no_start(_)
  expect staff.erase(start) fails :no_start(_)
}

test "a value has to suit its field" {
  var staff = small_office()
  expect staff.record(change(1, ada, :position, :link(bo))) fails :misfit
  expect staff.record(change(1, ada, :reports_to, :link(head))) fails :misfit
  expect staff.record(change(1, ada, :name, :text(" "))) fails :misfit
  expect staff.record(change(1, 99, :name, :text("Nobody"))) fails :misfit
}

type Week = Int where 0 <= it <= 5
type Post = Int where 1 <= it <= 4
type Step = point(Post, Week, Post?) | erase(Post, Week) | move(Post, Week, Week)

// The model is a plain table of reporting lines, which it tries on every day for every position.
type Lines = Map<(Id, Day), Id?>

fn model_boss(lines: Lines, position: Id, day: Day) -> Id? {
  for earlier in reverse 0..=day {
    if lines.get((position, earlier)) is some(boss) { return boss }
  }

  none
}

fn model_has_loop(lines: Lines) -> Bool {
  for day in 0..=6 {
    for start in 1..=4 {
      var at: Id? = start
      for _ in 0..5 { at = model_boss(lines, at else break, day) }
      if at is not none { return true }
    }
  }

  false
}

fn model_step(take lines: Lines, step: Step) -> Lines? {
  match step {
    :point(id, day, boss) => lines[(id, day)] = boss.map(it => Id(it))
    :erase(id, day) => _ = try lines.swap_remove((id, day))
    :move(id, from, to) => {
      boss = try lines.swap_remove((id, from))
      if lines.has((id, to)) { return none }
      lines[(id, to)] = boss
    }
  }

  if model_has_loop(lines) { none } else { lines }
}

fn is_accepted(edit staff: Directory, step: Step) -> Bool {
  match step {
    :point(id, day, boss) =>
      staff.record(change(day, id, :reports_to, boss.map(it => Value.link(it)) else :blank))
    :erase(id, day) => staff.erase([Spot { id, field: :reports_to, day }])
    :move(id, day, to) => staff.move([Spot { id, field: :reports_to, day }], to)
  } catch _ {
    return false
  }

  true
}

test "a directory takes and refuses the same edits of reporting lines as a plain model" (
  steps: List<Step>,
) {
  var staff = small_office(), lines = Lines()
  for position in [head, lead, clerk] { lines[(position, 0)] = position - 1 }
  for step in steps {
    expected = model_step(lines, step)
    expect is_accepted(edit staff, step) == (expected is not none)
    lines = expected else lines
  }

  for day in 0..=6 {
    for id in 1..=4 {
      expect staff.ledger.link(id, :reports_to, day) == model_boss(lines, id, day)
    }
  }
}

test "a change adds several records and swaps two people, or else changes nothing" {
  var staff = small_office()
  var made = Change { day: 5, adds: [:department, :department] }
  for id in [Id(9), Id(10)] {
    include(edit made, id, :status, :active)
    include(edit made, id, :name, :text("Lab {id}"))
  }

  include(edit made, bo, :position, :link(clerk))
  expect staff.record(made) fails :clash(Clash { day: 5, .. }, _)
  expect staff == small_office()

  include(edit made, di, :position, :link(head))
  staff.record(made)
  expect staff.ledger.link(di, :position, 4) == clerk
    and staff.ledger.link(di, :position, 5) == head
  expect staff.ledger.active(:department, 5) == [0, 9, 10]
}
