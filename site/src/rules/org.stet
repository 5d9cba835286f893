// The organization on one day: its open positions, and who is in each.
import ./directory { Directory }
import ./ledger { Ledger, shows_the_latest }
import ./loops { is_loop }
import ./schema { Day, Id }
import ./conflicts

// An open position. `level` counts the positions above it.
pub data Seat { boss: Id?, level: Int, holder: Id?, stand_in: Id? }

pub type Org { pub readonly seats: Map<Id, Seat> }
  claim every _, seat in @seats { is_well_placed(@seats, seat) }

spec fn is_well_placed(seats: Map<Id, Seat>, seat: Seat) -> Bool {
  seat.level >= 0 and match seat.boss {
    some(boss) => seats.get(boss) is some(above) and above.level + 1 == seat.level
    none => seat.level == 0
  }
}

spec fn is_open(ledger: Ledger, id: Id, day: Day) -> Bool {
  ledger.kind(id) is some(:position) and ledger.value(id, :status, day) is :active
}

spec fn is_as_recorded(ledger: Ledger, position: Id, seat: Seat, day: Day) -> Bool {
  seat.boss == ledger.link(position, :reports_to, day) and every person: Id {
    is_on_staff = ledger.is_active(person, day)
    holds = is_on_staff and ledger.link(person, :position, day) == position
    stands_in = is_on_staff and ledger.link(position, :stand_in, day) == person
    (seat.holder == person) == holds and (seat.stand_in == person) == stands_in
  }
}

// A stand-in only steps in while there's no holder.
pub fn Seat.occupant(self) -> Id? {
  claim result == if @holder is none { @stand_in } else { @holder }

  @holder else @stand_in
}

pub fn Org.on(staff: Directory, day: Day) -> Org {
  claim every id, seat in result.seats { is_as_recorded(staff.ledger, id, seat, day) }
  claim every id: Id { result.seats.has(id) == is_open(staff.ledger, id, day) }
  claim terminates

  ledger = staff.ledger
  holders = holders_on(staff, day)
  var seats = Map<Id, Seat>(), waiting = ledger.active(:position, day)

  // Each round seats the positions whose boss has a seat. There are no loops, so it always seats
  // some.
  while not waiting.is_empty() {
    invariant every _, seat in seats { is_well_placed(seats, seat) }

    // No position is dropped on the way.
    invariant every id: Id {
      is_open(ledger, id, day) == (seats.has(id) or waiting.has(id))
    }

    decreases waiting.size

    proof one_is_ready(staff, waiting, day)
    for at, id in waiting {
      invariant every it in waiting[..at] {
        if is_ready(ledger, waiting, it, day) { seats.has(it) }
      }

      invariant every it: Id {
        is_open(ledger, it, day) == (seats.has(it) or waiting.has(it))
      }

      invariant every _, seat in seats { is_well_placed(seats, seat) }
      invariant every seated, seat in seats { is_as_recorded(ledger, seated, seat, day) }

      boss = ledger.link(id, :reports_to, day)
      level = if boss is some(above) { (seats.get(above) else continue).level + 1 } else { 0 }
      stand_in = stand_in_on(ledger, id, day)
      _ = seats.get_or_insert(id, Seat { boss, level, holder: holders.get(id), stand_in })
    }

    waiting.retain(id => not seats.has(id))
  }

  Org { seats }
}

// Whether a position is at the top, or its boss is open and isn't waiting, and so has a seat.
spec fn is_ready(ledger: Ledger, waiting: [Id], id: Id, day: Day) -> Bool {
  boss = ledger.link(id, :reports_to, day) else return true
  is_open(ledger, boss, day) and not waiting.has(boss)
}

proof fn one_is_ready(staff: Directory, waiting: List<Id>, day: Day) {
  require waiting.size > 0 and every id in waiting { is_open(staff.ledger, id, day) }
  claim any id in waiting { is_ready(staff.ledger, waiting, id, day) }

  prove not is_loop(staff.ledger, waiting, day)
  prove every id in waiting {
    if staff.ledger.link(id, :reports_to, day) is some(boss) { is_open(staff.ledger, boss, day) }
  } by {
    boss_is_open(staff, id, day)
  }
}

proof fn boss_is_open(staff: Directory, id: Id, day: Day) {
  require is_open(staff.ledger, id, day)
  claim if staff.ledger.link(id, :reports_to, day) is some(boss) {
    is_open(staff.ledger, boss, day)
  }

  boss = staff.ledger.link(id, :reports_to, day) else return
  shows_the_latest(staff.ledger, id, :reports_to, day)
  prove not conflicts.exists_on(staff.ledger, :dead_link(id, :reports_to, boss), day)
}

fn holders_on(staff: Directory, day: Day) -> Map<Id, Id> {
  claim every position, person in result { staff.ledger.position_held(person, day) == position }
  claim every person: Id {
    if staff.ledger.position_held(person, day) is some(position) { result.get(position) == person }
  }

  ledger = staff.ledger
  var holders = Map<Id, Id>()
  for person in 0..ledger.records.size {
    invariant every position, holder in holders { ledger.position_held(holder, day) == position }
    invariant every earlier in 0..person {
      if ledger.position_held(earlier, day) is some(held) { holders.get(held) == earlier }
    }

    prove every other: Id {
      not conflicts.exists_on(ledger, :two_holders(person, other), day)
    }

    if ledger.position_held(person, day) is some(position) { holders[position] = person }
  }

  holders
}

// Someone who isn't on the staff that day can't stand in.
fn stand_in_on(ledger: Ledger, position: Id, day: Day) -> Id? {
  person = try ledger.link(position, :stand_in, day)
  if ledger.is_active(person, day) { person } else { none }
}

pub fn Org.holder(self, position: Id) -> Id? { (try @seats.get(position)).holder }

// Returns the positions that report straight to this one, or with none, those at the top.
pub fn Org.under(self, boss: Id?) -> List<Id> {
  claim every id: Id {
    result.has(id) == (@seats.get(id) is some(seat) and seat.boss == boss)
  }

  @seats.filter_map((id, seat) => if seat.boss == boss { some(id) } else { none }).sorted()
}

// Returns the positions that nobody holds, from the top down.
pub fn Org.vacancies(self) -> List<Id> {
  claim every id: Id {
    result.has(id) == (@seats.get(id) is some(seat) and seat.holder is none)
  }

  @seats.keys().filter(id => @seats[id].holder is none).sorted_by(id => (@seats[id].level, id))
}
