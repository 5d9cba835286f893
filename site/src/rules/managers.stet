// Who manages whom on one day, including who acts while a position is vacant.
import ./directory { Directory }
import ./org { Org, Seat }
import ./schema { Day, Id }

// Returns whoever answers for a position: its holder, or else its stand-in, or else whoever answers
// for the position above it.
pub fn in_charge(org: Org, position: Id) -> Id? {
  claim result == nearest_occupant(org, position)
  claim terminates

  var at = position
  loop {
    invariant nearest_occupant(org, at) == nearest_occupant(org, position)
    decreases level_of(org, at)

    seat = try org.seats.get(at)
    if seat.occupant() is some(person) { return person }
    at = try seat.boss
  }
}

spec fn level_of(org: Org, position: Id) -> Int { org.seats.get(position)?.level else 0 }

spec fn nearest_occupant(org: Org, position: Id) -> Id? {
  claim if result is some(person) { reaches(org, person, level_of(org, position)) }
  decreases level_of(org, position)

  seat = try org.seats.get(position)
  seat.holder else seat.stand_in else nearest_occupant(org, try seat.boss)
}

// Whether someone occupies a position at this level or a higher one.
spec fn reaches(org: Org, person: Id, level: Int) -> Bool {
  any _, seat in org.seats { seat.occupant() == person and seat.level <= level }
}

// Someone who stands in above their own level takes on that position's reporting line. Otherwise
// they'd be managing their own manager. At the same level, their own position comes first, and then
// the one that was added first.
spec fn gives_the_line(org: Org, person: Id, position: Id) -> Bool {
  seat = org.seats.get(position) else return false
  seat.occupant() == person and every id, other in org.seats {
    if other.occupant() == person {
      (is_own, is_other_own) = (seat.holder == person, other.holder == person)
      is_preferred = if is_own == is_other_own { id < position } else { is_other_own }
      if is_preferred { seat.level < other.level } else { seat.level <= other.level }
    }
  }
}

// The rule leaves no tie, so a manager never depends on the order that the seats are in.
pub proof fn only_one_gives_the_line(org: Org, person: Id, one: Id, other: Id) {
  require gives_the_line(org, person, one) and gives_the_line(org, person, other)
  claim one == other
}

spec fn has_a_seat(org: Org, person: Id) -> Bool {
  any _, seat in org.seats { seat.occupant() == person }
}

fn highest_seat(org: Org, person: Id) -> Id? {
  claim match result {
    some(id) => gives_the_line(org, person, id)
    none => not has_a_seat(org, person)
  }

  claim if result is some(id) {
    org.seats.get(id)?.occupant() == person and not reaches(org, person, level_of(org, id) - 1)
  }

  var highest: Id? = none
  for id, seat in org.seats {
    invariant if highest is some(best) { org.seats.get(best)?.occupant() == person }
    invariant every other, it in org.seats {
      if not _rest.has(other) and it.occupant() == person {
        highest is some(best) and rank_of(org, best) <= rank_of(org, other)
      }
    }

    if seat.occupant() != person { continue }
    if highest is some(best) and rank_of(org, best) < rank_of(org, id) { continue }
    highest = id
  }

  highest
}

// Of the positions that someone occupies, the least in this order gives their reporting line.
fn rank_of(org: Org, position: Id) -> (Int, Bool, Id) {
  seat = org.seats[position]
  (seat.level, seat.holder is none, position)
}

// `position` is the one that's reported to. A manager who doesn't hold it is acting.
pub data Manager { person: Id, position: Id, is_acting: Bool }

spec fn manager_above(org: Org, seat: Seat) -> Manager? {
  position = try seat.boss
  person = try nearest_occupant(org, position)
  Manager { person, position, is_acting: org.seats.get(position)?.holder != person }
}

pub fn manager_of(org: Org, person: Id) -> Manager? {
  // It's whoever answers for the position above the person's highest one.
  claim if has_a_seat(org, person) {
    any id, seat in org.seats {
      gives_the_line(org, person, id) and result == manager_above(org, seat)
    }
  } else {
    result is none
  }

  // A manager is always higher up than the person is, in any of their positions.
  claim every level: Int {
    if result is some(manager) and reaches(org, person, level) {
      reaches(org, manager.person, level - 1)
    }
  }

  position = try org.seats[try highest_seat(org, person)].boss
  manager = try in_charge(org, position)
  Manager { person: manager, position, is_acting: org.seats[position].holder is none }
}

// The everyday case, from what was recorded to who is named: unless someone stands in elsewhere,
// they're managed by the holder of the position that theirs reports to.
pub proof fn the_holder_above_manages(
  staff: Directory,
  person: Id,
  own: Id,
  boss: Manager,
  day: Day,
) {
  spec ledger = staff.ledger

  require ledger.kind(own) is some(:position) and ledger.is_active(own, day)
  require ledger.position_held(person, day) == own
  require ledger.link(own, :reports_to, day) == boss.position
  require ledger.position_held(boss.person, day) == boss.position and not boss.is_acting
  require every other: Id { ledger.link(other, :stand_in, day) != person }

  claim manager_of(Org.on(staff, day), person) == boss
}

// Stand-ins can't make a loop among people: there's no group in which everyone's manager is in that
// same group. So nobody manages themselves, directly or through others.
pub proof fn people_never_loop(org: Org, ring: [Id]) {
  claim ring.is_empty() or not is_self_managed(org, ring)

  if ring.size > 0 and is_self_managed(org, ring) and highest_seat(org, ring[0]) is some(seat) {
    nobody_reaches(org, ring, level_of(org, seat))
  }
}

spec fn is_self_managed(org: Org, ring: [Id]) -> Bool {
  every person in ring {
    manager_of(org, person) is some(manager) and ring.has(manager.person)
  }
}

proof fn nobody_reaches(org: Org, ring: [Id], level: Int) {
  require is_self_managed(org, ring)
  claim every person in ring { not reaches(org, person, level) }
  decreases max(level + 1, 0)

  if level >= 0 { nobody_reaches(org, ring, level - 1) }
}
