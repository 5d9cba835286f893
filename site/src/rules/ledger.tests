test "each field of each record has a history of its own" {
  var ledger = Ledger()
  ada = ledger.add(:person)
  bo = ledger.add(:person)
  ledger.put(ada, :location, Entry { day: 20, value: :text("Oslo") })
  ledger.put(ada, :phone, Entry { day: 10, value: :text("101") })
  expect ledger.value(ada, :location, 25) == :text("Oslo")
  expect ledger.value(ada, :phone, 25) == :text("101")
  expect ledger.value(bo, :location, 25) == :blank
  expect ledger.days_of(ada) == Set<Day>.of([10, 20])
}

test "a record that isn't there is blank" {
  expect Ledger().value(7, :name, 0) == :blank and Ledger().kind(7) is none
}

// The claims on what's saved and what's refused all call `fits`, so this spells out its answers.
test "each field takes just its own sort of value" {
  var ledger = Ledger()
  (person, position, department) =
    (ledger.add(:person), ledger.add(:position), ledger.add(:department))
  values: List<Value> = [
    :blank, :text("A"), :text(" "), :active, :ended, :link(0), :link(1), :link(2), :link(3),
  ]
  for id in 0..=3 {
    for field in Field.all {
      allowed: List<Value> = match (ledger.kind(id), field) {
        (some(_), :status) => [:active, :ended]
        (some(_), :name) | (some(:department), :purpose) => [:blank, :text("A")]
        (some(:person), :location | :email | :phone) => [:blank, :text("A")]
        (some(:person), :position) | (some(:position), :reports_to) => [:blank, :link(position)]
        (some(:position), :department) => [:blank, :link(department)]
        (some(:position), :stand_in) => [:blank, :link(person)]
        else => []
      }

      for value in values {
        spot = Spot { id, field, day: 5 }
        expect ledger.fits(spot, value) == allowed.has(value)
        expect ledger.fits(Spot { ..spot, until: 6 }, value)
          == (allowed.has(value) and field is not :status)
        expect not ledger.fits(Spot { ..spot, until: 5 }, value)
      }
    }
  }
}
