test "each field of each record has a history of its own" {
  var ledger = Ledger()
  ada = ledger.add(:person)
  bo = ledger.add(:person)
  ledger.put(ada, :location, Entry { day: 20, value: :text("Oslo") })
  ledger.put(ada, :phone, Entry { day: 10, value: :text("101") })
  expect ledger.value(ada, :location, 25) == :text("Oslo")
  expect ledger.value(ada, :phone, 25) == :text("101")
  expect ledger.value(bo, :location, 25) == :blank
  expect ledger.days_of(ada) == Set<Day>.of([10, 20])
}

test "a record that isn't there is blank" {
  expect Ledger().value(7, :name, 0) == :blank and Ledger().kind(7) is none
}
