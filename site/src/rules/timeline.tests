fn city(day: Day, name: Str) -> Entry { Entry { day, value: :text(name) } }

test "a backdated entry lasts only until the next one" {
  var timeline = Timeline()
  for entry in [city(10, "Leeds"), city(30, "Oslo"), city(20, "Porto")] { timeline.put(entry) }
  expect timeline.value(9) == :blank
  expect timeline.value(19) == :text("Leeds")
  expect timeline.value(20) == :text("Porto") and timeline.value(29) == :text("Porto")
  expect timeline.value(30) == :text("Oslo")
}

test "a second value on one day replaces the first" {
  var timeline = Timeline()
  for entry in [city(10, "Leeds"), city(10, "Oslo")] { timeline.put(entry) }
  expect timeline.entries == [city(10, "Oslo")]
}

test "a later entry is kept even while it repeats the value before it" {
  var timeline = Timeline()
  for entry in [city(10, "Leeds"), city(30, "Oslo"), city(20, "Oslo")] { timeline.put(entry) }
  timeline.erase(20)
  expect timeline.value(29) == :text("Leeds") and timeline.value(30) == :text("Oslo")
}
