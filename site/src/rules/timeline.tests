fn city(day: Day, name: Str) -> Entry { Entry { day, value: :text(name) } }

test "a backdated entry lasts only until the next one" {
  var timeline = Timeline()
  for entry in [city(10, "Leeds"), city(30, "Oslo"), city(20, "Porto")] { timeline.put(entry) }
  expect timeline.value(9) == :blank
  expect timeline.value(19) == :text("Leeds")
  expect timeline.value(20) == :text("Porto") and timeline.value(29) == :text("Porto")
  expect timeline.value(30) == :text("Oslo")
}

test "a second value on one day replaces the first" {
  var timeline = Timeline()
  for entry in [city(10, "Leeds"), city(10, "Oslo")] { timeline.put(entry) }
  expect timeline.entries == [city(10, "Oslo")]
}

test "a later entry is kept even while it repeats the value before it" {
  var timeline = Timeline()
  for entry in [city(10, "Leeds"), city(30, "Oslo"), city(20, "Oslo")] { timeline.put(entry) }
  timeline.erase(20, none, none)
  expect timeline.value(29) == :text("Leeds") and timeline.value(30) == :text("Oslo")
}

test "a value replaces those of the same day for as long as it lasts" {
  var timeline = Timeline()
  timeline.enter(city(10, "Leeds"))
  timeline.enter(Entry { ..city(10, "Oslo"), until: 30 })
  timeline.enter(Entry { ..city(10, "Porto"), until: 20 })
  expect timeline.value(19) == :text("Porto") and timeline.value(20) == :text("Oslo")
  expect timeline.value(30) == :text("Leeds")
  timeline.enter(city(10, "Rome"))
  expect timeline.entries == [city(10, "Rome")]
}

test "a value runs on through entries that repeat it, whatever starts later" {
  var timeline = Timeline()
  timeline.put(Entry { ..city(5, "Oslo"), until: 40 })
  timeline.put(Entry { ..city(10, "Oslo"), until: 20 })
  timeline.put(city(15, "Rome"))
  expect timeline.end_of_value(12) == 40 and timeline.end_of_value(15) is none
  timeline.put(city(0, "Oslo"))
  expect timeline.end_of_value(12) is none
  timeline.put(Entry { ..city(7, "Leeds"), until: 30 })
  expect timeline.end_of_value(12) == 20
}
