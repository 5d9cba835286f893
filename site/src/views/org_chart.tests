import test_tabs { css }
import ../helpers { open_office, show_day }

test "the chart shows who holds or acts for each position, and marks what just changed"
    with test_tabs {
  tab = open_office(address: "/")
  expect tab.texts(css(".seat .heading")) == ["Ada", "Head", "Cy", "Di"]
  expect tab.texts(css(".seat .caption")) == ["Chief", "Acting: Ada", "Lead", "Clerk"]
  expect tab.count(css(".line")) == 3 and tab.count(css(".changed")) == 0
  show_day(tab, "2027-04-01")
  expect tab.texts(css(".seat .heading")) == ["Ada", "Cy", "Lead", "Di"]
  expect tab.texts(css(".vacant .caption")) == ["Acting: Cy"]
  expect tab.texts(css(".changed .heading")) == ["Cy"]
  tab.click("Di, Clerk")
  expect tab.address() == "/?view=chart&open=8" and tab.value("Day to show") == "2027-04-01"
}

test "a chain of command is drawn straight down" with test_tabs {
  boxes = open_office(address: "/").bounding_boxes(css(".seat rect"))
  expect boxes.size == 4
  for index in 1..4 {
    (above, below) = (boxes[index - 1], boxes[index])
    expect below.x == above.x and below.y > above.y + above.height
  }
}
