import test_tabs { css }
import ../helpers { facts_shown, open_office, show_day }

with test_tabs

fn item(title: Str) -> Text { css("[role=treeitem]", showing: title) }

test "dragging a position onto another fills in the form" {
  tab = open_office(address: "/")
  tab.click("Outline")
  tab.drag(item("Clerk"), item("Chief"))
  expect tab.value("Reports to") == "Chief"
  tab.click("Save")
  expect facts_shown(tab).has("Reports to: Chief")
  expect tab.attribute(item("Clerk"), "aria-level") == "2"
  show_day(tab, "2027-02-28")
  expect tab.attribute(item("Clerk"), "aria-level") == "4"
}

test "a phone gets the outline, and nothing sticks out" {
  tab = open_office(address: "/")
  tab.resize(360, 740)
  expect tab.has_text(item("Head"), "Acting: Ada") and tab.has_text(item("Lead"), "Cy")
  expect not tab.overflows_horizontally(css("html"))
  tab.click(item("Clerk"))
  expect facts_shown(tab).has("Held by: Di") and not tab.overflows_horizontally(css("html"))
}
