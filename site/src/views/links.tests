// The mark of someone who is acting has to show in full, however little room there is.
import test_tabs { BoundingBox, BrowserTab, css }
import ../helpers { open_with }
import ../offices { day, team_after }
import ../rules/fixtures { add, bo, change, chief, head, porter }

with test_tabs

const start = day("2026-01-01")
const longest_name = "Maximiliana Featherstonehaugh-Cholmondeley"

fn right_of(box: BoundingBox) -> F64 { box.x + box.width }

// There are this many cells with the mark, and each has all of it inside itself and the window.
fn expect_marks(tab: BrowserTab, mark: Str, count: Int, width: Int) {
  tab.resize(width, 2000)
  cells = tab.bounding_boxes(css("td", showing: mark))
  marks = tab.bounding_boxes(css("td span:not(:has(*))", text: mark))
  expect cells.size == count and marks.size == count
  expect not tab.overflows_horizontally(css("td", showing: mark))
  for at, box in marks {
    expect box.width > 20.0 and right_of(box) <= min(right_of(cells[at]), F64(width))
  }
}

test "the People list marks an acting manager in full on a laptop" {
  name = each("Catherine Johnson", longest_name)
  tab = open_with(team_after([change(start, bo, :name, :text(name))]), "/?view=people")
  for width in [1366, 1100] { expect_marks(tab, "acting", 2, width) }
}

const widths = [320, 390, 600, 760, 895, 896, 1100, 1150, 1200, 1280, 1366, 1920]

// Bo acts for Lead and Cook, and so as Di's and Eve's manager and as the leader of Office.
test "every table shows its marks in full, at every width and whatever the name" {
  set_time_limit(240s)
  name = each("Bo", longest_name, "W".repeat(80))
  staff = team_after([
    change(start, bo, :name, :text(name)),
    change(start, chief, :department, :blank),
    change(start, head, :department, :blank),
  ])

  tab = open_with(staff, "/")
  for (list, mark, count) in [
    ("people", "acting", 2), ("positions", "acts", 2), ("departments", "acting", 1),
  ] {
    tab.visit("/?view={list}")
    for width in widths { expect_marks(tab, mark, count, width) }
  }
}

// There the mark comes before the name, and with the dots after it, it's 56 pixels wide.
test "the outline has room for its marks, however deep they are" {
  var staff = team_after([change(start, bo, :name, :text(longest_name))]), boss = porter
  for _ in 0..14 {
    add(edit staff, :position, "Deputy to the assistant", [(:reports_to, boss)], day: start)
    boss = staff.next_id() - 1
  }

  tab = open_with(staff, "/")
  tab.click("Outline")
  for width in widths {
    tab.resize(width, 2000)
    outline = tab.bounding_box(css("[role=tree]"))
    marks = tab.bounding_boxes(css("[role=treeitem] span:not(:has(*))", showing: "Acting: "))
    expect marks.size == 16
    expect marks.all(it => it.width >= 56.0 and right_of(it) <= right_of(outline))
  }
}
