// The mark of someone who is acting has to show in full, however little room there is.
import test_tabs { BrowserTab, css }
import ../helpers { day, open_with }
import ../rules/fixtures { change }
import ../team { bo, team_after }

with test_tabs

const start = day("2026-01-01")
const longest_name = "Maximiliana Featherstonehaugh-Cholmondeley"

// Whether there are this many cells with a mark, and each has its whole mark inside it.
fn shows_marks(tab: BrowserTab, mark: Str, count: Int) -> Bool {
  cells = tab.bounding_boxes(css("td", showing: mark))
  marks = tab.bounding_boxes(css("td span:not(:has(*))", text: mark))
  cells.size == count
    and marks.size == count
    and List.filled_by(count, at => at).all(at => {
      marks[at].width > 20.0 and marks[at].x + marks[at].width <= cells[at].x + cells[at].width
    })
    and not tab.overflows_horizontally(css("td", showing: mark))
}

test "the People list marks an acting manager in full on a laptop" {
  name = each("Catherine Johnson", longest_name)
  tab = open_with(team_after([change(start, bo, :name, :text(name))]), "/?view=people")
  for width in [1366, 1100] {
    tab.resize(width, 900)
    expect shows_marks(tab, "acting", 2)
  }
}
