// Where the org chart's cards go. The first level that branches is spread out in columns, and the
// levels under it are indented, which keeps the chart narrow enough to read.
import ../rules/org { Org }
import ../rules/schema { Id }

pub const card_width = 196
pub const card_height = 54
const indent = 18
const column_gap = 18
const row_step = card_height + 12
const level_step = card_height + 40

// `line` is an SVG path from the boss's card to this one.
pub data Card { key id: Id, x: Int, y: Int, line: Text = "" }
pub data Layout { cards: List<Card> = [], width: Int = 0, height: Int = 0 }

pub fn lay_out(org: Org) -> Layout {
  var layout = Layout {}
  for top in org.under(none) { _ = layout.spread(org, top, 0) }

  // A card that kept changing places in the page would lose its animation.
  layout.cards.sort_by(card => card.id)
  layout
}

fn Layout.next_column(self) -> Int {
  if @width == 0 { 0 } else { @width + column_gap }
}

// This and the next two return the index of the position's card.
fn Layout.place(edit self, id: Id, x: Int, y: Int) -> Size {
  @cards.push(Card { id, x, y })
  @width = max(@width, x + card_width)
  @height = max(@height, y + card_height)
  @cards.size - 1
}

// Centers a position over its reports.
fn Layout.spread(edit self, org: Org, id: Id, y: Int) -> Size {
  reports = org.under(id)
  if reports.is_empty() { return @place(id, @next_column(), y) }

  var below = List<Size>()
  for report in reports {
    below.push(
      if reports.size == 1 {
        @spread(org, report, y + level_step)
      } else {
        @stack(org, report, @next_column(), y + level_step)
      }
    )
  }

  x = (@cards[below[0]].x + @cards[below[below.size - 1]].x) / 2
  for index in below {
    edit card = @cards[index]
    card.line = elbow(x + card_width / 2, y, card.y - 20, card.x + card_width / 2, card.y)
  }

  @place(id, x, y)
}

// Lists a position's reports under it.
fn Layout.stack(edit self, org: Org, id: Id, x: Int, y: Int) -> Size {
  own = @place(id, x, y)
  for report in org.under(id) {
    top = @cards[@cards.size - 1].y + row_step
    middle = top + card_height / 2
    index = @stack(org, report, x + indent, top)
    @cards[index].line = elbow(x + indent / 2, y, middle, x + indent, middle)
  }

  own
}

// Every line has the same commands, so that the browser can animate one into another.
fn elbow(from_x: Int, boss_y: Int, turn_y: Int, to_x: Int, to_y: Int) -> Text {
  "M{from_x} {boss_y + card_height} V{turn_y} H{to_x} V{to_y}"
}
