// The reporting lines as a picture, whose cards glide to their new places as the day changes.
import extra/zoomable { Zoomable }
import ../reports/layout { Card, card_height, card_width, lay_out }
import ../reports/names { hue_of, initials, shortened }
import ../reports/rows { PositionRow, position_row }
import ../state/calendar
import ../state/place
import ../state/shown
import ../state/store

// The frame keeps its size and the chart is scaled inside it, since a viewBox can't be animated.
const frame_width = 1000.0
const frame_height = 530.0
const margin = 10.0

pub view OrgChart() {
  live drawn = lay_out(shown.chart)
  live fit_across = (frame_width - 2.0 * margin) / F64(max(@drawn.width, 1))
  live fit_down = (frame_height - 2.0 * margin) / F64(max(@drawn.height, 1))
  live scale = min(1.15, min(@fit_across, @fit_down))
  live left = (frame_width - F64(@drawn.width) * @scale) / 2.0

  <div class="chart">
    <Zoomable label="Org chart" fills most={5.0 / @scale}>
      <svg
        viewBox="0 0 {frame_width} {frame_height}"
        width={frame_width * 3.0}
        height={frame_height * 3.0}
      >
        <g class="glides" style.transform="translate({@left}px, {margin}px) scale({@scale})">
          for card in @drawn.cards if not card.line.is_empty() {
            <path class="line" d={card.line}/>
          }
          for card in @drawn.cards { <PositionCard card={card}/> }
        </g>
      </svg>
    </Zoomable>
  </div>
}

// A card opens its holder, or the position itself if that's vacant.
view PositionCard(card: Card) {
  live row = position_row(store.ledger, shown.chart, card.id, calendar.day)
  live target = shown.chart.holder(card.id) else card.id
  live heading = if @row.is_vacant { @row.title } else { @row.person.name }

  <g
    class="seat glides tone-{hue_of(store.ledger, @row.department.id)}"
    class.vacant={@row.is_vacant}
    class.open={place.open == card.id or place.open == @target}
    class.changed={shown.has_changed(card.id) or shown.has_changed(@target)}
    style.transform="translate({card.x}px, {card.y}px)"
  >
    <a href={place.record_link(@target)} aria-label="{@heading}, {caption(@row)}">
      <rect width={card_width} height={card_height} rx="10"/>
      <circle cx="26" cy="27" r="17"/>
      <text class="initials" x="26" y="31">
        if @row.is_vacant { "?" } else { {initials(@heading)} }
      </text>
      <text class="heading" x="50" y="24">{shortened(@heading, 19)}</text>
      <text class="caption" x="50" y="40">{shortened(caption(@row), 26)}</text>
    </a>
  </g>
}

fn caption(row: PositionRow) -> Text {
  if not row.is_vacant { return row.title }
  if row.person.id is none { "Vacant" } else { "Acting: {row.person.name}" }
}
