import ../rules/directory { Directory }
import ../rules/fixtures { add }
import ../rules/ledger { Ledger }
import ../rules/timeline { Entry }

test "any organization gets a card for each position, below its boss and clear of the rest" (
  bosses: List<u8>,
) {
  var ledger = Ledger()
  for id, choice in bosses {
    boss = Int(choice) % (id + 1)
    _ = ledger.add(:position)
    ledger.put(id, :status, Entry { day: 0, value: :active })
    ledger.put(id, :name, Entry { day: 0, value: :text("Post") })
    if boss != id {
      ledger.put(id, :reports_to, Entry { day: 0, value: :link(boss) })
    }
  }

  staff = Directory.of(ledger)
  cards = lay_out(Org.on(staff, 0)).cards
  expect cards.size == bosses.size
  for id, card in cards {
    if staff.ledger.link(id, :reports_to, 0) is some(boss) { expect cards[boss].y < card.y }
    for other in cards[..id] {
      expect (other.x - card.x).abs() > card_width or (other.y - card.y).abs() > card_height
    }
  }
}

test "lines run from the boss's card to the report's" {
  var staff = Directory()
  add(edit staff, :position, "Top", [])
  for boss in [0, 0, 1] { add(edit staff, :position, "Post", [(:reports_to, boss)]) }
  expect lay_out(Org.on(staff, 0)).cards == [
    Card { id: 0, x: 116, y: 0 },
    Card { id: 1, x: 0, y: 94, line: "M214 54 V74 H98 V94" },
    Card { id: 2, x: 232, y: 94, line: "M214 54 V74 H330 V94" },
    Card { id: 3, x: 18, y: 160, line: "M9 148 V187 H18 V187" },
  ]
}
