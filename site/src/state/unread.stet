// Saved text that couldn't be read. It stays under its slot's key until the next save, which sets
// it aside under "KEY.unread", or "KEY.unread.2" and so on if there are earlier ones.

fn key_of(slot: Str, number: Int) -> Text {
  if number == 1 { "{slot}.unread" } else { "{slot}.unread.{number}" }
}

fn count_set_aside(slot: Str) -> Int {
  var count = 0
  while Storage.get(:unsent, key_of(slot, count + 1)) is not none { count += 1 }
  count
}

pub fn last_set_aside(slot: Str) -> Text? {
  Storage.get(:unsent, key_of(slot, max(1, count_set_aside(slot))))
}

// A slot doesn't set the same text aside twice, so one that came back wouldn't be the last.
pub fn set_aside_last(slot: Str, text: Str) {
  if last_set_aside(slot) == text { return }
  _ = Storage.set(:unsent, key_of(slot, count_set_aside(slot) + 1), text)
}
