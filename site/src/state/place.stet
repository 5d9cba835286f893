// Which list is showing, and which record is open. Both are in the address, so Back works.
import router
import ../rules/schema { Id }
import ./store

pub table Section | label: Str {
  chart           | "Chart"
  people          | "People"
  positions       | "Positions"
  departments     | "Departments"
  changes         | "Changes"
}

pub live section = Section.from_name(router.query("view") else "") else Section.all[0]

// The address may name a record that has been deleted, or was never there.
pub live open = existing(router.query("open") else "")

fn existing(number: Str) -> Id? {
  id = try Id.of(try number.to_int())
  if store.ledger.start_of(id) is none { none } else { id }
}

pub fn record_link(id: Id) -> Href { "?view={@section.name}&open={id}" }

pub fn section_link(target: Section) -> Href { "?view={target.name}" }

// Whether there's room for a list and the side pane together. style.css has the same width.
const wide_screen = "(min-width: 56rem)"

pub var is_wide = Window.matches_media(wide_screen)

task follow_the_window {
  loop {
    await Window.wait_for(["resize"])
    @is_wide = Window.matches_media(wide_screen)
  }
}
