# Staff Directory Through Time

A directory of people, positions and departments in which every change has the date that it takes
effect. It runs in the browser, with no server. It's written in Stet, whose pages are experimental,
and it has only been tried in Chromium.

    stet run --watch    # Serves the page, and prints its address. It needs Node 22.15 or later.
    stet test           # The page tests need Chromium.
    stet prove
    stet release        # Writes the site to site/dist.

## Using it

The first visit shows a sample company. **Start your own** clears it.

- **Choose a day** with the date field or the timeline, or press Play to watch the whole story. The
  chart, the lists and the side pane all show that day. `[` and `]` step between changes, `t` is
  today, and `/` finds anyone, even if they've left.
- **Record a change** from any record's pane, with a date in the past or the future. The form says
  what each value replaces and how long it will last. It can change back on a date that you give.
  In the outline, dragging a position onto another fills in the form.
- **Mend the history** with the pencil beside a change: correct it, move it to another date, or
  remove it. Removing a record's start deletes the record. The last 50 edits can be undone, until
  the page is reloaded or another tab saves.
- **Download a backup** from the button at the top right. The data is only in this browser.

## The rules, and what's proved

1. **There's no reporting loop on any date.** It's proved that no directory has a loop of positions
   on any day, whether it came from an edit, from Undo or from a file. It's also proved that acting
   managers can't make a loop among people.
2. **A field never has two values on one day.** That's proved of every field's history. A second
   value for the same day replaces the first, and the form says so before you save. Moving a change
   onto another for the same field is refused.
3. **A backdated correction leaves later changes intact.** It's proved that recording a change
   alters only its own entries, and that each field reads as it did before that day, and from its
   next entry on. Moving or removing entries is proved to keep all the others. It's proved that the
   form gives no new value to a field of its record that wasn't touched. The entry that ends a
   temporary change, and the one that moves a position's earlier holder, are only tested.

These are proved too:

- On every day, a position has at most one holder. No current person or position depends on a
  position or department that doesn't exist then. A record has no values before it starts, and has
  a name from then on.
- A refused edit changes nothing, and a conflict that's reported really exists on the day that's
  named. That a good edit is never refused for another reason is only tested, against a plain model
  for reporting lines and by examples for the rest.
- Whoever acts for a vacancy is its stand-in, or else the holder or stand-in of the nearest position
  above that has one. Each position in a day's organization has the boss and the holder that were
  recorded for that day. That none is left out is only tested, and so is which position's line a
  person's manager comes from.

Everything else is only tested: what's drawn, the figures, the wording, the forms, Undo, saving and
backups. The largest company tried has 500 people. Two tabs keep each other's edits, but a browser
has no lock on its storage, so one of two saves in the same few milliseconds can be lost.

## What the brief left open

- Positions report to positions, and a person holds one at a time. A person's department is their
  position's, and a department is led by its highest position, or the first added if there's a tie.
- A stand-in acts whenever their position is vacant and they're on the staff, until they're cleared.
  One who stands in above their own level reports to that position's manager meanwhile.
- The date of a leaving or a closing is the first day without that person or position. Changes that
  were planned for later stay in the history, marked as having no effect.
- Date fields take the years 1900 to 2199, so that a half-typed year isn't taken for a date.
- The history says when changes take effect. It doesn't keep when they were entered, or by whom.

## The code

| In site/src | What's there |
|-|-|
| rules/ | Timelines, the ledger, conflicts, the directory and acting managers, with their claims |
| reports/ | Rows, history, the chart's layout and the timeline's graph, as plain functions |
| editing/ | What a form's entries come to, and what the forms say |
| state/ | The saved directory, the chosen day, the address and the open form |
| views/ | The markup, and the page tests |

It uses Stet's look, data_table, panes, zoomable, tree_view, undo, uploads, icons, avatar, dialog,
toasts, menus, tooltips, shortcuts and combobox. It leaves out tabs, because the sections are links
with addresses, and sortable, because nothing here is put in order by hand. The timeline is the
browser's own slider, since it needs only one thumb.
