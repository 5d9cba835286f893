# Staff Directory Through Time

A directory of people, positions and departments in which every change has the date that it takes
effect. It runs in the browser, with no server. It's written in Stet, whose pages are experimental,
and it has only been tried in Chromium.

    stet run --watch    # Serves the page, and prints its address. It needs Node 22.15 or later.
    stet test           # The page tests need Chromium.
    stet prove
    stet release        # Writes the site to site/dist.

## Using it

The first visit shows a sample company. **Start your own** clears it.

- **Choose a day** with the date field or the timeline, or press Play to watch the whole story. The
  chart, the lists and the side pane all show that day. `[` and `]` step between changes, `t` is
  today, and `/` finds anyone, even if they've left.
- **Record a change** from any record's pane, with a date in the past or the future. The form says
  what each value replaces and how long it will last. It can change back on a date that you give.
  In the outline, dragging a position onto another fills in the form.
- **Mend the history** with the pencil beside a change: correct it, move it to another date, or
  remove it. Removing a record's start deletes the record. The last 50 edits can be undone, until
  the page is reloaded or another tab saves.
- **Download a backup** from the button at the top right. The data is only in this browser.

## Temporary changes

On any day, a field shows the latest-starting change that has begun and hasn't ended. A temporary
change's end is part of it, and has no value or note of its own.

- The history has a line for the start and one for the end, which names the value that comes back
  or says "no change". Each can be moved, so long as the start stays before the end. Removing the
  start removes both, removing the end makes the change last, and a correction keeps the end.
- When you move or remove a day's changes, only those that take effect that day are ticked at first.
  Ends are ticked if the day has nothing else.
- A second value on the same day replaces the first for as long as the second lasts. If the first
  lasts longer, even if it's temporary too, it stays in the history and takes over at the end.
  Otherwise it's gone, as it is once the second's end is removed or put off that far. While it's
  replaced, it can't be corrected, or cut so short that it would never show.
- Entering a value that's already in force changes nothing, unless it's only in force temporarily.
  So to keep someone in a post that they hold for a while, choose it again.
- **Directories and backups from before ends were saved read as they did.** A temporary change in
  one stays two ordinary changes. To tie them together, remove both and enter it again.

## The rules, and what's proved

1. **There's no reporting loop on any date.** It's proved that no directory has a loop of positions
   on any day, whether it came from an edit, from Undo or from a file. It's also proved that acting
   managers can't make a loop among people.
2. **A field never has two values on one day.** It's proved that of any two of a field's changes,
   one gives way, and that the field shows the latest that has begun and hasn't ended. A second
   value for the same day replaces the first, and the form says so before you save. Moving a
   change's start onto another's for the same field is refused.
3. **A backdated correction leaves later changes intact,** temporary ones included. It's proved that
   recording a change alters only its own entries and those of its day that it replaces, and that
   each field reads as it did before that day, and whenever a later change is in force. Moving or
   removing entries is proved to keep all the others, except one of the same start that a
   lengthened change now replaces. It's proved that the form gives no new value or end to a field of
   its record that wasn't touched. The entry that moves a position's earlier holder is only tested.
4. **Once a temporary change is over, its field reads as if it had never been entered.** It's proved
   that recording one leaves its field as it was from its end on, and that a day's value never
   depends on a change that's over, whatever else is in the history. It's also proved that no move
   puts a start on or after its end. That a change gets the end that you typed, in the form or by a
   move, is only tested. So is that it lasts once its end is removed.

These are proved too:

- On every day, a position has at most one holder. No current person or position depends on a
  position or department that doesn't exist then. A record has no values before it starts, and has
  a name from then on.
- A refused edit changes nothing, and a conflict that's reported really exists on the day that's
  named. That a good edit is never refused for another reason is only tested, against plain models
  of reporting lines and of one field's history, and by examples for the rest.
- Whoever acts for a vacancy is its stand-in, or else the holder or stand-in of the nearest position
  above that has one. Each position in a day's organization has the boss and the holder that were
  recorded for that day. That none is left out is only tested, and so is which position's line a
  person's manager comes from.

Everything else is only tested: what's drawn, the figures, the wording, the forms, Undo, saving and
backups. The largest company tried has 500 people. Two tabs keep each other's edits, but a browser
has no lock on its storage, so one of two saves in the same few milliseconds can be lost.

## What the brief left open

- Positions report to positions, and a person holds one at a time. A person's department is their
  position's, and a department is led by its highest position, or the first added if there's a tie.
- A stand-in acts whenever their position is vacant and they're on the staff, until they're cleared.
  One who stands in above their own level reports to that position's manager meanwhile.
- The date of a leaving or a closing is the first day without that person or position. Changes that
  were planned for later stay in the history, marked as having no effect.
- Date fields take the years 1900 to 2199, so that a half-typed year isn't taken for a date.
- The history says when changes take effect. It doesn't keep when they were entered, or by whom.

## The code

| In site/src | What's there |
|-|-|
| rules/ | Timelines, the ledger, conflicts, the directory and acting managers, with their claims |
| reports/ | Rows, history, the chart's layout and the timeline's graph, as plain functions |
| editing/ | What a form's entries come to, and what the forms say |
| state/ | The saved directory, the chosen day, the address and the open form |
| views/ | The markup, and the page tests |

It uses Stet's look, data_table, panes, zoomable, tree_view, undo, uploads, icons, avatar, dialog,
toasts, menus, tooltips, shortcuts and combobox. It leaves out tabs, because the sections are links
with addresses, and sortable, because nothing here is put in order by hand. The timeline is the
browser's own slider, since it needs only one thumb.
