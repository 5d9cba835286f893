# Staff Directory Through Time

A directory of people, positions and departments in which every change has the date that it takes
effect. It runs in the browser, with no server. It's written in Stet, whose pages are experimental,
and it has only been tried in Chromium.

    stet run --watch    # Serves the page, and prints its address. It needs Node 22.15 or later.
    stet test           # The page tests need Chromium.
    stet prove
    stet release        # Writes the site to site/dist.

## Using it

The first visit shows a sample company. **Start your own** clears it.

- **Choose a day** with the date field or the timeline, or press Play to watch the whole story. The
  chart, the lists and the side pane all show that day. `[` and `]` step between changes, `t` is
  today, and `/` finds anyone, even if they've left.
- **Record a change** from any record's pane, with a date in the past or the future. The form says
  what each value replaces and how long it will last. It can change back on a date that you give.
  If Save would record nothing, or give that date to no value, the form stays open and says why.
  In the outline, dragging a position onto another fills in the form.
- **Mend the history** with the pencil beside a change: correct it, move it to another date, give it
  an end, or remove it. Removing a record's start deletes the record. The last 50 edits can be
  undone, until the page is reloaded or another tab saves.
- **Download a backup** from the button at the top right. The data is only in this browser.
- **Take a staff list out, or bring one in,** from the same button. See "Staff lists".
- **If what was saved can't be read,** the page says so and shows the sample. The notice and "Your
  data" offer that text as a download, exactly as it was saved. The next save sets it aside, and
  "Your data" goes on offering it, or the latest if there are several.

## Temporary changes

On any day, a field shows the latest-starting change that has begun and hasn't ended. A temporary
change's end is part of it, and has no value or note of its own.

- The history has a line for the start and one for the end, which names the value that comes back
  or says "no change". Each can be moved, so long as the start stays before the end. Removing the
  start removes both, removing the end makes the change last, and a correction keeps the end.
- A lasting change that's given an end keeps its value and its note, and is then like any temporary
  one. If the record has several that day, you tick which. A record's start and first values, a
  leaving, a closing, a return and a reopening can't be given one.
- When you move or remove a day's changes, only those that take effect that day are ticked at first.
  Other changes' ends start unticked, unless the day has nothing else. Two ends of one start can't
  be edited at once. A record's lasting first values move with its start.
- A second value on the same day replaces the first for as long as the second lasts. If the first
  lasts longer, even if it's temporary too, it stays in the history and takes over at the end.
  Otherwise it's gone, as it is once the second's end is removed or put off that far. While it's
  replaced, it can't be corrected, or cut so short that it would never show.
- The dialogs name each value that would go in this way, and a note that would be replaced, but see
  "Known limits". This is only tested.
- A value that's already in force isn't recorded again, unless it's only in force temporarily. So to
  keep someone in a post that they hold for a while, choose it again.
- **Directories and backups from before ends were saved read as they did.** A temporary change in
  one stays two ordinary changes. To tie them together, remove the second and give the first an end.

## Closing a position

If open positions report to it on the closing date, the form lists them, each with its holder or as
vacant. Save closes it and moves them to the position under "Its reports go to", as one edit with
one Undo. Their holders, their departments and their own reports stay as they are.

- The choice starts as the position that it reports to on that date, or None. It follows the date
  and other tabs' edits until you make your own. The list always follows them.
- With a date for reopening, the moves are temporary, and end on that date.
- A position that only reports there for a while is moved until it would have gone back to another
  boss or to none, or until the reopening if that's sooner. The list gives that date. It's worked
  out without the changes that start after the closing, so it still suits if those are removed.
- Each move is an ordinary change, and stays where it is if the closing is moved or removed. So it
  gives way to that position's later changes, and replaces one of the same day. The list says so,
  under the position.
- Your note goes with the closing alone. A move only keeps the note that its position's reporting
  line already had for that day.
- Only the listed positions are moved. If another would report to it while it's closed, because that
  one opens, reopens, moves or comes back there later, nothing is saved and the form says why. The
  same goes for a position that somebody would hold.
- Choosing one of the listed positions, or one below them, would make a loop, and is refused. To put
  one of the team in charge, first move that one up. A choice that isn't open for as long as they'd
  report to it is refused too.

## Staff lists

**The download** is the shown day's staff as CSV, sorted by name, with the columns Name, Position,
Department, Manager, Location, Email and Phone. A manager who shares a name with someone else on the
staff is given by email, if they have one. A cell that a spreadsheet would run or alter, such as a
phone number, starts with `'`. Some spreadsheets show that mark, and an import drops it.

**An import** takes a file and an effective date, from "Your data" or the empty chart. The file is
UTF-8 CSV, with commas or semicolons, and those headings in any order. Only Name is required. Empty
rows and other columns are skipped. A missing column leaves its field alone, and an empty cell means
none. Capitals and outer spaces never count as a difference.

- **Who.** A row is the person with its email, or else the one with its name whom no other row's
  email claims, preferring those on the staff that day. Otherwise someone new joins. One who has
  left returns. Those not listed stay, unless "This is the whole staff" is ticked. Then they leave.
- **Position.** They keep theirs if it has that title, and it moves to the row's department.
  Otherwise, in the rows' order, they take the first-added position with that title and department
  that nobody else would hold then or later, or else a new one. Without a Department column, any
  department will do. Unknown departments are created, and nothing is closed.
- **A new position** for someone who holds one that day takes what the file has no column for from
  the old one, as that was on the date, before the import. So it's in the same department, and
  reports to the same position. The preview shows both. These last, even if the old one's were
  temporary, so the import is refused if that department or position is to be closed.
- **Manager.** It's the name or the email of anyone on the staff after the import. The reporting
  line stays if they'd have that manager anyway, acting or not. Otherwise their position goes under
  the manager's own, or under none if the cell is empty.
- **Only differences are recorded,** as lasting changes, so a repeated temporary value stays
  temporary. A value replaces one of the same day, and keeps its note. As in the forms, nobody can
  leave or return on a day when their status already changes, or if their next change of status is
  that same one. Only the outcome has to keep the directory's rules, so people can swap.
- **The preview** lists all that would be recorded, and follows the date, the tick and other tabs'
  edits. It closes if another tab replaces the directory. One Undo takes back the whole import.
  Once Undo has gone, its changes can only be moved or removed by ticking each.
- **Bring lists in by the order of their dates.** As a newer one recorded only differences, an older
  one that comes in later can override what it said, or make a second department of the same name.
  The preview doesn't warn of that.
- **Any problem stops the whole import.** The rows' problems are listed together, by the numbers
  that a spreadsheet shows. Once there are none, an outcome that would break a rule on any date is
  explained as in the forms. A file that can't be read, lacks Name, repeats one of the headings or
  lists nobody is refused.

**The limits of matching:**

- Names, emails, titles and departments are those of the effective date, or for someone who starts
  later, of their first day. A former or a future name or email isn't looked for.
- Spelling, accents, word order and inner spaces count, so "Lund, Di" isn't "Di Lund". Capitals
  follow Unicode's general rules, which don't pair Turkish İ with i. A phone number is just text.
- Someone whose name has changed is only recognized by their email. Without it they join as a new
  person, so read who joins and leaves in the preview. A newcomer with the name or the email of
  someone who has left is taken for that person. The preview marks neither as doubtful.
- Rows with the same email are one person, and so are rows with the same name and no email. An email
  that several of the staff share is refused. So is a download that has such people, if it's brought
  back in. To tell two namesakes apart, first give at least one of them an email in the directory.
- A manager's name that several people share is refused. The exception is how a download writes it:
  they're the manager already, and the only one of that name without an email.
- Only positions and departments that are open on the date are matched. One that's closed, or opens
  later, gets a new namesake. A vacancy that's to be closed is still taken, so the import is refused
  until that closing is removed. A changed title or department name never renames anything.
- A name that several departments share is refused, unless the person keeps a position that's in one
  of them.
- Someone who returns keeps their old position only if it's open, and nobody else would hold it that
  day. If not, the row needs a Position.
- Stand-ins aren't changed. One who acts above their own position has that post's manager, so a row
  that names another may be impossible.
- A row that's short of cells has empty ones. One with text beyond the last heading is refused,
  since a cell has probably been split at a comma.

## Two tabs

- When another tab replaces the whole directory, by restoring, clearing, loading the sample, or
  undoing or redoing one of those, an open form closes, saves nothing and says why. So does a form
  whose own record another tab deletes or undoes.
- Other edits leave a form open, with what was typed and ticked. If a record that was chosen in it
  has gone, you're asked to choose again.
- **In a dialog for removing, moving or ending,** another tab's edit never ticks or unticks a box,
  and a new box starts unticked. A change keeps its box when it's corrected or its end is altered.
  If something that's ticked is no longer offered by itself, the dialog closes, saves nothing and
  says why. That includes a record's start, once it has other first values.
- **A correction** closes in the same way when another tab moves or removes a change that you're
  correcting, or replaces it with a longer one. Those are the changes whose fields you touch, even
  afterward, or all of the day's until you touch one. It also closes once the day has none left.
  Other edits leave it open, and it keeps whatever end its change has by then. While a shorter
  change of the same day replaces that one, Save is held back and says why.
- To tell these apart, the browser keeps a random mark for the directory and one for each record
  that's added. Backups don't have them. A tab that's still running an older version of the page
  doesn't write them, so reload every tab after an update.

## The rules, and what's proved

The proofs cover what the page works out, and not the screen. So for every rule, these are only
tested: what's drawn and how it's worded, that Save is given what you typed, ticked or previewed,
Undo, following other tabs, and the browser's storage and files.

1. **There's no reporting loop on any date.** This is proved of positions, whether the directory
   came from an edit, from Undo or from a file. It's also proved that acting managers can't make a
   loop among people.
2. **A field never has two values on one day.** It's proved that a field shows the latest-starting
   change that has begun and hasn't ended, and that there's never a tie. A second value for the same
   day replaces the first. Moving a change's start onto another's for the same field is refused.
3. **A backdated correction leaves later changes intact,** temporary ones included. It's proved that
   recording a change, or giving one an end, alters no change of another day. Each field reads as it
   did before that day, and whenever a later change is in force. An absence is proved to keep other
   days' changes too. It alters only the record's status and its reports' lines, until the return.
4. **Once a temporary change is over, its field reads as if it had never been entered.** This is
   proved, whatever else is in the history.
5. **Moving or removing does just what was ticked.** Which changes the dialog offers, and which it
   ticks at first, is only tested. These are proved:
   - A change keeps its value and its note when it's moved, is given an end or loses its end.
   - No copy stays on the old date, and nothing is added.
   - Every other change stays, unless one of the same day is lengthened and now replaces it.
   - A start stays before its end. A status or a record's lasting first value never gets an end.
6. **The form saves what was typed, and nothing else.** These are proved:
   - A field that you touch shows what you typed on the effective date, without its outer spaces.
     It's left alone if it has that value already, for good or with the same dates.
   - It gets the end that you typed. A correction keeps the end of the change that's on that date
     when you save. That this is still the change that you meant is only tested.
   - A position's earlier holder is swapped or unassigned as you chose, with the same end. A swap
     isn't accepted if there's no position to hand over.
   - Nothing else reads differently on any day, except the status that the form is there to set,
     and a closing's moves.

   A note that you type is proved to go with the new values. That the record's other values for that
   day share it, and which note is kept if you type none, are only tested.
7. **An edit that breaks no rule is accepted.** This is proved of recording a change or an absence,
   and of moving, ending and removing, and none of those can hang or panic. It's proved too that a
   refused edit changes nothing, that a reported conflict would really happen on the day that's
   named, and that a text box takes any text. The form is proved to hold a change back just for:
   - no name, or an unfinished choice
   - an end or a return that isn't after the start
   - nothing new to record, or an end that no value would get
   - dates that don't suit the record's status

   A save is also refused if another tab has just saved, or has replaced the change that's being
   corrected. So is an edit that names a missing change, a record of the wrong kind or two ends of
   one start. That no dialog makes such an edit is only tested.
8. **A saved directory or a backup reads back the same.** It's proved that any directory's JSON
   decodes to that directory, with its ends, notes and marks. The browser's JSON parser is assumed
   to be right. That older saves and backups still read as they did is only tested.
9. **A person's manager is whoever answers for the position above their highest one.** That's its
   holder, or else its stand-in, or else whoever answers for the next position up. This is proved,
   including when there's no manager and when one is acting. It's also proved that a day has just
   the positions that are open then, each with the boss, holder and stand-in that were recorded.
10. **Save either records something or says why it didn't.** It's proved that a change which the
    form lets through alters the history. That a move to the same date is held back is only tested.
11. **A form never saves to a record other than the one it was opened for.** This is only tested.
12. **An import records exactly what its preview showed, or nothing. Afterward, every row is true on
    that date.** It's proved that the values which were worked out are saved together or not at all,
    that each is a difference, and that nothing else is saved. The rows are checked against the
    outcome on every import, and that check is proved: every cell is true of someone on the staff.
    Whether that's the right person is only tested. So are reading the file, which position and
    reporting line each row gets, who leaves, which lists are refused, and the preview.
13. **An import leaves earlier days, and every separately entered later change, intact.** It's
    proved that it adds, alters and removes no change of another day. Each field reads as it did
    before that date, and whenever a later change is in force. That a value keeps the notes of those
    that it replaces is only tested.
14. **Bringing a day's download back in, for that day, never changes anything.** It has nothing to
    record, or it's refused because people can't be told apart. This is only tested, on random
    histories. So is what the download holds, and it hasn't been opened in a spreadsheet.
15. **A closing and its moves are saved together, or nothing is saved and the form says why.** It's
    proved that they're recorded whole or not at all, and that no move gets your note. It's also
    proved that each report is then under the chosen position until any reopening, or until it would
    have gone back to another boss, except while a later change is in force.
16. **No position is moved unless the form listed it.** It's proved that the list has just the open
    positions that report to it on the closing date, and that just those are moved. Apart from the
    closing and its moves, nothing reads differently on any day.
17. **Closing a position never changes whom another reports to, on a day when that one wouldn't have
    reported to it.** This is proved, with a reopening and without one.
18. **Whatever another tab does, a dialog removes, moves or ends only what you left ticked, and a
    correction keeps its change's end.** This is only tested, on random edits and their undoing.
    Changes have no marks, so one that's replaced by another with the same dates counts as
    corrected.
19. **Someone for whom an import makes a new position keeps their department and their reporting
    line, unless the file has that column.** This is only tested, on random histories and lists.

These are proved too:

- On every day, a position has at most one holder.
- No move or removal leaves a change before its record's start, even one that empties a field. A
  directory that was saved with such a change still loads.
- Every value suits its field. Which values suit which fields is only tested.
- The vacancies, and the positions under each position and in each department, are all found. So is
  whoever answers for each position.
- A department's positions start with its highest, which is the one with the fewest positions above
  it. Who is named as the department's leader is only tested.

Every edit and every load is searched for conflicts, on all dates. The search is proved to miss none
and to invent none. But for these three rules, the proof takes the search's own word for what a
conflict is, so whether it looks for the right thing is only tested:

- No current person or position depends on a position or department that doesn't exist then.
- A record has no values before it starts.
- It has a name from then on.

Everything else is only tested, including the figures. The largest company in the tests has 500
people. The sample company is checked as it's built, and would panic if it broke a rule. No proof
covers running out of memory.

A recorded edit can still be lost in two ways:

- The browser's storage holds about 5 MB, which some 5,000 people nearly fill. An edit that doesn't
  fit isn't refused. It's shown, with a warning that it couldn't be saved, and a reload loses it.
  Unreadable data that's too large to set aside stops every save in the same way.
- Two tabs keep each other's edits, but a browser has no lock on its storage. So one of two saves in
  the same few milliseconds can be lost.

## Other rules

- Positions report to positions, and a person holds one at a time. A person's department is their
  position's, and a department is led by its highest position, or the first added if there's a tie.
  The highest has the fewest above it, so one that reports to nobody leads, whatever its title.
- Wherever a list names someone who is acting, the mark shows in full, and the name is shortened if
  need be. To leave room for it, the outline stops indenting once a row gets too narrow.
- A stand-in acts whenever their position is vacant and they're on the staff, until they're cleared.
  Holding the position or leaving doesn't clear them, so they act again on stepping down or
  rejoining.
  One who stands in above their own level reports to that position's manager meanwhile. At their own
  level, their own position counts. Of two equally high ones, the first added counts.
- The date of a leaving or a closing is the first day without that person or position. It doesn't
  cancel later plans, which stay in the history, marked as having no effect. After a return they do
  take effect, and the history says from when. A leaving or a return that only repeats the status,
  because the one before it was moved or removed, is marked as having no effect too.
- A leaving or a closing can be entered with the date of its return, as one edit. The return has to
  be later, and the record has to exist on the first date, with no change of status from then to the
  second, both included. Afterward they're an ordinary leaving and return, and the note is the
  leaving's. So the return stays where it is if the leaving is moved or removed, with no warning,
  and it ends any earlier leaving that's recorded afterward.
- For a position's earlier holder, the form only says what becomes of them on that date. It doesn't
  say that they lose a return to their own post, or a change of the same day with its note.
- In a correction, a swap hands over the position that's being corrected, and the form names it.
  Someone whom the mistake left without a position doesn't get it back, and isn't mentioned.
- Removing the changes of a record's first day starts with its whole history ticked. The dialog
  doesn't call that a deletion.
- The pickers give a position's title and its holder, so vacancies with one title look alike. Enter
  takes the first match in alphabetical order, even if another is exact.
- Find goes by the names of the day that's shown, and not by former or future ones.
- Date fields take the years 1900 to 2199, so that a half-typed year isn't taken for a date.
- The history says when changes take effect. It doesn't keep when they were entered, or by whom.

## Known limits

- If a field has a lasting and a temporary change on one day, a form may warn that a note will be
  replaced when it stays. A third change that replaces both erases the hidden one's note unnamed.
- "Replace everything" says that it can be undone until the page is reloaded or closed. A save in
  another tab ends that too, and the old directory is then lost, so download a backup first.
- A temporary change that ends during an absence is shown as ending with "no change", though the
  person returns with the earlier value. Removing that line makes the change last.

## The code

| In site/src | What's there |
|-|-|
| rules/ | Timelines, the ledger, conflicts, the directory and acting managers, with their claims |
| reports/ | Rows, history, the chart's layout and the timeline's graph, as plain functions |
| editing/ | What a form's entries come to, what the forms say, and following records and changes through other tabs' edits |
| lists/ | Staff lists: the CSV file, the download, what an import comes to, and its preview |
| state/ | The saved directory, the chosen day, the address and the open form |
| views/ | The markup, and the page tests |

It uses Stet's look, data_table, panes, zoomable, tree_view, undo, uploads, icons, avatar, dialog,
toasts, menus, tooltips, shortcuts and combobox. It leaves out tabs, because the sections are links
with addresses, and sortable, because nothing here is put in order by hand. The timeline is the
browser's own slider, since it needs only one thumb.
