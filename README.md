# Staff Directory Through Time

This is a directory of people, positions and departments, for an office administrator who needs more
than today's staff list. Promotions are agreed on weeks ahead and transfers get reported late, so
every change has the date that it takes effect. You can look at the organization on any day, past or
future, and see who acts as manager while a position is vacant.

It runs in the browser, with no server, and your data stays there. It's written in Stet.

## Starting it

You need Stet, and Node 22.15 or later. Run this in the project's folder, and open the address that
it prints:

    stet run --watch

To put it on a web host, run `stet release`, which writes the site to site/dist.

## An example

1. Save these lines as staff.csv:

       Name,Position,Department,Manager
       Ada,Chief,Office,
       Bo,Head,Office,Ada
       Di,Clerk,Office,Bo

2. The first visit shows a sample company. Press **Start your own** to clear it.
3. Open **Your data**, at the top right, and press **Bring in a staff list**. Choose the file, and
   set "Takes effect" to Jan 1, 2027. The preview says "3 people join · 3 new positions · 1 new
   department". Press **Save**.
4. Record a plan. Open **People**, choose Di, and press **Record a change**. Set the date to Sep 1,
   2027 and her location to Oslo, and save.
5. Record a move that was reported late, in the same way: Leeds, on Feb 1, 2027. The form says
   "Lasts until Sep 1, 2027, when it becomes “Oslo”."
6. Choose Bo, press **Record leaving**, set the date to Jun 1, 2027, and save.
7. Choose Di again, and try these days in the date field at the top of the page:

   | Day in 2027 | Her location | Her manager |
   |-|-|-|
   | Feb 1 | Leeds | Bo |
   | May 31 | Leeds | Bo |
   | Jun 1 | Leeds | Ada, acting |
   | Aug 31 | Leeds | Ada, acting |
   | Sep 1 | Oslo | Ada, acting |

The chart, the lists and the side pane all show the day that you choose. You can also drag the
timeline, or press Play to watch the whole story. `[` and `]` step between changes, `t` goes to
today, and `/` finds anyone, even if they've left. In the outline, dragging a position onto another
fills in the form for that change. To mend a mistake, use Undo, or the pencil beside a change in a
record's history.

## What's proved, and what's only tested

Stet's prover has checked these for every possible directory and edit:

- **There's no reporting loop on any date,** among positions or through acting managers, whether the
  directory came from an edit, from Undo or from a file. Nor does a position ever have two holders.
- **A field never has two values on one day.** It shows the latest-starting change that has begun
  and hasn't ended, and there's never a tie.
- **A backdated change leaves later changes intact.** Recording a change, giving one an end or
  bringing in a list alters no change of another day. Each field reads as it did before that day,
  and whenever a later change is in force.
- **Recording, moving, ending or removing a change is accepted if it breaks no rule,** and can't
  hang or panic. A refused edit changes nothing, and a conflict that's reported would really happen
  on the day that's named. An edit that names a missing change or the wrong kind of record is
  refused too, and that no dialog makes one is only tested.
- **A saved directory or a backup reads back the same,** if the browser's JSON parser is right.

Below, "Proved:" marks the other rules that are proved, up to the end of that sentence. **Everything
else is only tested.** The proofs cover what the page works out, and not the screen. So even for a
proved rule, only tests cover what's drawn and how it's worded, that Save is given what you typed,
ticked or previewed, Undo, other tabs, and the browser's storage and files. No proof covers running
out of memory.

## The rules

### People, positions and departments

- Positions report to positions, and a person holds one at a time. A person's department is their
  position's.
- Proved: a person's manager is whoever answers for the position above their highest one, which is
  its holder, or else its stand-in, or else whoever answers for the next position up.
- A stand-in acts whenever their position is vacant and they're on the staff, until they're cleared.
  Holding the position or leaving doesn't clear them. One who stands in above their own level
  reports to that position's manager meanwhile. At their own level, their own position counts. Of
  two equally high ones, the first added counts.
- A department is led by its highest position, which is the one with the fewest above it, whatever
  its title. In a tie it's the first added. Proved: its list of positions starts with that one.
- Proved: a day has just the positions that are open then, each with the boss, holder and stand-in
  that were recorded, and no list misses a vacancy, a report or a department's position.
- A list always shows the mark "acting" in full. It shortens the name if need be, and the outline
  stops indenting once a row gets too narrow.
- On no date may a current person or position depend on a position or department that doesn't exist.
  A record has no values before it starts, and has a name from then on. The search for such
  conflicts is proved to miss none and to invent none, but that it looks for the right thing is only
  tested.
- Proved: every value suits its field. Which values suit which fields is only tested.

### Recording a change

- The form says what each value replaces and how long it will last, and names any value or note
  that would be erased, but see "Known limits".
- Proved: a field that you touch gets what you typed, without its outer spaces, and the end that you
  typed. Proved: nothing else reads differently on any day, except the status that the form is there
  to set, a displaced holder's position and a closing's moves.
- Proved: a value isn't recorded again if it's already in force for good, or with the same dates. So
  to keep someone in a post that they hold for a while, choose it again.
- Proved: a position's earlier holder is swapped or unassigned as you chose, with the same end, and
  a swap isn't accepted if there's no position to hand over.
- Proved: your note goes with the new values. The record's other values for that day share it. If
  you type none, the day's note is kept.
- Proved: a change that the form lets through alters the history, and a text box takes any text.
  Proved: the form only holds a change back for a missing name, an unfinished choice, an end or a
  return that isn't after the start, nothing new to record, an end that no value would get, or dates
  that don't suit the record's status. It then stays open and says why.

### Temporary changes

- A change can change back on a date that you give. That end is part of it, and has no value or note
  of its own. Proved: once it's over, its field reads as if it had never been entered.
- The history has a line for the start and one for the end, which names the value that comes back
  or says "no change".
- A second value on the same day replaces the first for as long as the second lasts. If the first
  lasts longer, it stays in the history and takes over at the end. Otherwise it's gone, as it is
  once the second's end is removed or put off that far. While it's replaced, it can't be corrected,
  or cut so short that it would never show.

### Mending the history

- The pencil corrects a change, moves it to another date, gives it an end or removes it. Removing a
  temporary change's start removes its end too, and removing just its end makes it last. Removing a
  record's start deletes the record.
- Proved: a correction keeps the end of the change that's on its date when you save.
- Proved: moving, ending or removing does just what was ticked, so a change keeps its value and its
  note, no copy stays behind, and every other change stays unless one of its day is lengthened over
  it.
- Proved: a start stays before its end, and isn't moved onto another start of the same field.
  Proved: no move or removal puts a change before its record's start, or gives an end to a status or
  to a record's lasting first value. A move to the same date is held back, and two ends of one start
  can't be edited at once.
- To move or remove, the changes that take effect that day are ticked at first. Other changes' ends
  start unticked, unless the day has nothing else. A record's lasting first values move with its
  start. To give an end to one of several changes, you tick which.
- The last 50 edits can be undone, until the page is reloaded or another tab saves.

### Leavings, closings and returns

- The date of a leaving or a closing is the first day without that record. Later plans stay in the
  history, marked as having no effect. After a return they do take effect, and the history says from
  when. A leaving or a return that only repeats the status is marked as having no effect too.
- Neither a form nor an import records a leaving or a return by itself on a day when the status
  already changes, or if the next change of status is that same one.
- A leaving or a closing can be entered with its return, as one edit. The record has to exist on the
  first date, with no change of status from then to the second, both included. Proved: this keeps
  every change of another day, and alters only the record's status and its reports' lines, until
  the return.
- Afterward they're an ordinary leaving and return, and the note is the leaving's. So the return
  stays where it is if the leaving is moved or removed, and it ends any earlier leaving that's
  recorded afterward.

### Closing a position

- The form lists the position's reports, each with its holder or as vacant, and Save moves them to
  the position under "Its reports go to". Proved: the list has just the open positions that report
  to it on the closing date, and just those are moved. Proved: the closing and its moves are saved
  together or not at all. One Undo takes them back.
- The choice starts as the position that it reports to on that date, or None. It follows the date
  and other tabs' edits until you make your own. The list always follows them.
- Proved: a move lasts until any reopening, or until that report would have gone back to another
  boss or to none, whichever is sooner. The list gives that date. It's worked out without the
  changes that start after the closing, so it still suits if those are removed.
- Proved: a closing never changes whom a position reports to, on a day when that wouldn't have been
  the closed one.
- Each move is an ordinary change, and stays where it is if the closing is moved or removed. It
  gives way to that position's later changes, and replaces one of the same day, as the list says.
  Proved: a move doesn't get your note. It keeps the one that its line already had for that day.
- A closing is refused if someone would hold the position while it's closed, or if another position
  would open, reopen, move or come back under it. So is a choice that isn't open for as long as the
  reports would be under it. Choosing one of the reports, or one below them, would make a loop, so
  to put one of the team in charge, first move that one up.

### Staff lists

**The download** is the shown day's staff as CSV, sorted by name, with the columns Name, Position,
Department, Manager, Location, Email and Phone. A manager who shares a name with someone else on the
staff is given by email, if they have one. A cell that a spreadsheet would run or alter, such as a
phone number, starts with `'`, which an import drops. Bringing a day's download back in, for that
day, has nothing to record, or is refused because people can't be told apart.

**An import** takes a date and a UTF-8 CSV file, with commas or semicolons, and those headings in
any order. Only Name is required. Empty rows and other columns are skipped, and a short row has
empty cells. A missing column leaves its field alone, and an empty cell means none. Capitals and
outer spaces never count as a difference.

- **Who.** A row is the person with its email, or else the one with its name whom no other row's
  email claims, preferring those on the staff that day. Otherwise someone new joins. One who has
  left returns. Those not listed stay, unless "This is the whole staff" is ticked. Then they leave.
- **Position.** They keep theirs if it has that title, and it moves to the row's department. Someone
  who returns only keeps theirs if it's open and free that day, and otherwise needs a Position. The
  rest take, in the rows' order, the first-added position with that title and department that nobody
  else would hold then or later, or else a new one. Without a Department column, any department will
  do. Unknown departments are created. Nothing is closed or renamed, and stand-ins aren't changed.
- **A new position** for someone who holds one that day gets the old one's department and reporting
  line, unless the file has that column. It gets them as they were before the import, and for good,
  so the import is refused if that department or boss is to be closed.
- **Manager.** It's the name or the email of anyone on the staff after the import. The reporting
  line stays if they'd have that manager anyway, acting or not. Otherwise their position goes under
  the manager's own, or under none if the cell is empty.
- **What's recorded.** Proved: only differences are recorded, as lasting changes, and they're saved
  together or not at all. So a repeated temporary value stays temporary. A value replaces those of
  the same day, and keeps their notes. Only the outcome has to keep the rules, so people can swap.
- **Afterward, every row is true on that date.** That's checked on every import. Proved: the check
  only passes if each row is true of someone on the staff. That it's the right person is only
  tested.
- **The preview** lists all that would be recorded, and follows the date, the tick and other tabs'
  edits. One Undo takes back the whole import.
- **Any problem stops the whole import.** The rows' problems are listed together, by the numbers
  that a spreadsheet shows. Once there are none, an outcome that would break a rule on any date is
  explained as in the forms. A file is refused if it can't be read, lacks Name, repeats a heading,
  lists nobody or has text beyond the last heading.
- **Doubtful rows are problems.** Rows with the same email are one person, and so are rows with the
  same name and no email. To tell namesakes apart, first give one of them an email in the directory.
  An email that several of the staff share is refused. So is a manager's name that several share,
  unless they're the manager already, and the only one of that name without an email. So is a name
  that several departments share, unless the person keeps a position in one of them.

### Two tabs

- Two tabs keep each other's edits. If another tab has only just saved, your Save is refused, and
  you can try again.
- A form never saves to a record other than the one that it was opened for. It closes, saves nothing
  and says why when another tab deletes or undoes that record, or replaces the whole directory.
  Restoring, clearing and loading the sample all replace it, as does undoing or redoing one of them.
- Other edits leave a form open, with what was typed and ticked. If a record that was chosen in it
  has gone, you're asked to choose again.
- In a dialog for removing, moving or ending, another tab's edit never ticks or unticks a box, or
  clears the dialog's message. A new box starts unticked, and a change keeps its box when it's
  corrected or its end is altered. The dialog closes if something that's ticked is no longer offered
  by itself. That includes a record's start, once it has other first values.
- A correction closes when another tab moves or removes a change that you're correcting, or replaces
  it with a longer one. Those are the changes whose fields you touch, even afterward, or all of the
  day's until you touch one. It also closes once the day has none left. While a shorter change of
  the same day replaces that one, Save is held back and says why.

### Your data

- The data is only in this browser, so download a backup from "Your data". Backups leave out the
  random marks by which tabs tell one directory or record from another.
- If what was saved can't be read, the page says so and shows the sample. The notice and "Your data"
  offer that text as a download, exactly as it was saved. The next save sets it aside, and "Your
  data" goes on offering it, or the latest if there are several.
- Older saves and backups still load, even with a change from before its record's start. In one from
  before ends were saved, a temporary change stays two ordinary changes. To tie them together,
  remove the second and give the first an end.
- Reload every tab after an update, since an older page may not write the marks.

## Known limits

**Ways to lose an edit**

- The browser's storage holds about 5 MB, which some 5,000 people nearly fill. An edit that doesn't
  fit is shown, with a warning that it couldn't be saved, and a reload loses it. Unreadable data
  that's too large to set aside stops every save in the same way.
- A browser has no lock on its storage, so one of two tabs' saves in the same few milliseconds can
  be lost.
- "Replace everything" says that it can be undone until the page is reloaded or closed. A save in
  another tab ends that too, and the old directory is then lost, so download a backup first.

**What the forms and the history leave unsaid**

- If a field has a lasting and a temporary change on one day, a form may warn that a note will be
  replaced when it stays. A third change that replaces both erases the hidden one's note unnamed.
- A temporary change that ends during an absence is shown as ending with "no change", though the
  person returns with the earlier value. Removing that line makes the change last.
- For a position's earlier holder, the form only says what becomes of them on that date. It doesn't
  say that they lose a return to their own post, or a change of the same day with its note.
- In a correction, a swap hands over the position that's being corrected. Someone whom the mistake
  left without a position doesn't get it back, and isn't mentioned.
- Removing the changes of a record's first day starts with its whole history ticked, and the dialog
  doesn't call that a deletion. Nor does it warn that a leaving's return will stay behind.
- The history doesn't keep when a change was entered, or by whom. So if another tab replaces a
  change by one with the same dates, that counts as correcting it.

**Imports**

- Bring lists in by the order of their dates. As a newer one recorded only differences, an older one
  that comes in later can override what it said, or make a second department of the same name. The
  preview doesn't warn of that.
- Names, emails, titles and departments are matched as they are on the effective date, or on the
  first day of someone who starts later. A position or a department that isn't open then gets a new
  namesake. A vacancy that's to be closed is still taken, so the import is refused until that
  closing is removed.
- Spelling, accents, word order and inner spaces count, so "Lund, Di" isn't "Di Lund". Capitals
  follow Unicode's general rules, which don't pair Turkish İ with i. A phone number is just text.
- Someone whose name has changed is only recognized by their email, and otherwise joins as a new
  person. A newcomer with the name or the email of someone who has left is taken for that person.
  The preview marks neither as doubtful, so read who joins and leaves.
- A stand-in who acts above their own position has that post's manager, so a row that names another
  may be impossible.
- Once Undo has gone, an import's changes can only be moved or removed by ticking each.
- The download hasn't been opened in a spreadsheet, and some of those show its `'` marks.

**The page**

- Stet's pages are experimental, and this one has only been tried in Chromium. The largest company
  in the tests has 500 people.
- The top bar sticks out of a window that's from 769 to about 890 pixels wide.
- The pickers give a position's title and its holder, so vacancies with one title look alike. Enter
  takes the first match in alphabetical order, even if another is exact.
- Find goes by the names of the day that's shown, and not by former or future ones.
- Date fields take the years 1900 to 2199, so that a half-typed year isn't taken for a date.

## The code

`stet test` runs the tests, some of which need Chromium, and `stet prove` proves the claims.

| In site/src | What's there |
|-|-|
| rules/ | Timelines, the ledger, conflicts, the directory and its edits, backups and acting managers, with their claims |
| reports/ | Rows, history, the chart's layout and the timeline's graph, as plain functions |
| editing/draft, closing, amendment | What a form's entries or a dialog's ticks come to. saving_proofs says what then shows |
| editing/objections, status | The proved rules for when Save is held back |
| editing/hints, refusals | How the forms word a change's reach, and the directory's refusals |
| editing/version, following | The saved format with its marks, and what an open form makes of another tab's edits |
| lists/ | Staff lists: the CSV file, the download, what an import comes to, and its preview |
| state/ | The saved directory, the chosen day, the address and the open form |
| views/ | The markup, and most of the page tests |
| app, sample | The page's frame, and the sample company, which would panic if it broke a rule |
| stories.tests | Page tests that cross several features, starting with the example above |
| rules/fixtures.tests, offices.tests, helpers.tests | The tests' people and their numbers, their offices, and their actions on the page |

It uses Stet's look, data_table, panes, zoomable, tree_view, undo, uploads, icons, avatar, dialog,
toasts, menus, tooltips, shortcuts and combobox. It leaves out tabs, because the sections are links
with addresses, and sortable, because nothing here is put in order by hand. The timeline is the
browser's own slider, since it needs only one thumb.
