# Reviews

The owner has answered both of these. README.md gives the rules that were settled, and the three
bugs that remain as known limits.

## January 8, 2027, at commit 7958960

I found two bugs, both small. I found no way to make a reporting loop, give a field two values on
one day or alter a later change, and no bug in closing a position.

**What I tried,** in the built page in Chromium and in tests that aren't committed:

- Closings: half-typed reopening dates, the picker by keyboard, a loop in 2199, two closings on one
  day with and without reopenings, moving a reopening, and a phone's screen.
- Staff lists: stray quotes, repeated headings, other encodings, one file chosen twice, swaps, and a
  download of 19 odd names brought back in. A list of 2,000 takes 2 s to preview and 7 s to save.
  One of 5,000 takes 9 s and 29 s, and nearly fills the browser's storage.
- Two tabs, full storage, damaged saves and backups, clearing and undoing, and far time zones.

The cases start from Chief (Ada) ← Head (Bo) ← Lead (vacant), with Clerk (Di) and Cook (vacant)
under Lead, and Porter (Eve) under Cook. Dates are in 2027.

### Bugs, worst first

1. **A correction becomes a new, lasting change if another tab moves the change.**
   - Input: Di is in Leeds, with a temporary move to "Olso" from Jun 1 to Sep 1. In one tab, choose
     "Correct the details" on Jun 1, and type "Oslo". In another, move that change to Jun 8. Save in
     the first.
   - Right: Di is back in Leeds on Sep 1, whether the moved change is corrected or the form refuses.
     README.md says that "a correction keeps the end".
   - Seen: the form, still titled "Correct a change to Di", adds a move to Oslo with no end. Di is
     in Oslo on Jun 1, in "Olso" from Jun 8, and in Oslo for good from Sep 1. Only the hint under
     Location changes before Save. If the other tab removes the change, Di also ends up in Oslo for
     good, and the hint is just "Was “Leeds”."
2. **A note is erased without being named, after a warning that came when it wasn't.**
   - Input: record three changes to Di's location, all on Jun 1. First "Oslo", with the note "Agreed
     with HR". Then "Rome" until Jul 1, with the note "Course". Then "Paris", leaving the note box
     alone.
   - Right: the third form names "Agreed with HR" or keeps it, as an import does, and the second
     doesn't warn of it. README.md says that the dialogs name "a note that would be replaced".
   - Seen: the second form says "Replaces that day's note, “Agreed with HR”", but the note stays in
     the history. The third names Rome and Oslo but no note, and after Save that note is gone.

### For the owner to decide

Each of these was seen, and could hurt a user. Most follow from a rule or a gap in README.md.

1. **Should a new title keep its holder's department and manager?** Bring in `Name,Position` with
   the row `Di,Senior Clerk`. Di gets a new position, and so has no department and no manager. The
   preview mentions neither, and README.md says that "a missing column leaves its field alone".
2. **Should a position that reports to nobody lead its department?** Put all but Chief in Sales,
   which Bo leads. Close Lead, and send its reports to None. Sales is now led by Di, the clerk,
   since the highest position is the one with the fewest above it.
3. **Should the form say what a displaced holder loses?** Eve covers Lead from May 1 to Aug 1, and
   is then to be Porter again. Give Lead to Di from Jun 1, with "Eve is left without a position".
   Eve no longer goes back to Porter, and the form doesn't say so. If Di's change is on the day that
   the cover starts, the cover and its note are erased too.
4. **Should a closing end a loan's return?** Porter reports to Lead only from May 1 to Aug 1. Close
   Lead on Jun 1. Porter stays under Head for good, and never goes back to its own boss. The form
   only says "That was temporary, and this isn't."
5. **Should an import ask before it merges or splits people?** The preview shows each of these, but
   doesn't mark it as doubtful.
   - Di had reception@x.org, and has left. A row for Fay with that email brings Di back, renamed
     Fay, with Di's history and phone number.
   - Di becomes Di Lund on Jul 1, and has no email. A whole-staff list for Jun 1 that has "Di Lund"
     makes Di leave, and a second person join. So does "Di" with a zero-width space after it.
6. **Should an edit that doesn't fit in storage be refused?** The page says both "Recorded" and
   "Your changes couldn't be saved on this device". It shows the edit and takes more, and a reload
   loses them all. And while 3 MB of unreadable data is there, nothing can be saved, even after
   "Start your own", since there's no room to set it aside.

### What's called proved

In a copy, I made five slips at once, and all 208 claims were still proved. README.md now calls
these things tested.

- An import kept only the first of the notes that it replaced.
- A form didn't give its note to a phone number that was already recorded for that day.
- A position could belong to a closed department.
- A current record could have no name.
- A department's row named the wrong leader.

## January 8, 2027, a second review, at commit 8b4f67e

I found four more bugs. The first two can lose data, but only with a second tab open. I found no way
to break the spec's three rules. The code hasn't changed since the review above.

**What I tried,** in the built page in Chromium, mostly where that review didn't look:

- Moving and removing history, absences, stand-ins, and staff lists brought in out of order.
- Dates typed key by key, shortcuts while a form is open, dragging in the outline, Find, the lists'
  searches and filters, odd addresses, and half an emoji in a name.
- 45 random histories, with 88 moves or removals tried on them. On 270 days, each person's position,
  department and manager matched a separate model. 15 saves that broke a rule were all refused.
- 500 people with ten years of changes load in 2 s, and an edit takes 1 s. 2,000 take 5 s and 3 s.

The cases start from the same office as above, and dates are in 2027.

### Bugs, worst first

1. **Another tab's edit ticks boxes in an open "Remove from the history".**
   - Input: on Jun 1, Di moves to Oslo and gets a phone number. In one tab, choose to remove that
     day's changes, and untick the move. In another, give the move an end on Sep 1. Press Remove in
     the first.
   - Right: only the phone number goes. README.md says that other edits leave a form "with what was
     typed and ticked".
   - Seen: the move is ticked again, with no message, and Remove erases both.
   - It can delete a person too. Fay joins on May 1, gets a phone number on Jun 1, and moves on
     Aug 1. Choose to remove the phone number, and in the other tab move her start to Jun 1. Her
     whole history is now ticked, and Remove deletes her. In both cases the new ticks do show.
2. **"Replace everything" promises an Undo that can be gone.**
   - Input: have the directory open in two tabs. In one, choose "Clear everything", and Replace. In
     the other, add a person, and undo that. Go back to the first, to undo the clearing.
   - Right: the directory comes back, or else the question shouldn't have said "You can undo this
     until you reload or close the page". README.md gives the real limit, but the page doesn't.
   - Seen: Undo is disabled in both tabs, though neither was reloaded or closed, and the directory
     is lost. Loading the sample does the same.
3. **A temporary change that ends during an absence is said to make "no change", when it does.**
   - Input: Di covers Lead from Jun 1 to Sep 1. Record her leaving on Aug 1, to return on Oct 1.
   - Right: the history says that she's Clerk again from Oct 1. README.md says of plans during an
     absence that "after a return they do take effect, and the history says from when".
   - Seen: she leaves as Lead and returns as Clerk, and no line says so. Sep 1 has "Temporary
     “Position: Lead” ends (no change)", and Oct 1 just "Rejoins". Remove the line that claims to
     change nothing, and she's Lead for good.
4. **On a laptop, the People list drops "acting" after an ordinary name.**
   - Input: rename Bo to Catherine Johnson, and open People in a window 1366 pixels wide.
   - Right: Di's and Eve's manager is marked as acting, as the spec asks, since Lead is vacant.
   - Seen: their cells read "Catherine Johnson …", with no mark. The side pane still has it.

### For the owner to decide

Each of these was seen, and could hurt a user. Most follow from a rule or a gap in README.md.

1. **Should an older staff list override a newer one?** Bring in the whole staff for Jun 1, with Di
   still in Leeds. Then bring in a list for Mar 1, with Di in Oslo and a newcomer, Tim. On Jun 1, Di
   is now in Oslo and Tim is on the staff, since June's list recorded only differences. The preview
   doesn't warn of it. And if June's list made a department that March's names too, there are two of
   that name, and a later list that adds someone to it is refused.
2. **Should a return go with its leaving?** Di is to be away from Aug 1 to Oct 1. Remove the
   leaving, and later record that she resigns on Mar 1, with no return. She rejoins on Oct 1. The
   form only says that later changes "have no effect until Oct 1". Or else move the leaving to
   Nov 1, and she's gone for good, with no warning in the dialog.
3. **Should a correction give back what the mistake took?** Make Di the Porter, leaving Eve without
   a position. Correct that to Cook. Porter is vacant, Eve still has no position, and the form
   doesn't mention her.
4. **Should a stand-in be cleared once they get the position, or leave?** Di stands in for Lead,
   then holds it, and then steps down to Clerk. She's at once acting as Lead again, and managing
   Eve. So is a stand-in who left and is rehired. While they're gone, the pane shows no stand-in.
5. **Should the pickers tell vacancies apart?** A vacant Nurse in Sales and another in Depot are
   both "Nurse, vacant", and the form doesn't say which was chosen. Also, typing "Lead" and Enter
   picks "Deputy Lead", if there is one.
6. **Should a deletion be called one?** Fay has a temporary move on her first day. "Remove from the
   history" on that day starts with all of her history ticked, and never says that she'll be deleted.
7. **Should a whole import be movable?** If its date is found to be wrong once Undo has gone, each
   of its changes has to be ticked by hand. For a first list of 500 people, that's about 1,000 boxes.
8. **Should Find know a person's other names?** Di becomes Di Lund on Jun 1. While an earlier day is
   shown, "Lund" has no matches, though the button says "Find anyone, past or future".
