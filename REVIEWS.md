# Reviews

## January 8, 2027, at commit 7958960

I found two bugs, both small. I found no way to make a reporting loop, give a field two values on
one day or alter a later change, and no bug in closing a position.

**What I tried,** in the built page in Chromium and in tests that aren't committed:

- Closings: half-typed reopening dates, the picker by keyboard, a loop in 2199, two closings on one
  day with and without reopenings, moving a reopening, and a phone's screen.
- Staff lists: stray quotes, repeated headings, other encodings, one file chosen twice, swaps, and a
  download of 19 odd names brought back in. A list of 2,000 takes 2 s to preview and 7 s to save.
  One of 5,000 takes 9 s and 29 s, and nearly fills the browser's storage.
- Two tabs, full storage, damaged saves and backups, clearing and undoing, and far time zones.

The cases start from Chief (Ada) ← Head (Bo) ← Lead (vacant), with Clerk (Di) and Cook (vacant)
under Lead, and Porter (Eve) under Cook. Dates are in 2027.

### Bugs, worst first

1. **A correction becomes a new, lasting change if another tab moves the change.**
   - Input: Di is in Leeds, with a temporary move to "Olso" from Jun 1 to Sep 1. In one tab, choose
     "Correct the details" on Jun 1, and type "Oslo". In another, move that change to Jun 8. Save in
     the first.
   - Right: Di is back in Leeds on Sep 1, whether the moved change is corrected or the form refuses.
     README.md says that "a correction keeps the end".
   - Seen: the form, still titled "Correct a change to Di", adds a move to Oslo with no end. Di is
     in Oslo on Jun 1, in "Olso" from Jun 8, and in Oslo for good from Sep 1. Only the hint under
     Location changes before Save. If the other tab removes the change, Di also ends up in Oslo for
     good, and the hint is just "Was “Leeds”."
2. **A note is erased without being named, after a warning that came when it wasn't.**
   - Input: record three changes to Di's location, all on Jun 1. First "Oslo", with the note "Agreed
     with HR". Then "Rome" until Jul 1, with the note "Course". Then "Paris", leaving the note box
     alone.
   - Right: the third form names "Agreed with HR" or keeps it, as an import does, and the second
     doesn't warn of it. README.md says that the dialogs name "a note that would be replaced".
   - Seen: the second form says "Replaces that day's note, “Agreed with HR”", but the note stays in
     the history. The third names Rome and Oslo but no note, and after Save that note is gone.

### For the owner to decide

Each of these was seen, and could hurt a user. Most follow from a rule or a gap in README.md.

1. **Should a new title keep its holder's department and manager?** Bring in `Name,Position` with
   the row `Di,Senior Clerk`. Di gets a new position, and so has no department and no manager. The
   preview mentions neither, and README.md says that "a missing column leaves its field alone".
2. **Should a position that reports to nobody lead its department?** Put all but Chief in Sales,
   which Bo leads. Close Lead, and send its reports to None. Sales is now led by Di, the clerk,
   since the highest position is the one with the fewest above it.
3. **Should the form say what a displaced holder loses?** Eve covers Lead from May 1 to Aug 1, and
   is then to be Porter again. Give Lead to Di from Jun 1, with "Eve is left without a position".
   Eve no longer goes back to Porter, and the form doesn't say so. If Di's change is on the day that
   the cover starts, the cover and its note are erased too.
4. **Should a closing end a loan's return?** Porter reports to Lead only from May 1 to Aug 1. Close
   Lead on Jun 1. Porter stays under Head for good, and never goes back to its own boss. The form
   only says "That was temporary, and this isn't."
5. **Should an import ask before it merges or splits people?** The preview shows each of these, but
   doesn't mark it as doubtful.
   - Di had reception@x.org, and has left. A row for Fay with that email brings Di back, renamed
     Fay, with Di's history and phone number.
   - Di becomes Di Lund on Jul 1, and has no email. A whole-staff list for Jun 1 that has "Di Lund"
     makes Di leave, and a second person join. So does "Di" with a zero-width space after it.
6. **Should an edit that doesn't fit in storage be refused?** The page says both "Recorded" and
   "Your changes couldn't be saved on this device". It shows the edit and takes more, and a reload
   loses them all. And while 3 MB of unreadable data is there, nothing can be saved, even after
   "Start your own", since there's no room to set it aside.

### What's called proved

In a copy, I made five slips at once, and all 208 claims were still proved. README.md now calls
these things tested.

- An import kept only the first of the notes that it replaced.
- A form didn't give its note to a phone number that was already recorded for that day.
- A position could belong to a closed department.
- A current record could have no name.
- A department's row named the wrong leader.
