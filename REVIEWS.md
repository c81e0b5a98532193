# Reviews

## 2027-01-09, of c6a17ae

The built site was driven in Chromium. 150 generated workspaces, with up to 32 trees, deep
inbreeding, named parents, corrections and retired trees, were compared with an exact model written
for this review. All 98,208 squares agreed, as did each summary and field sheet's last row, and
every suggestion was sound. Also tried: double clicks, dragging, editing and undoing clauses, two
tabs, a backup opened twice or cut short, full storage, unreadable saved work, sorting the trees,
odd names, and a 320 px window. No phone, screen reader or spreadsheet program was used.

### Bugs

1. **A new tree can be saved with a parent that nobody chose.** It takes two tabs.
   - Input: on a fresh page, add Adepa (Sika × Kete). In tab 1, fill in "Add a tree" for Kid, with
     mother Adepa and father Dua, and leave it open. In tab 2, remove Adepa, and add Other
     (Nsaa × Bese). In tab 1, press Save.
   - Right: it's refused with "That tree is no longer on record. Choose another.", as it is if tab 2
     only removes Adepa. Other was never picked, and every figure for Kid rests on its parents.
   - Seen: the Mother field turns to Other with no message, and Kid is saved as Other × Dua.
     Kid × Sika then reads "19.53% related", which isn't close kin. With the mother that was picked,
     it's 42.58%.
2. **Some control characters and line breaks are allowed in a name.** This is minor.
   - Input: add a tree, and paste in a name of A and B with U+007F (delete), U+0085 (next line) or
     U+2028 (line separator) between them.
   - Right: each is refused, as a tab is. README.md says that a name "can't have a tab, a line break
     or another control character".
   - Seen: all three are saved. The first two are drawn alike, with a box between the letters, and
     the characters reach the field sheet.

### For the owner to decide

- **Should names that look the same count as the same?** "Sika" with a zero-width space after it, as
  pasted text may have, is accepted, and the plan then shows "Sika × Sika". That space alone is
  accepted too, and gives a tree with a blank name.
- **Should the field sheet protect names that look like numbers or dates?** "007", "3-4" and "MAR12"
  are written bare. Stet's guide to CSV warns that a spreadsheet reads such a code as a date.
- **Should a parent that was added after its seedling be allowed?** Add Kid with an unknown father,
  and then add that father. He can't be named, so the pair stays flagged, at "At least 5.46%" for
  Kid (Sika × unknown) and Dad (Mako × Nsaa), with no "Close kin". The way round is to remove Kid
  and type it in again, which its own seedlings and planned crosses block.
- **Should suggestions pass over close kin?** Switch clause C off, allow 12 places and ask for
  suggestions. The last two are 28.13% related, and are marked "Close kin". They're chosen over less
  related pairs because their trees are used less.
- **Should unread work be offered for longer?** One click on a clause's switch takes the download
  away, and Undo doesn't bring it back. The text is still in the browser, but the page has no way to
  reach it.
- **Should a figure just over a limit show more digits?** A pair that's 12.503% related is ruled out
  with the reason "12.5% related. The limit is 12.5%." That took 13 generations of added trees.

### What's called proved

These three slips were planted together in a scratch copy, and all 191 claims were still proved.
None is in the program, and README.md now says that each job is only tested.

- "Suggest crosses" ignores the clauses, the named parents and the added trees' parents.
- The plan gives every added tree a yield of 500 kg/ha. The check on saved types did stop at this
  one, until the change was accepted.
- A single flagged cross is worded as an exact one, so that it can read "unrelated".
