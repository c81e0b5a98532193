# Reviews

## 2027-01-09, of c6a17ae

The built site was driven in Chromium. 150 generated workspaces, with up to 32 trees, deep
inbreeding, named parents, corrections and retired trees, were compared with an exact model written
for this review. All 98,208 squares agreed, as did each summary and field sheet's last row, and
every suggestion was sound. Also tried: double clicks, dragging, editing and undoing clauses, two
tabs, a backup opened twice or cut short, full storage, unreadable saved work, sorting the trees,
odd names, and a 320 px window. No phone, screen reader or spreadsheet program was used.

### Bugs

1. **A new tree can be saved with a parent that nobody chose.** It takes two tabs.
   - Input: on a fresh page, add Adepa (Sika × Kete). In tab 1, fill in "Add a tree" for Kid, with
     mother Adepa and father Dua, and leave it open. In tab 2, remove Adepa, and add Other
     (Nsaa × Bese). In tab 1, press Save.
   - Right: it's refused with "That tree is no longer on record. Choose another.", as it is if tab 2
     only removes Adepa. Other was never picked, and every figure for Kid rests on its parents.
   - Seen: the Mother field turns to Other with no message, and Kid is saved as Other × Dua.
     Kid × Sika then reads "19.53% related", which isn't close kin. With the mother that was picked,
     it's 42.58%.
2. **Some control characters and line breaks are allowed in a name.** This is minor.
   - Input: add a tree, and paste in a name of A and B with U+007F (delete), U+0085 (next line) or
     U+2028 (line separator) between them.
   - Right: each is refused, as a tab is. README.md says that a name "can't have a tab, a line break
     or another control character".
   - Seen: all three are saved. The first two are drawn alike, with a box between the letters, and
     the characters reach the field sheet.

### For the owner to decide

- **Should names that look the same count as the same?** "Sika" with a zero-width space after it, as
  pasted text may have, is accepted, and the plan then shows "Sika × Sika". That space alone is
  accepted too, and gives a tree with a blank name.
- **Should the field sheet protect names that look like numbers or dates?** "007", "3-4" and "MAR12"
  are written bare. Stet's guide to CSV warns that a spreadsheet reads such a code as a date.
- **Should a parent that was added after its seedling be allowed?** Add Kid with an unknown father,
  and then add that father. He can't be named, so the pair stays flagged, at "At least 5.46%" for
  Kid (Sika × unknown) and Dad (Mako × Nsaa), with no "Close kin". The way round is to remove Kid
  and type it in again, which its own seedlings and planned crosses block.
- **Should suggestions pass over close kin?** Switch clause C off, allow 12 places and ask for
  suggestions. The last two are 28.13% related, and are marked "Close kin". They're chosen over less
  related pairs because their trees are used less.
- **Should unread work be offered for longer?** One click on a clause's switch takes the download
  away, and Undo doesn't bring it back. The text is still in the browser, but the page has no way to
  reach it.
- **Should a figure just over a limit show more digits?** A pair that's 12.503% related is ruled out
  with the reason "12.5% related. The limit is 12.5%." That took 13 generations of added trees.

### What's called proved

These three slips were planted together in a scratch copy, and all 191 claims were still proved.
None is in the program, and README.md now says that each job is only tested.

- "Suggest crosses" ignores the clauses, the named parents and the added trees' parents.
- The plan gives every added tree a yield of 500 kg/ha. The check on saved types did stop at this
  one, until the change was accepted.
- A single flagged cross is worded as an exact one, so that it can read "unrelated".

## 2027-01-09, a second review, of 126b344

The code hasn't changed since the review above, so its two bugs still stand. This one looked
elsewhere, in the built site in Chromium.

- 120 generated workspaces were compared with a model written for this review: each clause's counts,
  each tree's partners, the field sheet's months and concerns, and for 3,000 chosen pairs, each
  clause's answer, the nearest shared ancestors and the missing parents. All agreed.
- 3,000 random clicks, keys and drags raised no error. Every Undo and Redo gave just the right work,
  and at 414 checks the page matched a freshly loaded one.
- Also tried: Undo during a drag or with a dialog open, the Back button, blocked storage, a failed
  save with a second tab, odd numbers in the form, right-to-left names, reformatted and nested
  backups, emulated touch, a phone held sideways, dark mode, high contrast, printing to A4, and the
  summary's order in the accessibility tree.

No real phone, screen reader, printer or other browser was used.

### Bugs

1. **After one failed save, a tab erases all that other tabs have saved since.**
   - Input: on a fresh page, fill the site's storage under other keys. In tab 1, switch clause D
     off. It says "Your changes couldn't be saved on this device." Free the storage, and leave tab 1
     open. Open tab 2, add Adepa (Sika × Kete) and ask for suggestions. Both are saved, with no
     warning. Go back to tab 1, and switch clause B off, or just press Undo.
   - Right: Adepa and the five planned crosses are kept, or the page asks first. README.md says that
     work is saved in the browser, and lets a later change win only when two tabs change one clause.
     Tab 1 touched neither the trees nor the plan.
   - Seen: tab 1 never shows tab 2's work, and its one click saves over it. Both tabs then have
     "0 of 16 added" and a plan of 0/5, with no message. Tab 2's Undo is disabled, tab 1's has only
     its own steps, and no copy is left in storage, so the work is gone for good.
2. **A hidden character in a name turns the page's own words and figures backwards.** This is minor,
   and is a worse case of the earlier review's second bug.
   - Input: add a tree (Sika × Kete, yield 2,175), and paste in the name "Adepa" followed by U+202E,
     the right-to-left override. Pick Adepa × Sankofa.
   - Right: the name is refused, since README.md rules out control characters, or else the reason
     still reads "Adepa has yield of 2,175 kg/ha."
   - Seen: it's saved, and looks like "Adepa" in the grid. The reason is drawn as
     "Adepa.ah/gk 571,2 fo dleiy sah". In the plan, such a name also reverses its partner's.

### For the owner to decide

- **Is 1,000 steps of Undo enough?** README.md says that each change can be undone until a reload,
  and gives no limit. Each press of an arrow key on a slider is a step. After 1,000 of those, a tree
  that had been removed before them couldn't be brought back.
- **Should saved work with an unknown field get the notice that unreadable work does?** With one
  letter of "register" changed in the browser's saved text, the page opens without the added trees,
  and says nothing. The next change moves that text to a key that the page never offers.
- **Should a backup that was edited by hand be checked further?** One opens though it asks for
  swollen shoot tolerance of 60, on a scale of 1 to 9, and names two fathers for Wawa.
- **Should the founder stay when "Ancestry from" becomes "No ancestry from"?** In "Wide crosses",
  that turns "Scavina ancestry" into "no Amelonado ancestry", which is easy to miss.
- **Should Escape ask before it closes a filled-in form for a tree?** It drops all ten fields.
- **Should the grids be fit to print?** On upright A4, 32 trees named like "Seedling 16" lose their
  last two columns. Without backgrounds, the closest kin's figures are the palest on the sheet.
- **Should a screen reader hear whose score is whose?** The chosen pair's scores come as "Black pod
  resistance, 9, 4". Only order and color tie them to the trees.
