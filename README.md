# Cocoa Crossing Rule Builder

A cocoa breeder can pollinate only a few pairs of trees by hand each season. This web page helps to
choose them. You say what you want of two parents, and it tests every pairing on a made-up farm in
Ghana. It has no server, and keeps your work in the browser.

- A **cross** is a pair of different trees. It makes no difference which one gives the pollen.
- A **clause** is one thing that you ask of a cross, such as "The pair flower together for 2 months
  or more." A cross is *permitted* if it meets every clause, and *ruled out* if it breaks one. It's
  *unsure* if it breaks none, but the records can't answer one.
- **Relatedness** is how close two trees are as kin, by the additive relationship that breeders
  use. It's 50% for full siblings, 25% for half siblings and 12.5% for first cousins, and more in an
  inbred family.
- A **flag** warns of unknown ancestry. A tree's *line* is the tree and all its recorded ancestors,
  and a *gap* is an unknown parent in a line. A cross with a gap is flagged, since its trees may be
  closer kin than the records show.

## Plan a season

The page is written in Stet, whose pages are experimental. Start it from this folder, and open
http://127.0.0.1:8080.

    stet run --watch

1. On a fresh page, press **Start from**, and choose **Fine flavour**. You get four clauses,
   lettered A to D. The top of the page says that 7 crosses are permitted, 1 is unsure and 112 are
   ruled out.
2. Read the grid. A pod is a permitted cross, and a letter is the first clause that rules one out.
   "D?" means that the records can't answer clause D, and an amber corner is a flag.
3. Pick the square in Akoma's row and Nsaa's column, by pointer or arrow keys. The page gives a
   reason for each clause, such as "They flower together for 3 months, and need 2."
4. Open **This season**, and press **Suggest crosses**. The plan fills with Akoma × Nsaa,
   Sankofa × Kete, Nsaa × Sika, Akoma × Kete and Bese × Nsaa. Its summary reads "On average, these 5
   crosses are 3.13% related." The parents' mean scores are 5.5 for black pod resistance, 5.2 for
   swollen shoot tolerance, 1,650 kg/ha for yield, 1.29 g for bean weight and 7.2 for flavour.
5. Press **Field sheet**, to download the plan for the orchard:

```csv
Parent,Other parent,Pollinate in,Relatedness,Concerns
Akoma,Nsaa,"April, May and June",unrelated,
Sankofa,Kete,"May, June, July and August",3.13% related,
Nsaa,Sika,"March, April, May and June",3.13% related,
Akoma,Kete,"April, May, June, July and August",3.13% related,
Bese,Nsaa,"March, April, May and June",6.25% related,
Average of the plan,,,3.13% related,
```

From there, you can write clauses of your own, or plan a cross by hand from its square. In **Family
tree**, you can trace a pair's lines, and name a missing parent that a DNA test has found. In
**Trees**, you can add, correct, retire and remove trees. A tree *stands* until it's retired.

## How far you can rely on it

    stet prove              # proves the claims
    stet test --scripts     # runs the tests, some of them in Chromium

### What's proved

These hold of the page's calculations, for any work. They say nothing of one that stops with an
error, which Stet calls a panic. Building the family tree, judging a cross and choosing suggestions
from the judged crosses are proved not to panic, short of running out of stack or memory.

**Clauses and verdicts**

- One tree can't satisfy both halves of "One parent has this, and the other has that". It's met just
  when the halves can go to two different trees, and broken just when, either way round, some tree
  is known not to fit its half.
- "Either" is met just when at least one tree fits, and broken just when both are known not to.
  "Both" is met just when two fit, and broken just when one is known not to. What a clause asks of
  one tree, of flowering or of an average also means what it says.
- Every pairing gets its own verdict, relatedness and flag. A cross is permitted just when it meets
  every clause that's switched on. If it breaks any, the first of those is named.
- Adding, changing or removing a clause leaves the other clauses, the named parents and the plan as
  they were.

**Relatedness and unknown ancestry**

- Relatedness is the same in either direction, and so is each clause's answer and each verdict.
  Figures that are remembered, for speed, are the same as those worked out afresh.
- A pair with no gaps comes out at 0% just when its two lines have no tree in common. A tree is at
  least 50% related to its parent or a full sibling, and at least 25% to a half sibling.
- A pair is flagged just when either line has a gap, however far back. Its relatedness is then only
  a lower limit, and never meets a clause's limit. A tree with a gap never counts as free of some
  founder, and only a flagged cross can be unsure.
- The words for a flagged cross, or for the mean of a plan that has one, are "at least …" or
  "relatedness unknown". They're "unrelated" just when nothing is flagged and the figure is 0.
- A cross has the concern "Close kin" just when its relatedness or lower limit is 25% or more,
  before rounding. A tree with its recorded parent, or with a half or full sibling, always has it,
  whatever the clauses say.

**Named parents**

- The family tree is the farm's records and the added trees, with just the named parents filled in.
  No tree is its own ancestor, and every parent is on record.
- The missing parents that are listed for a pair are just those in its two lines. Each has one entry
  at most, and naming or forgetting one changes no other.
- Naming an unknown parent never takes away a permitted cross, lowers a lower limit or changes an
  unflagged figure. A cross that's ruled out stays so, unless the clause that ruled it out asks for
  fully recorded ancestry. None of this holds if you change or forget a named parent.

**Trees**

- Adding, rescoring, renaming, retiring, restoring or removing a tree changes no pair's relatedness
  or flag, if both of the pair are on record before and after. Correcting a tree's parents can.
- There are 16 added trees at most. None is taken for a founder, so unless both of its parents are
  known, all its crosses are flagged.
- Correcting a farm tree changes no other tree's scores or months. It counts as corrected just while
  its own differ from the original ones.
- A retired tree is never suggested, or put in the chosen pair.

**The plan**

- A plan never has more crosses than places, or the same cross twice. Dropping a cross leaves the
  others in their order.
- Suggestions keep what's planned, and add only pairs that are permitted, flower together and have
  no gap. They leave a place free only when no such pair is left.
- The season's list has every planned cross, in order, judged by the clauses, the parents and the
  farm trees' corrections as they are now.
- The summary has the exact mean of the crosses' relatedness, and of their parents' scores. Every
  planned cross counts, in any order, and a tree counts once for each cross that it's in. The mean
  relatedness is a lower limit just when some cross is flagged. Only an empty plan has no summary.
- The months that a pair share are listed once each, and each spell runs in order from its start.

**Saving**

- A backup reads back as just the work that was written to it.
- A backup is opened only after you've said yes. Nothing is saved except by a change, by Undo or
  Redo, or by your answer about which work to keep. These two rest on Stet's experimental model of a
  page.

### What's checked as it runs

Saved work and backups are checked as they're read. They're refused if they have any of these:

- A field that the page doesn't know.
- Too many clauses, two with one id, a level outside its score's scale, or a clause about the
  ancestry of a tree that's no founder.
- A named parent that the page wouldn't offer, or two entries for one missing parent.
- A plan that's overfull, repeats a cross, or uses a tree that's neither standing nor retired.
- Too many added trees, one out of order, or one with a parent that's wild, missing or not older.
- A score that the form would refuse, or a name that it has never allowed.
- A correction that changes nothing, a tree that's corrected or retired twice, or under two standing
  trees.

Every change is also checked against the rules on names, scores and levels, that two trees still
stand, and that no planned tree goes missing.

A tree's parents are checked each time that it's saved. Given that check, it's proved that each is
unknown, the chosen farm tree, or an added tree with just the name, parents and figures that it had
when it was chosen.

### What's only tested

Everything else is only tested, including the rules in the next section.

- **Relatedness beyond the limits above,** as for cousins. It's compared with textbook cases, with
  Wright's path counting on generated family trees, and with a table of the whole farm.
- **What goes into the calculations.** Tests check that the farm's tables are read rightly, that a
  measure picks out the right score, and that no pairing is counted twice. They check that the
  standing trees are all those that aren't retired, with their corrected figures. They also check
  that each view and "Suggest crosses" go by your current work, and that the season's list and
  summary use an added tree's own scores and months.
- **The other answers.** These are how many crosses a clause is the sole obstacle to, which are
  suggested first, which shared ancestors are the nearest, and how figures are rounded and written.
- **All that the page draws, says and downloads,** including its flags, editors, reordering, Undo,
  saving and questions. Every view of generated work is compared with a plain version of the rules.
- **Refusals.** Tests check that the page never offers a change that would fail a check, or refuses
  it first and says why. They cover which files are refused, and an unknown field at any depth.
- **The form for a tree.** Tests check that it notes your choice of parents rightly, compares their
  ancestors too, accepts one that hasn't changed, and leaves them alone if you don't touch them.
- **That work isn't lost.** Work from earlier versions of the page still opens. Three tabs make
  drawn changes while saves fail, and none erases another's work unless you agree.
- **Speed and looks.** With 32 trees, no names overlap, and a change shows within half a second,
  even with 26 clauses and 12 planned crosses. Very large files are tried as backups. Flags, bars
  and months are styled to stay on paper and in high contrast.

## The other rules and limits

### Clauses

- There can be 26 clauses, one for each letter. A clause is about either parent, both, one and the
  other, or the pair, and can ask for scores, flowering, ancestry and relatedness. You can switch
  one off or drag it, and the grid follows.
- While a clause's editor is open, its second half comes back if you return to "One and the other".
- "Start from" first says how many clauses would go, and asks. It doesn't ask if there are none, or
  if they're exactly a ready-made list with every clause switched on.

### Ancestry

- The eight founders count as unrelated, since each is recorded as coming from a wild population of
  its own. Any other missing parent is unknown.
- A flagged cross can be permitted if no clause asks about ancestry, and it keeps its flag.
- Naming a parent can satisfy "fully recorded ancestry".
- The farm's records have four gaps, and only a farm tree of an earlier generation can fill one.
- One tree may be both parents, since some cocoa trees pollinate themselves. So relatedness can pass
  100%.
- The nearest shared ancestors are all the shared ones, less any that has a shared descendant who's
  nearer to the pair, counting generations on both sides.
- In the family tree, added trees go in rows of three under the farm's four generations. Once there
  is one, that tab says that its parents are changed in the Trees tab.

### Rounding

- Figures are rounded only to be shown, and a lower limit is always rounded down.
- The relatedness grid gives "<1" to relatives who'd round to 0, so 0.59% is still "1". Every exact
  half has its "½", and a lower limit has a plus, as in "12+" or "<1+".
- In words, the smallest figures are "less than 0.01%", or such as "at least 0.003%".
- In a plan's summary, yield is in whole kg/ha, bean weight has two decimals, and the other scores
  have one at most. Halves are rounded up.

### The plan and its field sheet

- A season has up to 12 places.
- A cross that's ruled out can't be planned. If a later change rules out a planned one, it stays in
  the plan, and is marked. An unsure cross doesn't count as permitted, but you may plan it anyway.
- Close kin are warned of and not stopped, since a breeder may want a backcross. The concern changes
  no verdict and no suggestion.
- A planned cross keeps a retired tree, with a first concern such as "Fofo is retired". A cross of
  two retired trees has a concern for each.
- If the mean relatedness is a lower limit, the summary says why. If that limit is 0, the mean is
  called unknown. The field sheet ends with the same mean, as "Average of the plan".
- In the sheet's two columns of parents, every name with a digit from 0 to 9 gets a ' before it, so
  that a spreadsheet doesn't read 007, 3-4 or MAR12 as a number or a date. So do "true", "false" and
  a name that would run as a formula, such as "=A1". A name that's already a ' and a plain number,
  such as '12, is left as it is.
- A sheet that isn't all ASCII starts with a byte order mark, for Excel.

### Trees

- The farm has 16 trees to cross. Add more by "Add a tree", or by "Record a seedling" on a planned
  cross, which gives the cross's first tree as the mother. Retired trees count toward the limit.
- An added tree needs a name, all five scores and its months in flower. The scores and months start
  empty. Each parent is unknown, or a tree that was on record before it.
- Yield is a whole 500 to 3,000 kg/ha, typed as 2175 or 2,175. Bean weight is 0.50 to 2.00 g, typed
  as 1.32 or 1,32. The other scores are a whole 1 to 9.
- "Change", in a standing tree's row, lets you correct its figures, and an added tree's name and
  parents too. A corrected farm tree is marked, and its original figures can be put back.
- A tree can be retired so long as two still stand, and can be restored. A retired tree isn't
  crossed, but is still an ancestor.
- An added tree can be removed, unless it's a parent, is in the plan, or would leave under two
  standing.
- If the chosen pair loses a tree, it keeps the other, and takes the first standing tree in its
  place. It doesn't go back when the tree is restored.

### Names

- Each tree needs a name of its own, of 1 to 16 characters, and it can't be "unknown" or "wild".
  Characters are counted as a reader sees them, so a letter with its accents is one. Spaces, tabs,
  line breaks and byte order marks at either end are dropped.
- The form refuses a control character, a line break, and a character that's invisible or sets the
  direction of text. That takes in any space but the ordinary one, and the joiners and selectors in
  some Persian words and emoji.
- Work that already has such a name still opens, and the name is shown as it was. "Correct" saves
  that tree only under a name that's allowed.
- Accents, letters such as ɛ and ɔ, and right-to-left scripts are allowed. Look-alike letters from
  other alphabets aren't caught, so "Sika" with a Cyrillic "а" is a name of its own.

### Saving, Undo and backups

- The last 1,000 changes can be undone, until the page is closed or reloaded, or another tab changes
  the work.
- If a save fails, the tab says so, keeps its changes, and tries again at the next one.
- "Save a backup" downloads the clauses, trees, named parents, places and plan as one JSON file,
  with the saved work under "cocoa_crossing_backup".
- "Open a backup" checks the file, asks, and then replaces all the work as one step to undo. Any
  other file is refused with no question, and changes nothing.
- If saved work can't be read, the page says so, and offers its text as a download until the next
  change. That text is the bare saved work, so to open it, mend it and put it under a backup's name.

### Several tabs

- If two tabs change one clause at once, the later change wins. If another tab changes the clauses
  while "Start from" is asking, it asks again about those.
- A correction isn't saved if another tab has changed, retired or removed that tree since the form
  was opened. The form says so, and keeps what was typed.
- A parent has to be chosen again if it's been removed since you chose it, even if another tree now
  has its name. The page knows an added tree by its record, so that also applies if the parent was
  only renamed or corrected, or if an added ancestor of it got another name or parents. The field
  then reads "Choose again…", and the rest stay as they were typed.
- In the same way, Retire, Restore, Remove, and planning or dropping a cross do nothing if another
  tab has only just replaced or changed an added tree that they're about.
- If a tab has unsaved changes and another has saved meanwhile, its next change asks "Which work do
  you want to keep?" That change counts as part of the tab's work. Nothing is merged, and Undo can't
  bring back the work that isn't kept.
- Until you choose, the saved work stays as it is, and the tab keeps its own for as long as it's
  open. If you close the question with no answer, it comes again at the next change.
- If another tab saves while that question is open, "Keep this tab's work" asks again, and "Keep the
  saved work" takes the newest. If that can't be read, the page reloads, to offer it as a download.

## Where things are in the code

The code has two words of its own. A **rule** is a clause in the breeder's list, with its switch. A
**finding** is a named parent.

| In site/src | What it has |
|-|-|
| rules/ | Clauses, relatedness, verdicts and plans, for any family tree |
| farm.stet, presets.stet | The made-up records, and the ready-made clauses |
| register.stet | The trees that the breeder has added, corrected and retired |
| names.stet | The rules on saved names, and the stricter ones on new names |
| identity.stet | Knowing a tree again, when its id may have gone to another |
| tree_draft.stet | What's typed about a tree, and what's wrong with it |
| workspace.stet, backup.stet | All the work as one value, and its file |
| lineage.stet, family_layout.stet | Gaps and shared ancestors, and where each tree is drawn |
| wording.stet, reasons.stet, field_sheet.stet | Figures, clauses and reasons in words, and the sheet |
| session.stet | What follows from the current work, and the ways to change it |
| history.stet | The steps of Undo, and the drags of sliders |
| saving.stet | The browser's storage, and clashes between tabs |
| selection.stet, stand_in.stet | The chosen pair, and who takes a lost tree's place in it |
| app.stet, views/ | The markup and its styles |

A claim stands beside the code that it's about, or in a file that ends in _laws.stet. The tests of
x.stet are in x.tests, and the scripts in test/ try the built site in Chromium. The tests share
these helpers:

- reading.tests reads the page, clicking.tests uses its controls, entering.tests fills in the form
  for a tree, and storing.tests reaches the browser's storage.
- samples.tests and random_work.tests make trees and work.
- plain.tests is the plain version of the rules. It checks the code by saying it another way, as the
  spec functions and the expected answers in views/results.tests do. Keep each apart from what it
  checks.

The page uses Stet's look, icons, tabs, menus, tooltips, shortcuts, sortable, zoomable, data_table,
undo, dialog, toasts and the file button from uploads. It leaves these parts:

- The grid of crosses isn't a data_table, since it's a matrix with trees on both axes, and has no
  rows to sort.
- A tree isn't corrected in data_table's editable grid, since a record is checked and saved whole,
  as one step to undo.
- The family tree isn't a tree_view, since a cocoa tree has two parents and an outline allows one.
- There's no combobox, since no list is long enough to need searching.
- There are no panes, since the columns have to stack on a phone.
