# Cocoa Crossing Rule Builder

A web page, with no server, for a cocoa breeder who can pollinate only a few pairs of trees by hand
each season. You write clauses about the parents that you want, and it tests every pairing of the
standing trees: the 16 of a made-up farm in Ghana, and up to 16 that you add. It's written in Stet,
whose pages are experimental.

    stet run --watch    # serves it at http://127.0.0.1:8080
    stet prove
    stet test

## Using it

- **Write clauses** about either parent, both, one and the other, or the pair. They can ask for
  scores, flowering, ancestry and relatedness. Switch one off or drag it, and the grid follows.
  While a clause's editor is open, its second half comes back if you return to "One and the other".
- **Start from** a ready-made list. The page first says how many clauses would go, and asks, unless
  there are none or they're exactly a ready-made list with every clause switched on.
- **Read the grid.** A pod is a permitted cross, and a letter is the first clause that rules one
  out. "C?" means that the records can't answer clause C, and an amber corner flags unknown
  ancestry. Pick a square, by pointer or arrow keys, to see the reasons.
- **Trace a pair** in the family tree, and name a missing parent there if a DNA test finds it. Once
  there's an added tree, that tab says that its parents are changed in the Trees tab.
- **Plan the season** by hand or from suggestions, and download a field sheet. Its months run from
  the start of the spell. A planned cross that's 25% related or more, or whose lower limit is, has
  the concern "Close kin".
- **Weigh up the plan** by the summary above its crosses: their mean relatedness, and the parents'
  mean for each score. Every planned cross counts, and a tree counts once for each cross that it's
  in. Yield is in whole kg/ha, bean weight has two decimals and the others one at most, with halves
  rounded up. The field sheet ends with the mean relatedness, as "Average of the plan".
- **Add a tree** in the Trees tab, or by "Record a seedling" on a planned cross. There can be 16,
  counting retired ones. Each needs a name of its own, of 1 to 16 characters, all five scores and
  its months in flower. Each parent is unknown, or a tree that was on record before it. Yield is a
  whole 500 to 3,000 kg/ha, bean weight 0.50 to 2.00 g, and the other scores a whole 1 to 9.
- **Correct** a standing tree's figures, and an added tree's name and parents, from "Change" in its
  row. A farm tree whose figures aren't the original ones is marked, and they can be put back.
- **Retire** a tree, so long as two still stand, or restore it. A retired tree isn't crossed, but is
  still an ancestor. A planned cross keeps it, with a first concern such as "Fofo is retired".
- **Remove** an added tree, unless it's a parent, is in the plan, or would leave under two standing.
- **Save a backup** of the clauses, trees, named parents, places and plan, as one file. "Open a
  backup" asks, and then replaces all the work as one step to undo. Any other file is refused.

Your work is saved in the browser, and the last 1,000 changes can be undone until the page is closed
or reloaded, or another tab changes it. If two tabs change one clause at once, the later change
wins. If saved work can't be read, the page says so and offers its text as a download.

If a save fails, the tab says so, keeps its changes and tries again at the next one. If another tab
has saved meanwhile, it first asks which work to keep. Nothing is merged, and the work that isn't
kept can't be brought back by Undo. Until you choose, the saved work stays as it is, and the tab
keeps its own for as long as it's open.

## The rules that it keeps

The rules here are proved of the page's calculations. That the page gives them your current work,
and shows their answers rightly, is only tested.

A tree's *line* is the tree and all its recorded ancestors. A *gap* is an unknown parent in a line.
A pair's *figure* is how related its two trees are.

### For any family tree and any clauses

These are in site/src/rules.

**One tree can't satisfy both halves.** "One parent has this, and the other has that" is met just
when the two halves can go to two different trees. A tree that fits both doesn't make up for a
partner that fits neither. It's broken just when, either way round, some tree is known not to fit
its half.

**The other clauses mean what they say.** "Either" is met just when at least one tree fits, and
broken just when both are known not to. "Both" is met just when two fit, and broken just when one is
known not to. What a clause asks of one tree, of flowering or of an average is proved too.

**Relatedness is the same in either direction,** and so is each clause's answer and each verdict.

**Relatives are never taken for strangers.** A pair with no gaps comes out at 0% just when the two
lines have no tree in common. A tree is at least 50% related to its parent or a full sibling, and at
least 25% to a half sibling. That a figure is otherwise the textbook one, as for cousins, is only
tested. Figures that are remembered, for speed, are the same as those worked out afresh.

**Unknown ancestry is always flagged.** A pair is flagged just when either line has a gap, however
far back, and then its figure is only a lower limit. A flagged pair never meets a limit on
relatedness, and a tree with a gap never counts as free of some founder. Only a flagged cross can be
unsure. That a flagged cross is never worded as "unrelated" is only tested.

**The verdict names the right clause.** Every pairing is judged, and gets its own verdict, figure
and flag. A cross is permitted just when it meets every clause that's switched on. If it breaks any,
the first of those is named.

**Naming an unknown parent never takes away a permitted cross.** One that's ruled out stays so too,
unless the clause that ruled it out asks for fully recorded ancestry. A lower limit never falls, and
an unflagged figure doesn't change. None of this holds if you change or forget a named parent.

**A plan** never has more crosses than places, or the same cross twice. Dropping a cross leaves the
others in their order.

**Suggestions** keep what's planned, and add only pairs that are permitted, flower together and have
no gap in either line. They leave a place free only when no such pair is left. That "Suggest
crosses" goes by your current clauses and parents is only tested.

**A plan's summary** has the exact mean of its crosses' figures, and of their parents' scores with a
tree counted once for each cross. Their order makes no difference, and only an empty plan has no
summary. The mean relatedness is a lower limit just when some cross is flagged.

**The months that a pair share** are listed once each, and each spell runs in order from its start.

### For any work on this farm

These are in workspace.stet, register.stet, register_laws.stet, tree_draft.stet, lineage.stet,
wording.stet, wording_laws.stet and backup.stet.

**A named parent counts, and so does an added tree.** The family tree is the farm's records and the
added trees, with just the named parents filled in, so the rules above hold for added trees too.
A missing parent has one entry at most, and naming or forgetting one changes no other. The missing
parents that are listed for a pair are just those in its two lines.

**The season's list has every planned cross,** in order, judged by the clauses and parents as they
are now, and by any correction to a farm tree. That the list and its summary use an added tree's own
scores and months is only tested.

**Adding, rescoring, renaming, retiring, restoring or removing a tree changes no pair's figure or
flag,** if both of the pair are on record before and after. Correcting a tree's parents can, of
course. That the form leaves the parents alone when you don't touch them is only tested.

**No tree is its own ancestor, and every parent is on record.** An added tree is never taken for a
founder: unless both of its parents are known, all its crosses are flagged. There are 16 added trees
at most.

**A tree is saved only with the parents that were chosen.** Each is unknown, the chosen farm tree,
or an added tree with just the name, parents and figures that it had when it was chosen. This rests
on a check that runs at every save. That the form notes your choice rightly, says why it refuses,
compares the parent's ancestors too, and accepts a parent that hasn't changed, is only tested.

**A retired tree is never suggested,** or put in the chosen pair.

**Correcting a farm tree** changes no other tree's scores or months. It counts as corrected just
while its own differ from the original ones.

**Adding, changing or removing a clause** leaves the other clauses, the named parents and the plan
as they were.

**A cross is called close kin** just when its figure or lower limit is 25% or more, before it's
rounded to be shown. A tree with its recorded parent, or with a half or full sibling, always is,
whatever the clauses say.

**No average hides unknown ancestry.** If a planned tree has a gap in its line, the words for the
plan's mean are "at least …" or "relatedness unknown". They're "unrelated" just when no cross is
flagged and the mean is exactly 0. The digits, and the sentence around them, are only tested.

**A backup reads back as just the work that was written to it,** and is opened only after you've
said yes. The second part is a claim in app.stet, which rests on Stet's experimental model of a
page. That it then replaces all the work, which files are refused, and that a refusal changes
nothing else, are only tested.

### Where the proofs stop

The rules say nothing of a calculation that stops with an error, which Stet calls a panic. Building
the family tree, judging a cross and choosing suggestions from the judged crosses are proved not to,
short of running out of stack or memory. The rest isn't.

### What's checked as it runs

Saved work isn't loaded if it has a field that the page doesn't know, has more than 26 clauses or
two with one id, asks for a level outside its score's scale or for the ancestry of a tree that's no
founder, names a parent that the page wouldn't offer, has more than one entry for a missing parent,
or has a plan that's overfull, repeats a cross or uses a tree that's neither standing nor retired.
Nor is it if its records have over 16 added trees, one out of order, a parent that's wild, missing
or not older, a score that the form would refuse, a name that the form has never allowed, a
correction that changes nothing, a tree corrected or retired twice, or under two standing. A backup
gets the same checks.

The rules on names, scores, levels, two standing trees and **no planned tree going missing** are
also checked on every change. That the page never offers such a change, or refuses it first and says
why, is only tested.

### What's only tested

- The relatedness figures, beyond the limits above. They're compared with textbook cases, with
  Wright's path counting on generated family trees, and with a table of the whole farm.
- That the farm's tables are read into the right parents and scores, that a measure picks out the
  right score, and that no pairing is counted twice.
- How many crosses a clause is the sole obstacle to, which crosses are suggested first, and which
  shared ancestors are the nearest.
- All that the page draws and says, including that a flag is shown and that a cross which is ruled
  out can't be planned, as well as the editors, the form for a tree, reordering, undo, saving, the
  questions that it asks, its downloads and the field sheet. Page tests read these back, and compare
  them with answers worked out apart. views/results.tests does so for every view of generated work
  and records, against the plain version of the rules in plain.tests.
- That a failed save never costs you another tab's work unless you agree. views/work_choice.tests
  has three tabs make drawn changes while saves fail. A claim in app.stet only shows that nothing is
  saved except by a change or by an answer to the question.
- Which characters a name may have, which names the field sheet marks, that an unknown field is
  noticed at any depth, and that work from earlier versions of the page still opens.
- How the summary's means are rounded and written. They're compared with the plain version for
  generated plans of up to 12 crosses.
- That the standing trees are all those that aren't retired, with their corrected figures.
- That with 32 trees no names overlap, and a change shows within half a second.
  test/full_orchard.mjs times that with 26 clauses and 12 planned crosses, in the built site.
- That flags, bars and months are styled to stay on paper and in high contrast. test/backgrounds.mjs
  checks this in Chromium, under `stet test --scripts`. test/largest_backup.mjs opens very large
  files there.

## What was decided where the brief is silent

- **Relatedness** is the additive relationship: 50% for siblings, 25% for half siblings and 12.5%
  for first cousins, and more in an inbred family. Figures are rounded only to be shown.
- **The nearest shared ancestors** are all the shared ones, less any that has a shared descendant
  who's nearer to the pair, counting generations on both sides.
- **The eight founders count as unrelated,** since each is recorded as coming from a wild population
  of its own. Any other missing parent is unknown.
- **There's a third verdict, unsure,** for a cross that breaks no clause but has one that the records
  can't answer. It doesn't count as permitted, though you may plan it anyway.
- **A flagged cross can be permitted** if no clause asks about ancestry. It keeps its flag, and is
  never suggested.
- **Close kin are warned of, and not stopped,** since a breeder may want a backcross. The concern
  doesn't depend on the clauses, and changes no verdict and no suggestion.
- **Only a farm tree of an earlier generation can fill one of the farm's four gaps.** Naming a
  parent can satisfy "fully recorded ancestry".
- **One tree may be named as both parents,** since some cocoa trees pollinate themselves, so a
  figure can pass 100%.
- **A tree isn't crossed with itself,** and it makes no difference which tree gives the pollen.
- **A planned cross stays in the plan** if a later change rules it out, and is marked.
- **One flagged cross makes the plan's mean a lower limit,** since unknown ancestry is always
  flagged. It's rounded down and reads "at least 6.25% related", on the field sheet too, and the
  summary says why. If that limit is 0, the mean is unknown, and never "unrelated".
- **Undo doesn't outlast a reload.**
- **A question comes only when there's something to agree to.** A file is checked before the page
  asks to open it. If another tab changes the clauses while "Start from" is asking, it asks again
  about those.
- **"Which work do you want to keep?"** comes at a change, which counts as part of the tab's work.
  If it's closed with no answer, it comes again at the next. If another tab saves while it's open,
  "Keep this tab's work" asks again, and "Keep the saved work" takes the newest. If that can't be
  read, the page reloads, to offer it as a download.
- **A backup is JSON,** with the saved work under "cocoa_crossing_backup". The download of unread
  text is the bare saved work, so it has to be mended and put under that name before it can be
  opened. It's offered until the next change.
- **The relatedness grid** gives "<1" to relatives who'd round to 0, so 0.59% is still "1". Every
  exact half has its "½". A lower limit is still rounded down and keeps its plus, as in "12+" or
  "<1+". In words, the smallest figures are "less than 0.01%", or such as "at least 0.003%".
- **A name's characters** are counted as a reader sees them, so a letter with its accents is one.
  Spaces, tabs, line breaks and byte order marks at either end are dropped.
- **The form refuses a name** with a control character, a line break, or a character that's
  invisible or sets the direction of text. That takes in any space but the ordinary one, and the
  joiners and selectors in some Persian words and emoji. Accents, letters such as ɛ and ɔ, and
  right-to-left scripts are allowed. Look-alike letters from other alphabets aren't caught, so
  "Sika" with a Cyrillic "а" is a name of its own.
- **Work that already has such a name still opens,** and the name is shown as it was. "Correct"
  saves that tree only under a name that's allowed.
- **On the field sheet,** every name with a digit from 0 to 9 gets a ' before it in both parents'
  columns, so that a spreadsheet doesn't read 007, 3-4 or MAR12 as a number or a date. So do "true"
  and "false", and a name that would run as a formula, such as "=A1". A sheet that isn't all ASCII
  starts with a byte order mark, for Excel.
- **In the family tree,** added trees go in rows of three under the farm's four generations.
- **A yield** may be typed as 2175 or 2,175, and a bean weight as 1.32 or 1,32. The months start
  empty, as the scores do.
- **"Record a seedling"** gives the cross's first tree as the mother.
- **A chosen pair that loses a tree** keeps the other, and takes the first standing tree in its
  place. It doesn't go back when the tree is restored.
- **A cross of two retired trees** has a concern for each.
- **A correction isn't saved** if another tab has changed, retired or removed that tree since the
  form was opened. The form says so, and keeps what was typed.
- **A parent has to be chosen again** if it's been removed since you chose it, even if another tree
  now has its name. The page knows an added tree by its record, so it also refuses to save if that
  parent was only renamed or corrected, or if an added ancestor of it got another name or parents.
  The field then reads "Choose again…", and the rest stay as they were typed.
- There can be 26 clauses, one for each letter, and up to 12 places in a season.

## The code

In site/src, rules/ has the rules and their laws, with no page in them. farm.stet has the made-up
records, register.stet the breeder's changes to them, tree_draft.stet what's typed about a tree,
workspace.stet what's saved, backup.stet its file, session.stet the state, and views/ the markup and
its styles.

The page uses Stet's look, icons, tabs, menus, tooltips, shortcuts, sortable, zoomable, data_table,
undo, dialog, toasts and the file button from uploads. It leaves these parts:

- data_table for the grid of crosses, which is a matrix with trees on both axes, and has no rows to
  sort. The table of trees does use it.
- tree_view for the family tree, since a cocoa tree has two parents and an outline allows one.
- data_table's editable grid for correcting a tree, since a record is checked and saved whole, as
  one step to undo.
- combobox, since no list is long enough to need searching.
- panes, since the columns have to stack on a phone.
