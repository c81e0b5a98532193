# Cocoa Crossing Rule Builder

A web page, with no server, for a cocoa breeder who can pollinate only a few pairs of trees by hand
each season. You write clauses about the parents that you want, and it tests all 120 pairings of the
16 trees on a made-up farm in Ghana. It's written in Stet, whose pages are experimental.

    stet run --watch    # serves it at http://127.0.0.1:8080
    stet prove
    stet test

## Using it

- **Write clauses** about either parent, both, one and the other, or the pair. They can ask for
  scores, flowering, ancestry and relatedness. Switch one off or drag it, and the grid follows.
- **Read the grid.** A pod is a permitted cross, and a letter is the first clause that rules one
  out. "C?" means that the records can't answer clause C, and an amber corner flags unknown
  ancestry. Pick a square, by pointer or arrow keys, to see the reasons.
- **Trace a pair** in the family tree, and name a missing parent there if a DNA test finds it.
- **Plan the season** by hand or from suggestions, and download a field sheet.

Your work is saved in the browser, and each change can be undone until the page is closed or
reloaded, or another tab changes it.

## The rules that it keeps

These are proved for every family tree, every pair and every list of clauses, in site/src/rules.
They say nothing of a call that panics, and it isn't proved that none does.

**One tree can't satisfy both halves.** "One parent has this, and the other has that" is met just
when the two halves can go to two different trees. A tree that fits both doesn't make up for a
partner that fits neither. "Either" needs one tree to fit, and "both" needs two.

**Relatedness is the same in either direction,** and so is each clause's answer and each verdict.
Trees with a recorded ancestor in common never come out at 0%, and a tree is at least 50% related to
its parent.

**Unknown ancestry is always flagged.** A pair is flagged just when a parent is unknown somewhere in
either line, and then its figure is only a lower limit. A flagged pair never meets a limit on
relatedness, and a tree with a gap is never said to be free of some founder. Whoever the missing
parents turn out to be, a lower limit was never too high, and an unflagged figure doesn't change.

**The verdict names the right clause.** The survey holds every pairing. A cross is permitted just
when it meets every clause that's switched on. If it breaks any, the first of those is named.

**A plan** never has more crosses than places, or the same cross twice. A suggested cross is
permitted and unflagged.

### What's only tested

- The relatedness figures themselves. They're compared with textbook cases, and with Wright's path
  counting on generated family trees.
- The tracing of a tree's line through its parents, by which the claims on ancestry are stated.
- Whether a tree has a given score or founder, whether a pair meets a clause on flowering or on an
  average, and the counts under each clause.
- Which crosses are suggested first, and the filling of a plan with them.
- All that the page draws and says, including that a flag is shown, as well as editing, undo, saving
  and the field sheet. Page tests read these back, and compare them with answers worked out apart.

## What was decided where the brief is silent

- **Relatedness** is the additive relationship: 50% for siblings, 25% for half siblings and 12.5%
  for first cousins, and more in an inbred family. Figures are rounded only to be shown.
- **The eight founders count as unrelated,** since each is recorded as coming from a wild population
  of its own. Any other missing parent is unknown.
- **There's a third verdict, unsure,** for a cross that breaks no clause but has one that the records
  can't answer. It doesn't count as permitted, though you may plan it anyway. If no clause asks about
  ancestry, a flagged cross can be permitted, and it keeps its flag.
- **A tree isn't crossed with itself,** and it makes no difference which tree gives the pollen.
- **A planned cross stays in the plan** if a later change rules it out, and is marked.
- There can be 26 clauses, one for each letter, and up to 12 places in a season.

## The code

In site/src, rules/ has the rules and their laws, with no page in them. farm.stet has the made-up
records, workspace.stet what's saved, session.stet the state, and views/ the markup and its styles.

The page uses Stet's look, icons, tabs, menus, tooltips, shortcuts, sortable, zoomable, data_table
and undo. It leaves these parts:

- data_table for the grid of crosses, which is a matrix with trees on both axes, and has no rows to
  sort. The table of trees does use it.
- tree_view for the family tree, since a cocoa tree has two parents and an outline allows one.
- combobox, since no list is long enough to need searching.
- panes, since the columns have to stack on a phone.
- dialog and toasts, since every change shows at once and can be undone.
