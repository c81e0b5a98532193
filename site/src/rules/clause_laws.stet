// What's proved about clauses, for every pedigree and every pair of trees.
import ./clause { Clause, MonthCount, Pair, Sixteenths }
import ./pedigree { Pedigree }
import ./quality { Profile, has_quality }
import ./relatedness { whole }
import ./tree { Level, Measure, Month, Tree }

spec fn has_all(pedigree: Pedigree, tree: Tree, profile: Profile) -> Bool {
  every quality in profile { has_quality(pedigree, tree, quality) == :yes }
}

spec fn lacks_one(pedigree: Pedigree, tree: Tree, profile: Profile) -> Bool {
  any quality in profile { has_quality(pedigree, tree, quality) == :no }
}

pub proof fn the_order_of_the_trees_is_ignored(clause: Clause, pedigree: Pedigree, pair: Pair) {
  claim clause.ask(pedigree, pair) == clause.ask(pedigree, pair.swapped())

  (a, b) = (pair.first.flowering, pair.second.flowering)
  filter_same(Month.all, it => a.has(it) and b.has(it), it => b.has(it) and a.has(it))
}

// The clause is met just when the two halves can be given to two different trees.
pub proof fn each_half_has_its_own_tree(
  pedigree: Pedigree,
  pair: Pair,
  one: Profile,
  other: Profile,
) {
  spec as_listed = has_all(pedigree, pair.first, one) and has_all(pedigree, pair.second, other)
  spec reversed = has_all(pedigree, pair.second, one) and has_all(pedigree, pair.first, other)
  claim (Clause.one_and_other(one, other).ask(pedigree, pair) == :yes) == (as_listed or reversed)
}

// It's broken just when each way of giving out the halves leaves a tree known to lack something.
pub proof fn halves_are_broken_only_if_both_ways_fail(
  pedigree: Pedigree,
  pair: Pair,
  one: Profile,
  other: Profile,
) {
  spec as_listed = lacks_one(pedigree, pair.first, one) or lacks_one(pedigree, pair.second, other)
  spec reversed = lacks_one(pedigree, pair.second, one) or lacks_one(pedigree, pair.first, other)
  claim (Clause.one_and_other(one, other).ask(pedigree, pair) == :no) == (as_listed and reversed)
}

// However good one tree is, it can't make up for a partner that fits neither half.
pub proof fn one_tree_cannot_fill_both_halves(
  pedigree: Pedigree,
  pair: Pair,
  one: Profile,
  other: Profile,
) {
  require lacks_one(pedigree, pair.second, one) and lacks_one(pedigree, pair.second, other)

  claim Clause.one_and_other(one, other).ask(pedigree, pair) == :no
  claim Clause.one_and_other(one, other).ask(pedigree, pair.swapped()) == :no
}

pub proof fn either_needs_one_and_both_needs_two(pedigree: Pedigree, pair: Pair, profile: Profile) {
  spec first_fits = has_all(pedigree, pair.first, profile)
  spec second_fits = has_all(pedigree, pair.second, profile)
  claim (Clause.either_parent(profile).ask(pedigree, pair) == :yes) == (first_fits or second_fits)
  claim (Clause.both_parents(profile).ask(pedigree, pair) == :yes) == (first_fits and second_fits)
}

pub proof fn two_break_either_and_one_breaks_both(
  pedigree: Pedigree,
  pair: Pair,
  profile: Profile,
) {
  spec first_fails = lacks_one(pedigree, pair.first, profile)
  spec second_fails = lacks_one(pedigree, pair.second, profile)
  claim (Clause.either_parent(profile).ask(pedigree, pair) == :no) == (first_fails and second_fails)
  claim (Clause.both_parents(profile).ask(pedigree, pair) == :no) == (first_fails or second_fails)
}

// A limit on relatedness is met just when both lines are fully recorded and the pair is within it.
pub proof fn unknown_ancestry_never_meets_a_limit(
  pedigree: Pedigree,
  pair: Pair,
  limit: Sixteenths,
) {
  spec is_recorded = not pedigree.has_gap(pair.first.id) and not pedigree.has_gap(pair.second.id)
  spec is_within = pair.relatedness(pedigree).share() * 16 <= limit * whole
  claim (Clause.related_at_most(limit).ask(pedigree, pair) == :yes) == (is_recorded and is_within)
  claim (Clause.related_at_most(limit).ask(pedigree, pair) == :no) == not is_within
}

pub proof fn flowering_counts_the_shared_months(pedigree: Pedigree, pair: Pair, count: MonthCount) {
  spec months =
    Month.all.count(it => pair.first.flowering.has(it) and pair.second.flowering.has(it))
  claim Clause.flower_together(count).ask(pedigree, pair)
    == if months >= count { :yes } else { :no }
}

// Levels are whole, so rounding the average down makes no difference.
pub proof fn an_average_is_never_rounded_up(
  pedigree: Pedigree,
  pair: Pair,
  measure: Measure,
  level: Level,
) {
  spec average = (pair.first.level(measure) + pair.second.level(measure)) / 2
  claim Clause.average_at_least(measure, level).ask(pedigree, pair)
    == if average >= level { :yes } else { :no }
}

// No clause is left unanswered without a flag to say why.
pub proof fn only_a_flagged_pair_is_unsure(clause: Clause, pedigree: Pedigree, pair: Pair) {
  claim if clause.ask(pedigree, pair) == :unsure { pair.relatedness(pedigree).is_flagged() }
}
