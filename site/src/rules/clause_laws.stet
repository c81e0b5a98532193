// What's proved about clauses, for every pedigree and every pair of trees.
import ./clause { Clause, MonthCount, Pair, Sixteenths }
import ./pedigree { Pedigree }
import ./pedigree_laws
import ./quality { Profile, Quality, fits, has_quality }
import ./relatedness { whole }
import ./relatedness_laws
import ./tree { Level, Measure, Month, Tree }

spec fn has_all(pedigree: Pedigree, tree: Tree, profile: Profile) -> Bool {
  every quality in profile { has_quality(pedigree, tree, quality) == :yes }
}

spec fn lacks_one(pedigree: Pedigree, tree: Tree, profile: Profile) -> Bool {
  any quality in profile { has_quality(pedigree, tree, quality) == :no }
}

pub proof fn the_order_of_the_trees_is_ignored(clause: Clause, pedigree: Pedigree, pair: Pair) {
  claim clause.ask(pedigree, pair) == clause.ask(pedigree, pair.swapped())

  (a, b) = (pair.first.flowering, pair.second.flowering)
  filter_same(Month.all, it => a.has(it) and b.has(it), it => b.has(it) and a.has(it))
}

// The clause is met just when the two halves can be given to two different trees.
pub proof fn each_half_has_its_own_tree(
  pedigree: Pedigree,
  pair: Pair,
  one: Profile,
  other: Profile,
) {
  spec as_listed = has_all(pedigree, pair.first, one) and has_all(pedigree, pair.second, other)
  spec reversed = has_all(pedigree, pair.second, one) and has_all(pedigree, pair.first, other)
  claim (Clause.one_and_other(one, other).ask(pedigree, pair) == :yes) == (as_listed or reversed)
}

// It's broken just when each way of giving out the halves leaves a tree known to lack something.
pub proof fn halves_are_broken_only_if_both_ways_fail(
  pedigree: Pedigree,
  pair: Pair,
  one: Profile,
  other: Profile,
) {
  spec as_listed = lacks_one(pedigree, pair.first, one) or lacks_one(pedigree, pair.second, other)
  spec reversed = lacks_one(pedigree, pair.second, one) or lacks_one(pedigree, pair.first, other)
  claim (Clause.one_and_other(one, other).ask(pedigree, pair) == :no) == (as_listed and reversed)
}

// However good one tree is, it can't make up for a partner that fits neither half.
pub proof fn one_tree_cannot_fill_both_halves(
  pedigree: Pedigree,
  pair: Pair,
  one: Profile,
  other: Profile,
) {
  require lacks_one(pedigree, pair.second, one) and lacks_one(pedigree, pair.second, other)

  claim Clause.one_and_other(one, other).ask(pedigree, pair) == :no
  claim Clause.one_and_other(one, other).ask(pedigree, pair.swapped()) == :no
}

pub proof fn either_needs_one_and_both_needs_two(pedigree: Pedigree, pair: Pair, profile: Profile) {
  spec first_fits = has_all(pedigree, pair.first, profile)
  spec second_fits = has_all(pedigree, pair.second, profile)
  claim (Clause.either_parent(profile).ask(pedigree, pair) == :yes) == (first_fits or second_fits)
  claim (Clause.both_parents(profile).ask(pedigree, pair) == :yes) == (first_fits and second_fits)
}

pub proof fn two_break_either_and_one_breaks_both(
  pedigree: Pedigree,
  pair: Pair,
  profile: Profile,
) {
  spec first_fails = lacks_one(pedigree, pair.first, profile)
  spec second_fails = lacks_one(pedigree, pair.second, profile)
  claim (Clause.either_parent(profile).ask(pedigree, pair) == :no) == (first_fails and second_fails)
  claim (Clause.both_parents(profile).ask(pedigree, pair) == :no) == (first_fails or second_fails)
}

// A limit on relatedness is met just when both lines are fully recorded and the pair is within it.
pub proof fn unknown_ancestry_never_meets_a_limit(
  pedigree: Pedigree,
  pair: Pair,
  limit: Sixteenths,
) {
  spec is_recorded = not pedigree.has_gap(pair.first.id) and not pedigree.has_gap(pair.second.id)
  spec is_within = pair.relatedness(pedigree).share() * 16 <= limit * whole
  claim (Clause.related_at_most(limit).ask(pedigree, pair) == :yes) == (is_recorded and is_within)
  claim (Clause.related_at_most(limit).ask(pedigree, pair) == :no) == not is_within
}

pub proof fn flowering_counts_the_shared_months(pedigree: Pedigree, pair: Pair, count: MonthCount) {
  spec months =
    Month.all.count(it => pair.first.flowering.has(it) and pair.second.flowering.has(it))
  claim Clause.flower_together(count).ask(pedigree, pair)
    == if months >= count { :yes } else { :no }
}

// Levels are whole, so rounding the average down makes no difference.
pub proof fn an_average_is_never_rounded_up(
  pedigree: Pedigree,
  pair: Pair,
  measure: Measure,
  level: Level,
) {
  spec average = (pair.first.level(measure) + pair.second.level(measure)) / 2
  claim Clause.average_at_least(measure, level).ask(pedigree, pair)
    == if average >= level { :yes } else { :no }
}

// No clause is left unanswered without a flag to say why.
pub proof fn only_a_flagged_pair_is_unsure(clause: Clause, pedigree: Pedigree, pair: Pair) {
  claim if clause.ask(pedigree, pair) == :unsure { pair.relatedness(pedigree).is_flagged() }
}

// A tree that lacks "fully recorded ancestry" gains it once its missing parents are named.
pub spec fn asks_for_full_records(clause: Clause) -> Bool {
  match clause {
    :either_parent(profile) | :both_parents(profile) => profile.has(:fully_recorded)
    :one_and_other(one, other) => one.has(:fully_recorded) or other.has(:fully_recorded)
    else => false
  }
}

// Whoever the unknown parents turn out to be, a clause that was met stays met, and one that was
// broken stays broken.
pub proof fn filling_gaps_bears_the_answer_out(
  clause: Clause,
  before: Pedigree,
  after: Pedigree,
  pair: Pair,
) {
  require after.builds_on(before)

  claim if clause.ask(before, pair) == :yes { clause.ask(after, pair) == :yes }
  claim if clause.ask(before, pair) == :no and not asks_for_full_records(clause) {
    clause.ask(after, pair) == :no
  }

  match clause {
    :either_parent(profile) | :both_parents(profile) => {
      a_fit_is_borne_out(before, after, pair.first, profile)
      a_fit_is_borne_out(before, after, pair.second, profile)
    }
    :one_and_other(one, other) => {
      a_fit_is_borne_out(before, after, pair.first, one)
      a_fit_is_borne_out(before, after, pair.second, one)
      a_fit_is_borne_out(before, after, pair.first, other)
      a_fit_is_borne_out(before, after, pair.second, other)
    }
    :related_at_most(_) => relatedness_laws.filling_gaps_bears_the_figure_out(
      before, after, pair.first.id, pair.second.id,
    )
    else => {}
  }
}

proof fn a_fit_is_borne_out(before: Pedigree, after: Pedigree, tree: Tree, profile: Profile) {
  require after.builds_on(before)

  claim if fits(before, tree, profile) == :yes { fits(after, tree, profile) == :yes }
  claim if fits(before, tree, profile) == :no and not profile.has(:fully_recorded) {
    fits(after, tree, profile) == :no
  }

  prove every quality in profile { is_borne_out(before, after, tree, quality) } by {
    pedigree_laws.a_recorded_line_stays_so(before, after, tree.id)
    if quality is :descends_from(ancestor) | :free_of(ancestor) {
      pedigree_laws.filling_gaps_only_adds_to_a_line(before, after, tree.id, ancestor)
    }
  }
}

spec fn is_borne_out(before: Pedigree, after: Pedigree, tree: Tree, quality: Quality) -> Bool {
  was = has_quality(before, tree, quality)
  was == :unsure
    or (was == :no and quality == :fully_recorded)
    or has_quality(after, tree, quality) == was
}
