// What's proved about verdicts, for every list of rules.
import ./clause { Pair, Sixteenths }
import ./clause_laws
import ./pedigree { Pedigree }
import ./relatedness_laws
import ./verdict { Rule, judge }

pub proof fn the_order_of_the_trees_is_ignored(rules: [Rule], pedigree: Pedigree, pair: Pair) {
  claim judge(rules, pedigree, pair) == judge(rules, pedigree, pair.swapped())

  prove every rule in rules {
    rule.ask(pedigree, pair) == rule.ask(pedigree, pair.swapped())
  } by {
    clause_laws.the_order_of_the_trees_is_ignored(rule.clause, pedigree, pair)
  }
}

// The harm that a limit below 50% is there to prevent: whatever the other rules say, a tree is
// never crossed with its own parent, or with one whose parent nobody knows.
pub proof fn a_limit_keeps_a_tree_from_its_parent(
  rules: [Rule],
  pedigree: Pedigree,
  pair: Pair,
  rule: Rule,
  limit: Sixteenths,
) {
  require rules.has(rule) and rule.is_on and rule.clause == :related_at_most(limit) and limit < 8

  spec parents = pedigree.parents(pair.second.id)

  claim if [parents.mother, parents.father].any(
    it => it == :tree(pair.first.id) or it == :unknown
  ) {
    judge(rules, pedigree, pair) != :permitted
  }

  if parents.mother == :tree(pair.first.id) or parents.father == :tree(pair.first.id) {
    // A parent is at least 50% related, which is over the limit.
    relatedness_laws.a_parent_shares_at_least_half(pedigree, pair.first.id, pair.second.id)
  }
}

// No DNA test can bring bad news about a permitted cross, even one that's flagged. Nor can it
// rescue one that's ruled out, unless the clause that's named asks for fully recorded ancestry.
pub proof fn filling_gaps_bears_the_verdict_out(
  rules: [Rule],
  before: Pedigree,
  after: Pedigree,
  pair: Pair,
) {
  require after.builds_on(before)

  claim if judge(rules, before, pair) == :permitted { judge(rules, after, pair) == :permitted }
  claim if judge(rules, before, pair) is :ruled_out(at) {
    clause_laws.asks_for_full_records(rules[at].clause)
      or judge(rules, after, pair) is :ruled_out(_)
  }

  prove every rule in rules {
    if rule.ask(before, pair) == :yes { rule.ask(after, pair) == :yes }
  } by {
    clause_laws.filling_gaps_bears_the_answer_out(rule.clause, before, after, pair)
  }

  if judge(rules, before, pair) is :ruled_out(at) {
    clause_laws.filling_gaps_bears_the_answer_out(rules[at].clause, before, after, pair)
  }
}

pub proof fn only_a_flagged_cross_is_unsure(rules: [Rule], pedigree: Pedigree, pair: Pair) {
  claim if judge(rules, pedigree, pair) is :unsure(_) { pair.relatedness(pedigree).is_flagged() }
}
