import ../farm
import ../lineage { Gap }
import ../samples { named, pair_of }
import ../workspace { Workspace }

const not_close = Rule { id: 1, clause: :related_at_most(2) }
const both_resist = Rule { id: 2, clause: :both_parents([:at_least(:black_pod, 7)]) }

fn verdict_on(rules: [Rule], first: Str, second: Str) -> Verdict {
  judge(rules, farm.records, pair_of(first, second))
}

test "with no rules, all 120 pairings of the 16 trees are permitted" {
  expect tally(survey([], farm.records, farm.orchard))
    == Tally { permitted: 120, unsure: 0, ruled_out: 0 }
}

test "the first rule that's broken is the one that's named" {
  expect verdict_on([not_close, both_resist], "Akoma", "Aya") == :ruled_out(0)
  expect verdict_on([both_resist, not_close], "Akoma", "Aya") == :ruled_out(0)
  expect verdict_on([Rule { ..not_close, is_on: false }, both_resist], "Akoma", "Aya")
    == :ruled_out(1)
}

test "a rule that's broken outweighs an earlier one that's unsure" {
  expect verdict_on([not_close, both_resist], "Hene", "Aya") == :ruled_out(1)
  expect verdict_on([not_close, both_resist], "Hene", "Akoma") == :unsure(0)
}

test "what each rule does among four trees" {
  rules = [not_close, both_resist]
  crosses = survey(rules, farm.records, ["Akoma", "Aya", "Nsaa", "Hene"].map(it => named(it)))

  // Akoma and Aya are siblings. Only Akoma and Hene resist, and Hene's parents are unknown.
  expect tally(crosses) == Tally { permitted: 0, unsure: 1, ruled_out: 5 }
  expect effect(0, rules, farm.records, crosses)
    == Effect { rules_out: 1, leaves_unsure: 1, holds_back: 1 }
  expect effect(1, rules, farm.records, crosses)
    == Effect { rules_out: 4, leaves_unsure: 0, holds_back: 2 }
}

test "switching a rule off permits just as many more as it held back" (first: Rule, second: Rule) {
  rules = [first, not_close, second]
  trees = farm.orchard[4..10]
  crosses = survey(rules, farm.records, trees)
  for at in 0..rules.size {
    var relaxed = copy rules
    relaxed[at].is_on = false
    gained = tally(survey(relaxed, farm.records, trees)).permitted - tally(crosses).permitted
    expect gained == effect(at, rules, farm.records, crosses).holds_back
  }
}

test "naming its parents can rescue a cross that only lacked full records" {
  rules = [Rule { id: 0, clause: :both_parents([:fully_recorded]) }]
  var work = Workspace.starting_with([])
  work.record_parent(Gap { tree: farm.id_of("Wawa"), role: :father }, farm.id_of("Mako"))
  expect verdict_on(rules, "Wawa", "Aya") == :ruled_out(0)
  expect judge(rules, work.pedigree(), pair_of("Wawa", "Aya")) == :permitted
}
