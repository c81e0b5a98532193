// What's proved about suggestions, from the pedigree and the clauses through to the plan.
import ./clause { Pair }
import ./pedigree { Pedigree }
import ./plan { Plan, Planned }
import ./survey { Cross, pairings, survey }
import ./tree { Month, Tree }
import ./verdict { Rule }

spec fn is_sound(rules: [Rule], pedigree: Pedigree, pair: Pair) -> Bool {
  (first, second) = (pair.first, pair.second)
  not pedigree.has_gap(first.id)
    and not pedigree.has_gap(second.id)
    and (every rule in rules { not rule.is_on or rule.clause.ask(pedigree, pair) == :yes })
    and any month: Month { first.flowering.has(month) and second.flowering.has(month) }
}

// Each cross that filling adds has no gap in either line, meets every clause that's switched on,
// and can be pollinated. A place is left free only when no such pair is left.
pub proof fn a_plan_is_filled_with_sound_crosses(
  plan: Plan,
  rules: [Rule],
  pedigree: Pedigree,
  trees: [Tree],
) {
  require survey(rules, pedigree, trees) returns _

  spec filled = filled_from(plan, survey(rules, pedigree, trees))
  claim every planned in filled.crosses {
    plan.crosses.has(planned) or any pair in pairings(trees) {
      planned == Planned.of(pair) and is_sound(rules, pedigree, pair)
    }
  }

  claim filled.is_full()
    or every pair in pairings(trees) { filled.has(pair) or not is_sound(rules, pedigree, pair) }
}

spec fn filled_from(plan: Plan, crosses: [Cross]) -> Plan {
  var filled = copy plan
  filled.fill(crosses)
  filled
}
