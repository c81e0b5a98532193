// What a list of rules makes of one pair of trees.
import ./answer { Answer }
import ./clause { Clause, Pair }
import ./pedigree { Pedigree }

// A clause in the breeder's list, which can be switched off without being lost.
pub data Rule { key id: Int, clause: Clause, is_on: Bool = true }

// A rule that's switched off lets every pair through.
pub fn Rule.ask(self, pedigree: Pedigree, pair: Pair) -> Answer {
  if @is_on { @clause.ask(pedigree, pair) } else { :yes }
}

// Anything short of `permitted` gives the position of the rule that's responsible.
pub type Verdict = permitted | unsure(Size) | ruled_out(Size)

// The first rule that the pair breaks rules it out. If it breaks none, the first that the records
// can't answer leaves it unsure.
pub fn judge(rules: [Rule], pedigree: Pedigree, pair: Pair) -> Verdict {
  claim (result == :permitted)
    == every rule in rules { not rule.is_on or rule.clause.ask(pedigree, pair) == :yes }
  claim (result is :ruled_out(_))
    == any rule in rules { rule.is_on and rule.clause.ask(pedigree, pair) == :no }
  claim if result is :ruled_out(at) { is_first(rules, at, :no, pedigree, pair) }
  claim if result is :unsure(at) { is_first(rules, at, :unsure, pedigree, pair) }

  answers = rules.map(rule => rule.ask(pedigree, pair))
  if answers.find(:no) is some(at) { return :ruled_out(at) }
  if answers.find(:unsure) is some(at) { return :unsure(at) }
  :permitted
}

spec fn is_first(rules: [Rule], at: Size, answer: Answer, pedigree: Pedigree, pair: Pair) -> Bool {
  at < rules.size
    and rules[at].is_on
    and rules[at].clause.ask(pedigree, pair) == answer
    and every earlier in 0..at { rules[earlier].ask(pedigree, pair) != answer }
}
