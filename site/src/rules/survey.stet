// Tests every pairing in the orchard, and counts what each rule does.
import ./clause { Pair }
import ./pedigree { Pedigree }
import ./relatedness { Relatedness }
import ./tree { Tree }
import ./verdict { Rule, Verdict, judge }

pub data Cross { pair: Pair, relatedness: Relatedness, verdict: Verdict }

pub fn assess(rules: [Rule], pedigree: Pedigree, pair: Pair) -> Cross {
  claim never panics except ["deep recursion"]
  claim result.pair == pair
  claim result.verdict == judge(rules, pedigree, pair)
  claim result.relatedness == relatedness.between(pedigree, pair.first.id, pair.second.id)
  claim result.relatedness.is_flagged()
    == (pedigree.has_gap(pair.first.id) or pedigree.has_gap(pair.second.id))

  Cross { pair, relatedness: pair.relatedness(pedigree), verdict: judge(rules, pedigree, pair) }
}

// Each way to pick two trees, with the older one first.
pub fn pairings(trees: [Tree]) -> List<Pair> {
  claim every pair in result {
    trees.has(pair.first) and trees.has(pair.second) and pair.first.id < pair.second.id
  }

  claim every first in trees {
    every second in trees {
      if first.id < second.id { result.has(Pair { first, second }) }
    }
  }

  var pairs = List<Pair>()
  for first in trees {
    for second in trees {
      if first.id < second.id { pairs.push(Pair { first, second }) }
    }
  }

  pairs
}

pub fn survey(rules: [Rule], pedigree: Pedigree, trees: [Tree]) -> List<Cross> {
  claim result.map(cross => cross.pair) == pairings(trees)
  claim every cross in result { cross == assess(rules, pedigree, cross.pair) }

  pairings(trees).map(pair => assess(rules, pedigree, pair))
}

pub data Tally { permitted: Size, unsure: Size, ruled_out: Size }

pub fn tally(crosses: [Cross]) -> Tally {
  claim result.permitted + result.unsure + result.ruled_out == crosses.size
  claim result.permitted == crosses.count(cross => cross.verdict == :permitted)
  claim result.unsure == crosses.count(cross => cross.verdict is :unsure(_))

  Tally {
    permitted: crosses.count(cross => cross.verdict == :permitted),
    unsure: crosses.count(cross => cross.verdict is :unsure(_)),
    ruled_out: crosses.count(cross => cross.verdict is :ruled_out(_)),
  }
}

// What one rule does. It `holds_back` the crosses that would be permitted but for it.
pub data Effect { rules_out: Size, leaves_unsure: Size, holds_back: Size }

// `crosses` has to be the survey by these same rules.
pub fn effect(at: Size, rules: [Rule], pedigree: Pedigree, crosses: [Cross]) -> Effect {
  claim result.rules_out == crosses.count(cross => cross.verdict == :ruled_out(at))
  claim result.leaves_unsure == crosses.count(cross => cross.verdict == :unsure(at))

  others = rules[..at] + rules[at + 1..]
  blamed = crosses.filter(it => it.verdict == :ruled_out(at) or it.verdict == :unsure(at))
  Effect {
    rules_out: blamed.count(cross => cross.verdict == :ruled_out(at)),
    leaves_unsure: blamed.count(cross => cross.verdict == :unsure(at)),
    holds_back: blamed.count(cross => judge(others, pedigree, cross.pair) == :permitted),
  }
}
