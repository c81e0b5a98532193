// Makes up a breeder's work from a seed, out of the choices that the page offers.
import random { Rng }
import ./farm
import ./lineage
import ./rules/clause { Clause, Pair }
import ./rules/quality { Profile, Quality }
import ./rules/tree { Level, Measure, Month }
import ./rules/verdict { Rule }
import ./workspace { Finding, Workspace }

pub fn random_work(edit rng: Rng) -> Workspace {
  var work = Workspace {}
  for id in 0..1 + rng.below(4) {
    work.rules.push(Rule { id, clause: random_clause(edit rng), is_on: rng.below(5) > 0 })
  }

  for gap in lineage.gaps(farm.records) {
    parent = one_of(edit rng, lineage.possible_parents(gap))
    if rng.below(3) > 0 { work.findings.push(Finding { gap, parent }) }
  }

  for _ in 0..rng.below(5) { work.plan.add(random_pair(edit rng)) }
  work
}

// The first tree is usually one that a finding can tell more about.
pub fn random_pair(edit rng: Rng) -> Pair {
  in_doubt = farm.orchard.filter(it => farm.records.has_gap(it.id))
  first = if rng.below(4) > 0 { one_of(edit rng, in_doubt) } else { one_of(edit rng, farm.orchard) }
  Pair { first, second: one_of(edit rng, farm.orchard.filter(it => it != first)) }
}

fn random_clause(edit rng: Rng) -> Clause {
  match rng.below(7) {
    0 => :either_parent(random_profile(edit rng))
    1 => :both_parents(random_profile(edit rng))
    2 => :one_and_other(random_profile(edit rng), random_profile(edit rng))
    3 => :flower_together(1 + rng.below(6))
    4 => {
      (measure, level) = random_score(edit rng)
      :average_at_least(measure, level)
    }
    else => :related_at_most(rng.below(9))
  }
}

fn random_profile(edit rng: Rng) -> Profile {
  List.filled_by(1 + rng.below(2), _ => random_quality(edit rng))
}

fn random_quality(edit rng: Rng) -> Quality {
  (measure, level) = random_score(edit rng)
  match rng.below(6) {
    0 => :at_least(measure, level)
    1 => :at_most(measure, level)
    2 => :flowers_in(one_of(edit rng, Month.all))
    3 => :descends_from(one_of(edit rng, farm.founders))
    4 => :free_of(one_of(edit rng, farm.founders))
    else => :fully_recorded
  }
}

// It's some tree's own score, so that there are ties.
fn random_score(edit rng: Rng) -> (Measure, Level) {
  measure = one_of(edit rng, Measure.all)
  (measure, one_of(edit rng, farm.orchard).level(measure))
}

fn one_of<T: Copy>(edit rng: Rng, choices: [T]) -> T { choices[rng.below(choices.size)] }
