// Makes up a breeder's work from a seed, out of the choices that the page offers.
import random { Rng }
import ./farm
import ./identity { Identity }
import ./lineage
import ./register { Register }
import ./rules/clause { Clause, Pair }
import ./rules/pedigree { TreeId }
import ./rules/quality { Profile, Quality }
import ./rules/tree { Level, Measure, Month }
import ./rules/verdict { Rule }
import ./tree_draft { Draft }
import ./wording
import ./workspace { Workspace }

pub fn random_work(edit rng: Rng) -> Workspace {
  var work = Workspace.starting_with([])
  for id in 0..1 + rng.below(4) {
    work.add_rule(random_clause(edit rng))
    work.update_rule(Rule { ..work.rules[id], is_on: rng.below(5) > 0 })
  }

  for gap in lineage.gaps(farm.records) {
    parent = one_of(edit rng, lineage.possible_parents(gap))
    if rng.below(3) > 0 { work.record_parent(gap, parent) }
  }

  changes = one_of(edit rng, [0, 3, 8, 30])
  for _ in 0..changes { change_records(edit rng, edit work) }
  for _ in 0..rng.below(5) { work.plan.add(random_pair(edit rng, work)) }
  for _ in 0..changes { change_records(edit rng, edit work) }
  work
}

// Adds, rescores, renames, retires, restores or removes a tree, unless the page would refuse to.
pub fn change_records(edit rng: Rng, edit work: Workspace) {
  id = one_of(edit rng, work.register.trees()).id
  match rng.below(10) {
    0 => if work.register.can_spare(id) { work.register.retire(id) }
    1 => work.register.restore(id)
    2 => work.register.put_back(id)
    3 | 4 => if not farm.has(id) and work.obstacle_to_removing(id) is none { work.remove_tree(id) }
    5 => if Draft.of(work.register, id) is some(draft) {
      enter_at_random(edit rng, edit work.register, id, draft)
    }
    else => if work.register.next_id() is some(next) {
      (mother, father) =
        (random_parent(edit rng, work.register), random_parent(edit rng, work.register))
      enter_at_random(edit rng, edit work.register, next, Draft { mother, father })
    }
  }
}

// It's often one of the latest trees, so that lines are long and inbred.
fn random_parent(edit rng: Rng, register: Register) -> Identity? {
  ids = register.ids()
  match rng.below(8) {
    0 => none
    1..=3 => Identity.of(register, one_of(edit rng, ids))
    else => Identity.of(register, one_of(edit rng, ids[ids.size - 2..]))
  }
}

// Keeps the draft's parents, and makes up the rest.
fn enter_at_random(edit rng: Rng, edit register: Register, id: TreeId, take draft: Draft) {
  draft.name = "T{id}/{rng.below(100)}"
  draft.first_month = one_of(edit rng, Month.all)
  draft.last_month = one_of(edit rng, Month.all)
  for at, it in Measure.all {
    draft.scores[at] = wording.number(it, it.lowest + rng.below(it.highest - it.lowest + 1))
  }

  draft.enter(edit register, id)
}

// The first tree is usually one that a finding can tell more about, or an added one.
pub fn random_pair(edit rng: Rng, work: Workspace) -> Pair {
  trees = work.register.standing()
  in_doubt = trees.filter(it => farm.records.has_gap(it.id))
  first =
    one_of(edit rng, if rng.below(4) > 0 and not in_doubt.is_empty() { in_doubt } else { trees })
  Pair { first, second: one_of(edit rng, trees.filter(it => it != first)) }
}

fn random_clause(edit rng: Rng) -> Clause {
  match rng.below(7) {
    0 => :either_parent(random_profile(edit rng))
    1 => :both_parents(random_profile(edit rng))
    2 => :one_and_other(random_profile(edit rng), random_profile(edit rng))
    3 => :flower_together(1 + rng.below(6))
    4 => {
      (measure, level) = random_score(edit rng)
      :average_at_least(measure, level)
    }
    else => :related_at_most(rng.below(9))
  }
}

fn random_profile(edit rng: Rng) -> Profile {
  List.filled_by(1 + rng.below(2), _ => random_quality(edit rng))
}

fn random_quality(edit rng: Rng) -> Quality {
  (measure, level) = random_score(edit rng)
  match rng.below(6) {
    0 => :at_least(measure, level)
    1 => :at_most(measure, level)
    2 => :flowers_in(one_of(edit rng, Month.all))
    3 => :descends_from(one_of(edit rng, farm.founders))
    4 => :free_of(one_of(edit rng, farm.founders))
    else => :fully_recorded
  }
}

// It's some tree's own score, so that there are ties.
fn random_score(edit rng: Rng) -> (Measure, Level) {
  measure = one_of(edit rng, Measure.all)
  (measure, one_of(edit rng, farm.orchard).level(measure))
}

fn one_of<T: Copy>(edit rng: Rng, choices: [T]) -> T { choices[rng.below(choices.size)] }
