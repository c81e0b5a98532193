// Everything that the breeder has made, as one value that can be saved and undone.
import json { Json }
import extra/sortable/moves { Move }
import ./farm
import ./lineage { Gap }
import ./register { Register }
import ./rules/pedigree { Parent, Parents, Pedigree, Role, TreeId }
import ./rules/clause { Clause, Pair }
import ./rules/plan { Plan, Planned }
import ./rules/quality { Quality }
import ./rules/survey { Cross, assess, survey }
import ./rules/verdict { Rule }

// Each clause has a letter of the alphabet to go by.
pub const max_rules = 26

// A parent that the farm's records lack, but that the breeder has identified.
pub data Finding { gap: Gap, parent: TreeId } where is_possible(gap, parent)

// The conditions and claims keep out saved text that was damaged, or written by hand.
pub type Workspace {
  pub readonly rules: List<Rule> = [],
  pub readonly findings: List<Finding> = [],
  pub plan: Plan = Plan(),
  pub register: Register = Register(),
} where are_usable(rules) and is_in_orchard(plan, register)
  claim every rule in @rules { is_on_scale(rule.clause) }
  // allow(slow-guard): the farm has four gaps, so the fifth finding is a repeat.
  claim every later in 0..@findings.size {
    every earlier in 0..later { @findings[earlier].gap != @findings[later].gap }
  }

pub Workspace is Json

// It refuses a field that it doesn't know, since skipping that would lose part of the work.
pub fn Workspace.read(text: Str) -> Workspace? {
  json.decode_saved<Workspace>(text) catch _ { return none }
}

fn is_possible(gap: Gap, parent: TreeId) -> Bool {
  farm.has(gap.tree)
    and farm.records.parents(gap.tree).get(gap.role) == :unknown
    and parent < gap.tree
    and lineage.possible_parents(gap).has(parent)
}

fn is_in_orchard(plan: Plan, register: Register) -> Bool {
  plan.crosses.all(it => register.pair(it.older, it.younger) is not none)
}

fn are_usable(rules: [Rule]) -> Bool {
  rules.size <= max_rules
    and Set.of(rules.map(rule => rule.id)).size == rules.size
    and rules.all(rule => qualities(rule.clause).all(it => names_only_founders(it)))
}

fn qualities(clause: Clause) -> List<Quality> {
  match clause {
    :either_parent(profile) | :both_parents(profile) => profile
    :one_and_other(one, other) => one + other
    else => []
  }
}

fn names_only_founders(quality: Quality) -> Bool {
  match quality {
    :descends_from(id) | :free_of(id) => farm.founders.has(id)
    else => true
  }
}

fn is_on_scale(clause: Clause) -> Bool {
  if clause is :average_at_least(measure, level) { return measure.allows(level) }
  qualities(clause).all(quality => match quality {
    :at_least(measure, level) | :at_most(measure, level) => measure.allows(level)
    else => true
  })
}

pub fn Workspace.starting_with(clauses: [Clause]) -> Workspace {
  var work = Workspace {}
  work.replace_rules(clauses)
  work
}

pub fn Workspace.replace_rules(edit self, clauses: [Clause]) {
  require clauses.all(clause => is_on_scale(clause))

  claim @rules.map(rule => rule.clause) == clauses and @rules.all(rule => rule.is_on)
  claim @findings == old @findings and @plan == old @plan and @register == old @register

  @rules = List.filled_by(clauses.size, id => Rule { id, clause: clauses[id] })
}

pub fn Workspace.has_room(self) -> Bool { @rules.size < max_rules }

pub fn Workspace.unused_id(self) -> Int {
  claim every rule in @rules { rule.id != result }

  var id = 0
  while @rules.any(rule => rule.id == id) { id += 1 }
  id
}

pub fn Workspace.add_rule(edit self, clause: Clause) {
  require is_on_scale(clause)

  spec kept = old @rules
  claim @rules.size == min(kept.size + 1, 26) and @rules[..kept.size] == kept
  claim every added in @rules[kept.size..] { added.clause == clause and added.is_on }
  claim @findings == old @findings and @plan == old @plan and @register == old @register

  if @has_room() { @rules.push(Rule { id: @unused_id(), clause }) }
}

// It does nothing if no rule has this one's id, as when another tab has removed it.
pub fn Workspace.update_rule(edit self, rule: Rule) {
  require is_on_scale(rule.clause)

  claim @rules.size == old @rules.size
  claim every at, was in old @rules {
    @rules[at] == if was.id == rule.id { rule } else { was }
  }

  claim @findings == old @findings and @plan == old @plan and @register == old @register

  @rules = @rules.map(it => if it.id == rule.id { rule } else { it })
}

pub fn Workspace.remove_rule(edit self, id: Int) {
  claim @rules == (old @rules).filter(rule => rule.id != id)
  claim @findings == old @findings and @plan == old @plan and @register == old @register

  @rules.retain(rule => rule.id != id)
}

pub fn Workspace.move_rule(edit self, move: Move<Int>) { move.apply(edit @rules, rule => rule.id) }

pub fn Workspace.parent_found_for(self, gap: Gap) -> TreeId? {
  claim if result is not none { farm.records.parents(gap.tree).get(gap.role) == :unknown }
  claim if result is some(parent) { parent < gap.tree and farm.has(gap.tree) }

  @findings.first_where(finding => finding.gap == gap)?.parent
}

// No entry for a missing parent is hidden by another.
pub proof fn every_finding_counts(work: Workspace) {
  claim every finding in work.findings { work.parent_found_for(finding.gap) == finding.parent }
}

// With none, the parent is unknown again.
pub fn Workspace.record_parent(edit self, gap: Gap, parent: TreeId?) {
  claim @parent_found_for(gap) == parent
  claim every other: Gap {
    other == gap or @parent_found_for(other) == (old self).parent_found_for(other)
  }

  claim @rules == old @rules and @plan == old @plan and @register == old @register

  @findings.retain(finding => finding.gap != gap)
  if parent is some(id) { @findings.push(Finding { gap, parent: id }) }
}

// The farm's records and the added trees, with the findings filled in.
pub fn Workspace.pedigree(self) -> Pedigree {
  claim never panics except ["deep recursion"]
  claim result.builds_on(farm.records)
  claim every tree: TreeId { result.lists(tree) == @register.has(tree) }
  claim every gap: Gap {
    result.parents(gap.tree).get(gap.role) == match @parent_found_for(gap) {
      some(id) => :tree(id)
      none => @register.parents(gap.tree).get(gap.role)
    }
  }

  proof farm.the_records_list_only_the_farm()
  entries = Map.of(@register.ids(), tree => (tree, @parents(tree)))
  prove every tree: TreeId { entries.has(tree) == @register.has(tree) }
  prove every tree, parents in entries { parents == @parents(tree) }
  Pedigree.of(entries) else panic("every parent is on record before its seedling")
}

fn Workspace.parents(self, tree: TreeId) -> Parents {
  Parents {
    mother: @parent_at(Gap { tree, role: :mother }),
    father: @parent_at(Gap { tree, role: :father }),
  }
}

fn Workspace.parent_at(self, place: Gap) -> Parent {
  claim if @register.has(place.tree) and result is :tree(id) {
    id < place.tree and @register.has(id)
  }

  if @parent_found_for(place) is some(id) { return :tree(id) }
  @register.parents(place.tree).get(place.role)
}

// So the laws about filling gaps apply each time that the breeder names one more parent.
pub proof fn more_findings_build_on_fewer(before: Workspace, after: Workspace) {
  require after.register == before.register
  require every gap: Gap {
    before.parent_found_for(gap) is none
      or after.parent_found_for(gap) == before.parent_found_for(gap)
  }

  claim after.pedigree().builds_on(before.pedigree())

  (earlier, later) = (before.pedigree(), after.pedigree())
  prove every tree: TreeId {
    (was, now) = (earlier.parents(tree), later.parents(tree))
    (was.mother == :unknown or now.mother == was.mother)
      and (was.father == :unknown or now.father == was.father)
  } by {
    prove every gap in [Gap { tree, role: :mother }, Gap { tree, role: :father }] {
      before.parent_found_for(gap) is none
        or after.parent_found_for(gap) == before.parent_found_for(gap)
    }
  }
}

// The planned crosses are judged by the clauses, findings and figures as they are now, which may
// have changed since.
pub fn Workspace.planned(self) -> List<Cross> {
  claim result.map(cross => Planned.of(cross.pair)) == @plan.crosses
  claim every cross in result {
    @register.tree(cross.pair.first.id) == cross.pair.first
      and @register.tree(cross.pair.second.id) == cross.pair.second
      and cross == assess(@rules, @pedigree(), cross.pair)
  }

  filled = @pedigree()
  @plan.crosses.map(it => {
    pair = @register.pair(it.older, it.younger) else panic("every planned tree is on record")
    assess(@rules, filled, pair)
  })
}

// It does nothing unless both trees stand, since another tab may have only just taken one away.
pub fn Workspace.plan_cross(edit self, pair: Pair) {
  standing = @register.standing().map(tree => tree.id)
  if standing.has(pair.first.id) and standing.has(pair.second.id) { @plan.add(pair) }
}

pub fn Workspace.fill_plan(edit self) {
  claim every it in @plan.crosses {
    (old @plan).crosses.has(it)
      or not (@register.retired.has(it.older) or @register.retired.has(it.younger))
  }

  @plan.fill(survey(@rules, @pedigree(), @register.standing()))
}

// Why a tree can't be removed. The last also stops one from being retired.
pub type Obstacle = parent_of(TreeId, Role) | planned | too_few_standing

pub fn Workspace.obstacle_to_removing(self, id: TreeId) -> Obstacle? {
  if @register.seedlings_of(id).first() is some(it) {
    return :parent_of(it.tree.id, if it.parents.mother == :tree(id) { :mother } else { :father })
  }

  if @plan.crosses.any(it => it.older == id or it.younger == id) { return :planned }
  if @register.can_spare(id) { none } else { :too_few_standing }
}

pub fn Workspace.remove_tree(edit self, id: TreeId) {
  require not farm.has(id) and @obstacle_to_removing(id) is none

  claim @rules == old @rules and @findings == old @findings and @plan == old @plan
  claim @register.keeps_parents_of(old @register)
  claim every it in @plan.crosses { it.older != id and it.younger != id }

  @register.remove(id)
}
