import random
import ./backup
import ./plain { Family }
import ./random_work { change_records, random_pair, random_work }
import ./rules/pedigree { Role }
import ./rules/relatedness { between, whole }
import ./rules/summary { Summary }
import ./rules/survey { survey }
import ./rules/tree { Measure }
import ./samples { as_backup, edited }
import ./wording

test "every cross agrees with the plain version, whatever the work" (seed: u32) {
  var rng = random.new(seed)
  work = random_work(edit rng)
  family = Family.of(work)
  crosses = survey(work.rules, work.pedigree(), work.register.standing())
  expect crosses.map(it => (it.pair.first, it.pair.second)) == family.all_pairs()
  for cross in crosses {
    (a, b) = (cross.pair.first, cross.pair.second)
    expect cross.verdict == family.verdict(work.rules, a, b)
    expect cross.relatedness.is_flagged() == family.is_flagged(a, b)
    expect F64(cross.relatedness.share()) / F64(whole) == family.kin[a.id][b.id]
    expect wording.concerns(work.register, cross).has("Close kin")
      == (family.kin[a.id][b.id] >= 0.25)
  }
}

test "a plan's summary agrees with the plain version, at every size" (seed: u32) {
  var rng = random.new(seed)
  var work = random_work(edit rng)
  family = Family.of(work)
  crosses = survey([], work.pedigree(), work.register.standing())
  work.plan.set_places(12)
  for _ in 0..12 {
    // A pair that's drawn at random is usually flagged, and a suggestion never is.
    hint = work.plan.suggestion(crosses)
    work.plan.add(
      if seed % 2 == 0 and hint is some(it) { it.pair } else { random_pair(edit rng, work) }
    )
    pairs = work.plan.crosses.map(it => (family.tree(it.older), family.tree(it.younger)))
    summary = Summary.of(work.planned()) else panic("the plan has a cross")
    expect wording.how_related_on_average(summary.relatedness) == family.mean_relatedness(pairs)
    expect Measure.all.map(it => wording.mean_amount(it, summary.level(it)))
      == plain.mean_scores(pairs)
  }
}

test "no change to the records alters a pair that's on record before and after" (seed: u32) {
  var rng = random.new(seed)
  var work = random_work(edit rng)
  for _ in 0..6 {
    before = work.pedigree()
    change_records(edit rng, edit work)
    after = work.pedigree()
    kept = work.register.ids().filter(id => before.trees().has(id))
    for a in kept {
      for b in kept { expect between(after, a, b) == between(before, a, b) }
    }
  }
}

test "work reads back as it was saved" (seed: u32) {
  var rng = random.new(seed)
  work = random_work(edit rng)
  expect json.try_decode<Workspace>(json.encode(work)) == work
}

// Hene's father is Nsaa, and the plan has Akoma × Aya and Bese × Fofo.
const saved = """
  \{"rules":[
    \{"id":0,"clause":\{"one_and_other":[[\{"descends_from":6}],[\{"free_of":7}]]}},
    \{"id":1,"clause":\{"related_at_most":2}}],
  "findings":[\{"gap":\{"tree":31,"role":"father"},"parent":22}],
  "plan":\{"places":2,"crosses":[\{"older":17,"younger":18},\{"older":19,"younger":20}]}}
  """

// The answer has to be the same for saved work and for a backup of it.
fn is_read_with(part: Str, replacement: Str) -> Bool {
  text = edited(saved, part, replacement)
  expect backup.read(as_backup(text)) == Workspace.read(text)
  Workspace.read(text) is not none
}

test is_read_with {
  `"parent":22`, `"parent":23`             => true
  `"parent":22`, `"parent":24`             => false  // It's of Hene's own generation.
  `"parent":22`, `"parent":99`             => false
  `"tree":31`, `"tree":30`                 => false  // Kete's father is on record.
  `"tree":31`, `"tree":99`                 => false
  `31,"role":"father"},"parent":22`, `27,"role":"father"},"parent":21` => true
  `31,"role":"father"},"parent":22`, `27,"role":"father"},"parent":26` => false  // Wawa's generation.
  `"descends_from":6`, `"descends_from":8` => false  // Pra isn't a founder.
  `"free_of":7`, `"free_of":8`             => false
  `[{"descends_from":6}]`, `[]`            => false
  `[{"free_of":7}]`, `[]`                  => false
  `"id":1`, `"id":0`                       => false
  `"older":17`, `"older":15`               => false  // Afram has no figures.
  `"older":17`, `"older":18`               => false
  `17,"younger":18`, `19,"younger":20`     => false  // The plan has this cross already.
  `"places":2`, `"places":1`               => false
  `"places":2`, `"places":12`              => true
  `"places":2`, `"places":13`              => false
  `"findings"`, `"findinfs"`               => false  // It would open with no named parents.
  `"id":1`, `"id":1,"is_on":false`         => true
  `"id":1`, `"id":1,"is_om":false`         => false  // It would open with the clause switched on.
}

test "the findings that can be saved are those that the first page allowed" {
  for tree in 0..60 {
    for role in Role.all {
      choices = match (tree, role) {
        (15, :father) => 8
        (27, :father) | (31, _) => 24
        else => 0
      }

      for parent in 0..60 {
        expect is_possible(Gap { tree, role }, parent) == (parent < choices)
      }
    }
  }
}

test "a plan that was saved before there were records can use just the farm's 16 trees" {
  for younger in 0..40 {
    for older in 0..younger {
      cross = "\{\"older\":{older},\"younger\":{younger}}"
      work = json.try_decode<Workspace>("\{\"plan\":\{\"places\":1,\"crosses\":[{cross}]}}")
      expect (work is not none) == (16 <= older and younger < 32)
    }
  }
}

fn is_read_with_rules(count: Size) -> Bool {
  rules = List.filled_by(count, id => "\{\"id\":{id},\"clause\":\{\"flower_together\":1}}")
  json.try_decode<Workspace>("\{\"rules\":[{rules.join(",")}]}") is not none
}

test "saved work with more clauses than letters isn't read" {
  expect is_read_with_rules(26) and not is_read_with_rules(27)
}

table scale(measure: Measure) -> (Int, Int) {
  :harvest     => (500, 3000)
  :bean_weight => (50, 200)
  else         => (1, 9)
}

test "a clause is read just when its level is on its score's scale, wherever that is" {
  (measure, is_on) = (each(Measure.all), each(true, false))
  (lowest, highest) = scale(measure)
  for level in [0, lowest - 1, lowest, lowest + 1, highest - 1, highest, highest + 1, 10_000] {
    score = "[\"{measure.name}\",{level}]"
    var clauses = List<Text>()
    clauses.push(`{"average_at_least":SCORE}`)
    for bound in ["at_least", "at_most"] {
      for clause in [
        `{"either_parent":[HERE]}`,
        `{"both_parents":["fully_recorded",HERE]}`,
        `{"one_and_other":[[HERE],["fully_recorded"]]}`,
        `{"one_and_other":[["fully_recorded"],[HERE]]}`,
      ] {
        clauses.push(clause.replace("HERE", "\{\"{bound}\":SCORE}"))
      }
    }

    for clause in clauses {
      text =
        saved.replace(`{"related_at_most":2}`, "{clause.replace("SCORE", score)},\"is_on\":{is_on}")
      expect (json.try_decode<Workspace>(text) is not none) == (lowest <= level <= highest)
    }
  }
}

data Unchecked is Json { findings: List<Finding> }

test "named parents are read just when each is for a gap of its own" (picks: List<(u8, u8)>) {
  gaps = lineage.gaps(farm.records)
  findings = picks.map(((gap, parent)) => Finding { gap: gaps[gap % 4], parent: parent % 2 })
  is_read = json.try_decode<Workspace>(json.encode(Unchecked { findings })) is not none
  expect is_read == (Set.of(findings.map(it => it.gap)).size == findings.size)
}
