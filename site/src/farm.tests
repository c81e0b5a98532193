import ./rules/relatedness { Relatedness, whole }
import ./rules/tree { Measure, shared_months }
import ./samples { named }

fn related(a: Str, b: Str) -> Relatedness { relatedness.between(records, id_of(a), id_of(b)) }

test "some of the farm's relationships, worked out by hand" {
  expect related("Akoma", "Nsaa") == :exactly(0)

  // They have the same two parents, who are unrelated.
  expect related("Akoma", "Aya") == :exactly(whole / 2)

  // They share Birim as a parent (1/4), and Criollo by way of Ankobra (1/16).
  expect related("Mako", "Nsaa") == :exactly(whole * 5 / 16)

  // Offin is a parent of both, but Owia's grandfather is unknown.
  expect related("Fofo", "Owia") == :at_least(whole / 4)
}

test "three of the standing trees have unknown ancestry" {
  flagged = orchard.filter(it => records.has_gap(it.id))
  expect flagged.map(it => Text(name(it.id))) == ["Owia", "Wawa", "Hene"]
}

test "parents belong to an earlier generation" {
  for id in all_ids {
    for it in [records.parents(id).mother, records.parents(id).father] {
      if it is :tree(older) { expect generation(older) < generation(id) }
    }
  }
}

test "every score is on its measure's scale" {
  for it in orchard {
    for measure in Measure.all {
      expect measure.lowest <= it.level(measure) <= measure.highest
    }
  }
}

test "flowering overlaps across the new year" {
  expect shared_months(named("Tabono"), named("Hene"))
    == [:november, :december, :january, :february]
  expect shared_months(named("Tabono"), named("Mako")) == [:october]
  expect shared_months(named("Tabono"), named("Sika")).is_empty()
}
