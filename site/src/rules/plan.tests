import ../farm
import ../samples { named, pair_of }
import ./survey { survey }

fn names(plan: Plan) -> List<Text> {
  plan.crosses.map(it => "{farm.name(it.older)} × {farm.name(it.younger)}")
}

fn crosses_among(trees: [Str]) -> List<Cross> {
  survey([], farm.records, trees.map(it => named(it)))
}

test "a cross is planned once, whichever way round" {
  var plan = Plan()
  plan.add(pair_of("Kete", "Aya"))
  plan.add(pair_of("Aya", "Kete"))
  expect names(plan) == ["Aya × Kete"]
  plan.remove(pair_of("Kete", "Aya"))
  expect names(plan).is_empty()
}

test "a full plan takes no more, and loses nothing when it's given fewer places" {
  var plan = Plan()
  plan.set_places(2)
  for partner in ["Bese", "Fofo", "Mako"] { plan.add(pair_of("Aya", partner)) }
  plan.set_places(1)
  expect names(plan) == ["Aya × Bese", "Aya × Fofo"] and plan.places == 2
}

test "suggestions spread over the trees before they go by relatedness" {
  var plan = Plan()
  plan.set_places(3)
  plan.fill(crosses_among(["Akoma", "Aya", "Fofo", "Nsaa"]))

  // Aya × Nsaa is unrelated and Aya × Fofo is 12.5%, but Nsaa has had a turn.
  expect names(plan) == ["Akoma × Nsaa", "Aya × Fofo", "Aya × Nsaa"]
}

test "a pair with unknown ancestry, or that never flowers together, isn't suggested" {
  var plan = Plan()
  plan.fill(crosses_among(["Akoma", "Wawa", "Tabono"]))
  expect names(plan).is_empty()
}

test "a saved plan that lists a cross twice isn't read" {
  cross = `{"older":16,"younger":17}`
  expect json.try_decode<Plan>("\{\"places\":2,\"crosses\":[{cross}]}") is not none
  expect json.try_decode<Plan>("\{\"places\":2,\"crosses\":[{cross},{cross}]}") is none
}
