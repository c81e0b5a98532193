import ./samples { pair_of }

fn why(clause: Clause, first: Str, second: Str) -> Text {
  reason(clause, Register(), farm.records, pair_of(first, second))
}

const resists: Profile = [:at_least(:black_pod, 7)]
const yields: Profile = [:at_least(:harvest, 1700)]

test "one parent and the other" {
  halves = Clause.one_and_other(resists, yields)
  expect why(halves, "Nsaa", "Bese")
    == "Bese has black pod resistance of 7. Nsaa has yield of 1,700 kg/ha."
  expect why(halves, "Akoma", "Bese") == "Neither has yield of 1,700 kg/ha or more."
  expect why(halves, "Tabono", "Sika")
    == "Sika fits both halves, but one tree can fill only one, and Tabono fits neither."
}

test "halves that turn on unknown ancestry" {
  halves = Clause.one_and_other([:descends_from(farm.id_of("Criollo"))], yields)
  expect why(halves, "Owia", "Aya") == "It depends on ancestry that isn't recorded."
  expect why(halves, "Wawa", "Bese")
    == "Wawa may fit both halves, but one tree can fill only one, and Bese fits neither."
}

test "either parent, and the pair's average" {
  expect why(:either_parent([:flowers_in(:may), :free_of(farm.id_of("Criollo"))]), "Hene", "Nsaa")
    == "Hene has flowers from November to April and unknown ancestry. Nsaa has flowers from February to June and Criollo ancestry."
  expect why(:average_at_least(:harvest, 1700), "Akoma", "Bese")
    == "Their yield averages 1,375 kg/ha, and needs 1,700 kg/ha."
}

test "any two halves can be explained for any pair" (one: u8, other: u8, first: u8, second: u8) {
  halves: List<Profile> = [resists, yields, [:free_of(6)], [:descends_from(2), :flowers_in(:july)]]
  pair = Pair.of(farm.orchard[first % 16], farm.orchard[second % 16]) else return
  expect about_halves(Register(), farm.records, pair, halves[one % 4], halves[other % 4])
    .ends_with(".")
}

test "shared ancestors" {
  expect shared_ancestry(Register(), farm.records, pair_of("Akoma", "Aya"))
    == "Their nearest shared ancestors are Volta and Densu."
  expect shared_ancestry(Register(), farm.records, pair_of("Sika", "Aya"))
    == "Aya is an ancestor of the other."
  expect shared_ancestry(Register(), farm.records, pair_of("Akoma", "Nsaa"))
    == "No shared ancestor is on record."
}

test "a gap is admitted however far back it is" {
  expect why(:both_parents([:fully_recorded]), "Owia", "Aya")
    == "Owia has unknown ancestry. Aya has fully recorded ancestry."
}
