import ../farm
import ../samples { named, pair_of }

fn ask(clause: Clause, first: Str, second: Str) -> Answer {
  clause.ask(farm.records, pair_of(first, second))
}

const resists: Profile = [:at_least(:black_pod, 7)]
const yields: Profile = [:at_least(:harvest, 1700)]

test "one parent and the other may come in either order" {
  expect ask(:one_and_other(resists, yields), "Bese", "Nsaa") == :yes
  expect ask(:one_and_other(resists, yields), "Nsaa", "Bese") == :yes
  expect ask(:one_and_other(resists, yields), "Bese", "Akoma") == :no
}

test "Sika resists and yields, but can stand for only one half" {
  expect ask(:either_parent(resists + yields), "Sika", "Tabono") == :yes
  expect ask(:one_and_other(resists, yields), "Sika", "Tabono") == :no
  expect ask(:one_and_other(resists, yields), "Sika", "Bese") == :yes
  expect ask(:one_and_other(resists, yields), "Sika", "Nsaa") == :yes
  expect Pair.of(named("Sika"), named("Sika")) is none
}

test "the qualities of a profile have to be in the same tree" {
  expect ask(:either_parent(resists + yields), "Bese", "Nsaa") == :no
}

test "a level that's exactly at the bound meets it" {
  expect ask(:both_parents([:at_most(:harvest, 1700)]), "Bese", "Nsaa") == :yes
  expect ask(:both_parents([:at_most(:harvest, 1650)]), "Bese", "Nsaa") == :no
  expect ask(:average_at_least(:harvest, 1500), "Bese", "Nsaa") == :yes
  expect ask(:average_at_least(:harvest, 1550), "Bese", "Nsaa") == :no
}

test "half a point short of an average is short" {
  expect ask(:average_at_least(:black_pod, 8), "Akoma", "Bese") == :no
}

test "flowering" {
  expect ask(:flower_together(4), "Tabono", "Hene") == :yes
  expect ask(:flower_together(5), "Tabono", "Hene") == :no
  expect ask(:both_parents([:flowers_in(:february)]), "Tabono", "Nsaa") == :yes
  expect ask(:both_parents([:flowers_in(:march)]), "Tabono", "Nsaa") == :no
}

test "unknown ancestry can break a limit on relatedness, but can't meet one" {
  expect ask(:related_at_most(4), "Fofo", "Owia") == :unsure
  expect ask(:related_at_most(3), "Fofo", "Owia") == :no
  expect ask(:related_at_most(8), "Hene", "Akoma") == :unsure
  expect ask(:related_at_most(8), "Aya", "Akoma") == :yes
  expect ask(:related_at_most(0), "Nsaa", "Akoma") == :yes
}

test "a line with a gap may lead to any founder" {
  criollo = farm.id_of("Criollo")
  expect ask(:both_parents([:free_of(criollo)]), "Akoma", "Bese") == :yes
  expect ask(:both_parents([:free_of(criollo)]), "Akoma", "Wawa") == :unsure
  expect ask(:both_parents([:free_of(criollo)]), "Nsaa", "Wawa") == :no
  expect ask(:either_parent([:descends_from(criollo)]), "Akoma", "Bese") == :no
  expect ask(:either_parent([:descends_from(criollo)]), "Akoma", "Wawa") == :unsure
  expect ask(:either_parent([:descends_from(criollo)]), "Nsaa", "Wawa") == :yes
  expect ask(:both_parents([:fully_recorded]), "Akoma", "Owia") == :no
}
