// The pair that the breeder is looking at.
import ./farm
import ./rules/pedigree { TreeId }
import ./rules/survey { assess }
import ./session
import ./stand_in

var chosen = (farm.id_of("Fofo"), farm.id_of("Dua"))

pub live pair = stand_in.standing_pair(session.register, @chosen.0, @chosen.1)
pub live cross = assess(session.rules, session.pedigree, @pair)

// A tree that the pair has lost is forgotten, since the next to be added may get its id.
task keep_stand_in {
  restart on @pair

  @chosen = (@pair.first.id, @pair.second.id)
}

// It does nothing unless these are two different standing trees.
pub fn choose(first: TreeId, second: TreeId) {
  ids = session.standing.map(tree => tree.id)
  if first != second and ids.has(first) and ids.has(second) { @chosen = (first, second) }
}
