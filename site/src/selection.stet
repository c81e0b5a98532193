// The pair that the breeder is looking at.
import ./farm
import ./rules/pedigree { TreeId }
import ./rules/survey { assess }
import ./session

pub var pair = farm.pair(farm.id_of("Fofo"), farm.id_of("Dua")) else panic("both are standing")

pub live cross = assess(session.rules, session.pedigree, @pair)

// It does nothing unless these are two different standing trees.
pub fn choose(first: TreeId, second: TreeId) { @pair = farm.pair(first, second) else return }
