// Knows a tree again after the records have changed. Its id isn't enough, since a removed tree's id
// can go to the next one that's added.
import ./register { Added, Register }
import ./rules/pedigree { Parents, TreeId }

// Which tree an id stood for when it was chosen. A farm tree has no `record`, as its id is its own
// for good. A parent's id can pass on too, so `names_and_parents` has those of each added tree in
// the chosen one's line.
pub data Identity { id: TreeId, record: Added?, names_and_parents: List<(Text, Parents)> }

pub fn Identity.of(register: Register, id: TreeId) -> Identity {
  claim result.id == id and result.record == register.added_tree(id)

  var found = List<(Text, Parents)>()
  for _, it in reverse register.added {
    if it.tree.id == id or found.any(((_, parents)) => parents.has(it.tree.id)) {
      found.push((it.name, it.parents))
    }
  }

  Identity { id, record: register.added_tree(id), names_and_parents: found }
}

pub fn Identity.is_still_in(self, register: Register) -> Bool { Identity.of(register, @id) == self }
