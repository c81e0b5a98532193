// Short ways for tests to name the farm's trees, to add others, and to make saved text.
import ./farm
import ./register { Added, Register }
import ./rules/clause { Clause, Pair }
import ./rules/pedigree { Parent, Parents, TreeId }
import ./rules/tree { Flowering, Tree }
import ./workspace { Workspace }

pub fn named(name: Str) -> Tree {
  farm.original_tree(farm.id_of(name)) else panic("it has figures")
}

pub fn pair_of(first: Str, second: Str) -> Pair {
  Pair { first: named(first), second: named(second) }
}

pub fn id_in(register: Register, name: Str) -> TreeId {
  register.ids().first_where(id => register.name(id) == name) else panic("it's on record")
}

fn parent_in(register: Register, name: Str) -> Parent {
  if name == "Unknown" { :unknown } else { :tree(id_in(register, name)) }
}

// Every seedling here has the same figures.
pub fn add_seedling(edit register: Register, name: Str, mother: Str, father: Str) {
  tree = Tree {
    id: register.next_id() else panic("there's room"),
    black_pod: 8,
    swollen_shoot: 7,
    harvest: 2175,
    bean_weight: 132,
    flavour: 7,
    flowering: Flowering { first: :april, last: :august },
  }

  parents = Parents { mother: parent_in(register, mother), father: parent_in(register, father) }
  register.add(Added { name, parents, tree })
}

pub fn work_with(register: Register, clauses: [Clause] = []) -> Workspace {
  var work = Workspace.starting_with(clauses)
  work.register = register
  work
}

// S1 is Sika × Kete, and each one after it comes from the two before.
pub fn inbred_line(count: Size) -> Register {
  var register = Register()
  names = [Text("Sika"), "Kete"] + List.filled_by(count, at => Text("S{at + 1}"))
  for at in 0..count {
    add_seedling(edit register, names[at + 2], names[at], names[at + 1])
  }

  register
}

// Sixteen seedlings of one cross, whose names are as long as can be.
pub fn long_names(letter: Str) -> Register {
  var register = Register()
  for at in 0..16 {
    add_seedling(
      edit register,
      letter.repeat(15) + "ABCDEFGHIJKLMNOP"[at..at + 1],
      "Pra",
      "Unknown",
    )
  }

  register
}

// The text with one part of it changed, as if by hand.
pub fn edited(text: Str, part: Str, replacement: Str) -> Text {
  if not text.contains(part) { panic("the sample has this part") }
  text.replace(part, replacement)
}

pub fn as_backup(saved: Str) -> Text { "\{\"cocoa_crossing_backup\":{saved}}" }

// The text that the browser would have saved for the work in this backup.
pub fn work_in_backup(file: Str) -> Text { file[`{"cocoa_crossing_backup":`.size..file.size - 1] }
