// What's been typed about a tree, and what's wrong with it.
import unicode
import ./farm
import ./identity { Identity }
import ./names { NameFault, longest_name }
import ./register { Added, Register }
import ./rules/pedigree { Parent, Parents, TreeId }
import ./rules/tree { Flowering, Level, Measure, Month, Tree }
import ./wording

// Whose record a draft is. Of a farm tree, only the figures can be corrected.
pub type Subject = new_tree | added_tree(TreeId) | farm_tree(TreeId)

pub fn Subject.of(register: Register, id: TreeId) -> Subject {
  if farm.has(id) { return :farm_tree(id) }
  if register.added_tree(id) is none { :new_tree } else { :added_tree(id) }
}

// A parent that's none is unknown. The scores are in the order of the measures.
pub data Draft {
  name: Text = "",
  mother: Identity? = none,
  father: Identity? = none,
  scores: [Text; 5] = ["", "", "", "", ""],
  first_month: Month? = none,
  last_month: Month? = none,
}

// A standing tree's record, as it would be typed.
pub fn Draft.of(register: Register, id: TreeId) -> Draft? {
  tree = try register.standing().first_where(it => it.id == id)
  var draft = Draft {
    name: register.name(id),
    mother: as_choice(register, register.parents(id).mother),
    father: as_choice(register, register.parents(id).father),
    first_month: tree.flowering.first,
    last_month: tree.flowering.last,
  }

  for at, measure in Measure.all {
    draft.scores[at] = wording.number(measure, tree.level(measure))
  }

  draft
}

// Whether the tree still stands, and its own record still reads as this does.
pub fn Draft.is_record_of(self, register: Register, id: TreeId) -> Bool {
  Draft.of(register, id) is some(now) and now.own_record() == @own_record()
}

// It has only the parents' ids, and not their records. A parent that has changed can be chosen
// again, so that's no reason to give up the whole correction.
fn Draft.own_record(self) -> (Text, Parents, [Text; 5], Month?, Month?) {
  (@name, @parents(), @scores, @first_month, @last_month)
}

pub type Field = name | mother | father | score(Measure) | first_month | last_month
pub type Problems = Map<Field, Text>

// What stops this being the record of the tree with this id, in the order of the form's fields.
pub fn Draft.problems(self, register: Register, id: TreeId) -> Problems {
  claim if result.is_empty() {
    can_choose(register, @mother, id) and can_choose(register, @father, id)
  }

  var found = Problems()
  has_name_field = Subject.of(register, id) is :new_tree | :added_tree(_)
  if has_name_field and register.fault_in_new_name(id, unicode.trim(@name)) is some(fault) {
    found[:name] = explain(fault)
  }

  if not can_choose(register, @mother, id) { found[:mother] = choose_again }
  if not can_choose(register, @father, id) { found[:father] = choose_again }

  for measure in Measure.all {
    if @level(measure) is none { found[:score(measure)] = what_to_enter(measure) }
  }

  if @first_month is none { found[:first_month] = "Choose a month." }
  if @last_month is none { found[:last_month] = "Choose a month." }
  found
}

const choose_again = "That tree has been removed or changed. Choose again."

fn can_choose(register: Register, choice: Identity?, child: TreeId) -> Bool {
  parent = choice else return true
  parent.is_still_in(register) and register.possible_parents(child).has(parent.id)
}

const no_hidden_characters = "A name can't have a control character, a line break, or a character that's invisible or changes the direction of text. If you pasted it, type it afresh."

table explain(fault: NameFault) -> Text {
  :empty            => "Give the tree a name."
  :too_long         => "A name can have {longest_name} characters at most."
  :hidden_character => no_hidden_characters
  :reserved         => "A tree can't be called “unknown” or “wild”."
  :taken            => "Another tree has this name."
}

fn what_to_enter(measure: Measure) -> Text {
  scale = "{wording.number(measure, measure.lowest)} to {wording.number(measure, measure.highest)}"
  if measure == :bean_weight {
    "Enter {scale}, with two decimals at most."
  } else {
    "Enter a whole number from {scale}."
  }
}

// It's none if a score or a month is wrong.
fn Draft.tree(self, id: TreeId) -> Tree? {
  Tree {
    id,
    black_pod: try @level(:black_pod),
    swollen_shoot: try @level(:swollen_shoot),
    harvest: try @level(:harvest),
    bean_weight: try @level(:bean_weight),
    flavour: try @level(:flavour),
    flowering: Flowering { first: try @first_month, last: try @last_month },
  }
}

// Adds or corrects the tree with this id.
pub fn Draft.enter(self, edit register: Register, id: TreeId) {
  require @problems(register, id).is_empty()

  claim farm.has(id)
    or (is_chosen(register, register.parents(id).mother, @mother)
      and is_chosen(register, register.parents(id).father, @father))

  tree = @tree(id) else panic("the figures have been checked")
  match Subject.of(register, id) {
    :new_tree => register.add(@as_added(tree))
    :added_tree(_) => register.amend(@as_added(tree))
    :farm_tree(_) => register.rescore(tree)
  }
}

fn Draft.as_added(self, tree: Tree) -> Added {
  Added { name: unicode.trim(@name), parents: @parents(), tree }
}

// A saved parent has the very name, parents and figures that the chosen one had.
spec fn is_chosen(register: Register, parent: Parent, choice: Identity?) -> Bool {
  match choice {
    some(chosen) => parent == :tree(chosen.id) and register.added_tree(chosen.id) == chosen.record
    none => parent == :unknown
  }
}

fn Draft.parents(self) -> Parents {
  Parents { mother: as_parent(@mother), father: as_parent(@father) }
}

fn as_parent(choice: Identity?) -> Parent {
  if choice is some(tree) { :tree(tree.id) } else { :unknown }
}

fn as_choice(register: Register, parent: Parent) -> Identity? {
  if parent is :tree(id) { Identity.of(register, id) } else { none }
}

fn Draft.level(self, measure: Measure) -> Level? { read_level(measure, @scores[Int(measure)]) }

fn read_level(measure: Measure, typed: Str) -> Level? {
  claim if result is some(level) { measure.lowest <= level <= measure.highest }

  text = unicode.trim(typed)
  number = try (if measure == :bean_weight { read_hundredths(text) } else { read_whole(text) })
  level = try Level.of(number)
  if measure.allows(level) { level } else { none }
}

// It may have a comma after its thousands, as the page writes it.
fn read_whole(text: Str) -> Int? {
  (thousands, some(rest)) = text.cut(',') else return text.parse_digits(10)
  if rest.size == 3 and not thousands.is_empty() {
    "{thousands}{rest}".parse_digits(10)
  } else {
    none
  }
}

// Some phones have only a comma for the decimal point.
fn read_hundredths(text: Str) -> Int? {
  (units, fraction) = text.cut(if text.has(',') { ',' } else { '.' })
  decimals = fraction else ""
  if decimals.size > 2 { none } else { "{units}{decimals.pad_end(2, '0')}".parse_digits(10) }
}
