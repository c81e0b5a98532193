// A table of the orchard's trees, to sort by any score, and to keep their records in.
import fields
import icons { Icon }
import extra/data_table { Query, actions_column, column }
import ../farm
import ../register { most_added }
import ../rules/pedigree { Parent, TreeId }
import ../rules/tree { Level, Measure, Month, Tree }
import ../session
import ../wording
import ./tree_form
import ./tree_menu { TreeMenu }

data Line {
  id: TreeId,
  name: Text,
  parents: Text,
  black_pod: Level,
  swollen_shoot: Level,
  harvest: Level,
  bean_weight: Level,
  flavour: Level,
  first_flowers: Month,
  partners: Size,
}

Line is fields.Fields

fn line_for(tree: Tree) -> Line {
  parents = session.pedigree.parents(tree.id)
  permitted = session.crosses.filter(cross => cross.verdict == :permitted)
  Line {
    id: tree.id,
    name: session.name(tree.id),
    parents: "{parent_name(parents.mother)} × {parent_name(parents.father)}",
    black_pod: tree.black_pod,
    swollen_shoot: tree.swollen_shoot,
    harvest: tree.harvest,
    bean_weight: tree.bean_weight,
    flavour: tree.flavour,
    first_flowers: tree.flowering.first,
    partners: permitted.count(cross => cross.pair.first == tree or cross.pair.second == tree),
  }
}

fn parent_name(parent: Parent) -> Text {
  if parent is :tree(id) { session.name(id) } else { parent.name }
}

pub view Orchard() {
  // One page holds every tree that there can be.
  var query = Query { page_size: farm.orchard.size + most_added }

  live columns = [
    column("name", "Tree", cell_class: "names"),
    column("parents", "Parents", cell_class: "names"),
    column("black_pod", "Black pod", numeric: true),
    column("swollen_shoot", "Swollen shoot", numeric: true),
    column("harvest", "Yield", numeric: true),
    column("bean_weight", "Bean", numeric: true),
    column("flavour", "Flavour", numeric: true),
    column("first_flowers", "In flower"),
    column("partners", "Partners", numeric: true),
    actions_column("Change", width: 88),
  ]
  live lines = session.register.trees().map(tree => line_for(tree))
  live table =
    data_table.table(@lines, line => "{line.id}", @columns, @query, on.query: @query = value)

  <div class="orchard" tabindex="-1">
    <AddButton/>
    <data_table.Table class="pin-first" table={@table} label="The orchard's trees">
      view cell(line, field) { <Cell line={line} field={field}/> }
    </data_table.Table>
    <p>
      "Resistance to black pod, tolerance of swollen shoot and flavour are scored from 1 to 9, where 9 is best. Good scores are in bold, and a flag marks unknown ancestry. Partners are the trees that your clauses permit it to be crossed with."
    </p>
  </div>
}

view AddButton() {
  live is_full = session.register.next_id() is none

  <header>
    <button class="primary" disabled={@is_full} on.click={tree_form.start_adding()}>
      <Icon name={icons.plus}/>"Add a tree"
    </button>
    <p class="room">
      if @is_full {
        {tree_form.no_room}
      } else {
        "{session.register.added.size} of {most_added} added"
      }
    </p>
  </header>
}

view Cell(line: Line, field: Str) {
  tree = session.register.tree(line.id) else return

  match field {
    "name" => {
      <strong>{line.name}</strong>
      if session.register.retired.has(line.id) { <small class="tag retired">"Retired"</small> }
      if session.register.correction(line.id) is not none { <small class="tag">"Corrected"</small> }
    }
    "actions" => <TreeMenu id={line.id} name={line.name}/>
    "parents" => {
      {line.parents}
      if session.pedigree.has_gap(line.id) {
        <span class="gap" role="img" aria-label="Unknown ancestry">
          <Icon name={icons.flag}/>
        </span>
      }
    }
    "first_flowers" => "{tree.flowering.first.label[..3]}–{tree.flowering.last.label[..3]}"
    "partners" => <span class="badge" class.success={line.partners > 0}>"{line.partners}"</span>
    else => {
      measure = Measure.from_name(field) else return
      <span class="score" class.good={tree.level(measure) >= measure.good}>
        {wording.amount(measure, tree.level(measure))}
      </span>
    }
  }
}
