// The tabs that show what the clauses lead to, with the chosen cross beside them.
import widgets/tabs
import ./family_tree { FamilyTree }
import ./grid { CrossingGrid }
import ./inspector { Inspector }

table Tab     | label: Str {
  crosses     | "Crosses"
  relatedness | "Relatedness"
  family      | "Family tree"
}

pub view Results() {
  var tab = Tab.crosses

  <div class="results">
    <section class="panel views" aria-label="Results">
      <tabs.Tabs
        id="views"
        aria-label="Views"
        items={Tab.all}
        selected={@tab}
        on.select={@tab = value}
      >
        view label(it) { {it.label} }
      </tabs.Tabs>
      <tabs.Panel id="views">
        match @tab {
          :crosses => <CrossingGrid layer={:verdicts}/>
          :relatedness => <CrossingGrid layer={:relatedness}/>
          :family => <FamilyTree/>
        }
      </tabs.Panel>
    </section>
    <Inspector/>
  </div>
}
