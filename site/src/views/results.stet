// The tabs that show what the clauses lead to, with the chosen cross beside them.
import widgets/tabs
import ./family_tree { FamilyTree }
import ./grid { CrossingGrid }
import ./inspector { Inspector }
import ./orchard { Orchard }
import ./season { PlanCount, Season }

table Tab     | label: Str {
  crosses     | "Crosses"
  relatedness | "Relatedness"
  family      | "Family tree"
  orchard     | "Trees"
  season      | "This season"
}

pub view Results() {
  var tab = Tab.crosses

  <div class="results">
    <section class="panel views" aria-label="Results">
      <tabs.Tabs
        id="views"
        aria-label="Views"
        items={Tab.all}
        selected={@tab}
        on.select={@tab = value}
      >
        view label(it) {
          {it.label}
          if it == :season { <PlanCount/> }
        }
      </tabs.Tabs>
      <tabs.Panel id="views">
        match @tab {
          :crosses => <CrossingGrid layer={:verdicts}/>
          :relatedness => <CrossingGrid layer={:relatedness}/>
          :family => <FamilyTree/>
          :orchard => <Orchard/>
          :season => <Season/>
        }
      </tabs.Panel>
    </section>
    if @tab != :orchard { <Inspector/> }
  </div>
}
