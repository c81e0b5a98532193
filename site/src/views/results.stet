// The tabs that show what the clauses lead to, with the chosen cross beside them.
import widgets/tabs
import ../selection
import ../wording
import ./family_tree { FamilyTree }
import ./grid { CrossingGrid }
import ./inspector { Inspector }
import ./orchard { Orchard }
import ./season { PlanCount, Season }
import ../session

table Tab     | label: Str    | short_label: Str {
  crosses     | "Crosses"     | "Crosses"
  relatedness | "Relatedness" | "Related"
  family      | "Family tree" | "Family"
  orchard     | "Trees"       | "Trees"
  season      | "This season" | "Season"
}

pub view Results() {
  var tab = Tab.crosses

  <div class="results">
    <section class="panel views" aria-label="Results">
      <tabs.Tabs
        id="views"
        aria-label="Views"
        items={Tab.all}
        selected={@tab}
        on.select={@tab = value}
      >
        view label(it) {
          <span class="wide-only">{it.label}</span>
          <span class="narrow-only">{it.short_label}</span>
          if it == :season { <PlanCount/> }
        }
      </tabs.Tabs>
      <tabs.Panel id="views">
        match @tab {
          :crosses => <CrossingGrid layer={:verdicts}/>
          :relatedness => <CrossingGrid layer={:relatedness}/>
          :family => <FamilyTree/>
          :orchard => <Orchard/>
          :season => <Season/>
        }
      </tabs.Panel>
      if @tab != :orchard { <Pointer/> }
    </section>
    if @tab != :orchard { <Inspector/> }
  </div>
}

// Shows only where the window is too narrow to have the chosen cross in view.
view Pointer() {
  live cross = selection.cross
  live flag = if @cross.relatedness.is_flagged() { ", with unknown ancestry" } else { "" }

  <p class="pointer">
    <span>
      <strong>{wording.pair_name(session.register, @cross.pair)}</strong>
      ": {wording.ruling(@cross.verdict)}{@flag}"
    </span>
    <button class="small" on.click={Window.scroll_to("chosen-cross")}>"See why"</button>
  </p>
}
