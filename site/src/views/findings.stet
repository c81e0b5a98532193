// Lets the breeder name the parents that the farm's records lack.
import ../farm
import ../lineage { Gap }
import ../session
import ../wording

pub view Findings() {
  <section class="findings">
    <h3>"Gaps in the records"</h3>
    <p>
      "If a DNA test finds one of these parents, name it here, and every cross is judged again."
    </p>
    <div class="gaps">
      for gap in lineage.gaps(farm.records) key gap { <ParentPicker gap={gap}/> }
    </div>
    if not session.register.added.is_empty() {
      <p class="elsewhere">"To change an added tree's parents, correct it in the Trees tab."</p>
    }
  </section>
}

view ParentPicker(gap: Gap) {
  live found = session.work.parent_found_for(gap)

  <label>
    {wording.gap_name(session.register, gap)}
    <select
      class.unknown={@found is none}
      value={@found}
      on.change={session.change(work => work.record_parent(gap, value))}
    >
      <option value="">"Unknown"</option>
      for id in lineage.possible_parents(gap) { <option value={id}>{farm.name(id)}</option> }
    </select>
  </label>
}
