// A page on which a cocoa breeder writes clauses about pairs of trees, and sees which crosses they
// permit.
import widgets/tooltips
import ./session
import ./views/clause_list { ClauseList }
import ./views/grid { CrossingGrid }
import ./views/inspector { Inspector }

view Page() {
  <div class="page">
    <Masthead/>
    <main>
      <ClauseList/>
      <div class="results">
        <section class="panel" aria-label="Results"><CrossingGrid/></section>
        <Inspector/>
      </div>
    </main>
    <tooltips.Tooltips/>
  </div>
}

view Masthead() {
  <header class="masthead">
    <img src="/pod.svg" alt="" width="48" height="48"/>
    <hgroup>
      <h1>"Cocoa Crossing"</h1>
      <p>
        "Say what you want of two parent trees, and see which pairs are worth pollinating by hand."
      </p>
    </hgroup>
    <p class="totals" role="status">
      <span><strong>"{session.totals.permitted}"</strong>" permitted"</span>
      " "
      <span><strong>"{session.totals.unsure}"</strong>" unsure"</span>
      " "
      <span><strong>"{session.totals.ruled_out}"</strong>" ruled out"</span>
    </p>
  </header>
}
