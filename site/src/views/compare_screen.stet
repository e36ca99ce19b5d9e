// Sets a visit beside the earlier ones at similar water levels.
import ../preferences { Tolerance }
import ../rules/comparison { Comparison }
import ../rules/earlier_visits { leading }
import ../rules/gauged { Gauged, gauged_visits }
import ../rules/logbook { Site, Visit }
import ./bed_overlay { BedOverlay }
import ./finding { Finding }
import ./flow_chart { ComparisonChart }
import ./missing_prompt { MissingPrompt }
import ./similar_visits { SimilarVisits }

pub view CompareScreen(site: Site, now: Gauged, comparisons: List<Comparison>, on.edit) {
  var chosen_id: Int? = none

  live shown: Comparison? = comparisons.first_where(it => it.earlier.visit.id == @chosen_id)
    else leading(comparisons, now, site.span)

  <div class="compare">
    <section class="card" aria-label="Finding">
      if @shown is some(comparison) {
        <Finding comparison={comparison} now={now} on.edit={on.edit()}/>
        <BedOverlay comparison={comparison} now={now}/>
      } else {
        <NoneSimilar site={site} now={now}/>
      }
    </section>
    <section class="card" aria-label="Every visit">
      <h2>"Flow against water level"</h2>
      <ComparisonChart
        visits={gauged_visits(site)}
        now={now}
        comparison={@shown}
        tolerance={preferences.tolerance}
      />
    </section>
    <section class="card visits" aria-label="Earlier visits">
      <header><h2>"Earlier visits at a similar level"</h2><ToleranceChoice/></header>
      <SimilarVisits
        comparisons={comparisons}
        shown_id={@shown?.earlier.visit.id}
        on.choose={@chosen_id = value}
      />
    </section>
  </div>
}

const tolerances: List<Tolerance> = [2, 5, 10, 20, 30]

view ToleranceChoice() {
  <label class="setting">
    "Within"
    <select value={preferences.tolerance_cm} on.change={preferences.set_tolerance(value)}>
      for centimeters in tolerances { <option value="{centimeters}">"{centimeters} cm"</option> }
    </select>
  </label>
}

view NoneSimilar(site: Site, now: Gauged) {
  live nearest = gauged_visits(site)
    .filter(other => site.is_before(other.visit, now.visit))
    .map(other => (other.level - now.level).abs())
    .min()

  <div class="empty">
    <h2>"Nothing to compare with yet"</h2>
    if @nearest is some(distance) {
      <p>"The nearest earlier water level is {distance} m away from this one."</p>
    } else {
      <p>"This site has no earlier visit with both a flow and a water level."</p>
    }
  </div>
}

pub view NothingToCompare(visit: Visit, on.measure, on.edit) {
  <div class="card empty">
    <MissingPrompt
      visit={visit}
      why_level="Flows and beds can only be compared at similar levels on the staff gauge."
      why_total="A flow with something missing would look like a change in the river."
      on.measure={on.measure()}
      on.edit={on.edit()}
    />
  </div>
}
