// Sets a visit against the rating from the site's earlier visits.
import locale
import ../rules/curve { Curve }
import ../rules/logbook { Visit }
import ../rules/rating { Assessment, Rating }
import ../rules/wording { flow_text, rated_flow_text, signed }
import ./flow_chart { RatingChart }
import ./missing_prompt { MissingPrompt }
import ./rated_visits { RatedVisits }

pub view RatingCheck(visit: Visit, rating: Rating, assessment: Assessment, on.measure, on.edit) {
  if rating.fit is :found(curve) {
    <div class="rating">
      <section class="card" aria-label="This visit">
        <Outcome
          visit={visit}
          assessment={assessment}
          on.measure={on.measure()}
          on.edit={on.edit()}
        />
        <Figures assessment={assessment}/>
      </section>
      <section class="card curve" aria-label="The rating">
        <Equation curve={curve}/>
        <RatingChart curve={curve} visits={rating.visits} visit={visit}/>
      </section>
      <section class="card" aria-label="The rating's visits">
        <h2>"The rating's visits"</h2>
        <RatedVisits curve={curve} visits={rating.visits}/>
      </section>
    </div>
  } else {
    <NoRating rating={rating}/>
  }
}

view Outcome(visit: Visit, assessment: Assessment, on.measure, on.edit) {
  <div class="outcome">
    if assessment.standing is some(standing) {
      <h2>{standing.label}</h2>
      measured = visit.flow().map(flow => "This visit measured {flow_text(flow)} m³/s") else ""
      match standing {
        :on_rating => <p>"{measured}, which is within 8% of the rated flow."</p>
        :off_rating => {
          <p>"{measured}, which is over 8% from the rated flow."</p>
          <p class="alert warning">"Measure again, to tell a slip from a change in the river."</p>
        }
        :outside => <p>"A rating gives no flow above or below the levels that it was made from."</p>
      }
    } else {
      <MissingPrompt
        visit={visit}
        why_level="The rating needs the level on the staff gauge to give a flow."
        why_total="It can be checked against the rating once it has a total."
        on.measure={on.measure()}
        on.edit={on.edit()}
      />
    }
  </div>
}

view Figures(assessment: Assessment) {
  rated = assessment.rated else return

  <dl class="figures">
    <div><dt>"Rated flow"</dt><dd>"{rated_flow_text(rated)} m³/s"</dd></div>
    <div>
      <dt>"Departure"</dt><dd>{assessment.departure.map(it => "{signed(it, 1)}%") else "–"}</dd>
    </div>
    <div><dt>"Shift"</dt><dd>{assessment.shift.map(it => "{signed(it, 0)} mm") else "–"}</dd></div>
  </dl>
  if assessment.shift is not none {
    <p class="remark">
      "The shift is the level at which the rating gives this total, minus the level that was read."
    </p>
  }
}

view Equation(curve: Curve) {
  <div class="equation">
    <h2>{curve.equation()}</h2>
    <p class="remark">"{curve.constants()}. It covers {curve.lowest} to {curve.highest} m."</p>
  </div>
}

view NoRating(rating: Rating) {
  <div class="card empty">
    <h2>"There's no rating for this visit"</h2>
    count = rating.visits.size
    match rating.fit {
      :too_few_visits => <p>
        "A rating needs four visits from earlier days, and this one has {if count == 0 { "none" } else { "only {count}" }}."
      </p>
      :too_few_levels => <p>
        "A rating needs three different water levels, and its {count} visits have fewer."
      </p>
      :levels_too_close => <p>
        "A rating needs water levels that span at least 10 cm, and its {count} visits' are closer."
      </p>
      :no_curve_fits => <p>
        "No curve fits the {count} earlier visits, since their flows don't rise with the level as a river's do."
      </p>
      :found(_) => {}
    }
    if rating.started is some(day) {
      <p>
        "A new rating was started on {locale.date(day)}, so the visits before that don't count."
      </p>
    }
    <p>"A visit counts if it has a level and a total above zero, and isn't left out."</p>
  </div>
}
