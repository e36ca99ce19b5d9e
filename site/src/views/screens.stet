// The three things to do with a visit: to measure it, to compare it, and to check it on the rating.
import widgets/tabs
import ../preferences
import ../rules/earlier_visits { compare_with_earlier, leading }
import ../rules/gauged { Gauged }
import ../rules/logbook { Site, Visit }
import ../rules/rating { Rating, assess }
import ./compare_screen { CompareScreen, NothingToCompare }
import ./measurement { Measurement }
import ./rating_check { RatingCheck }

pub table Screen | label: Str {
  measure        | "Measure"
  compare        | "Compare"
  rating         | "Rating"
}

pub view Screens(site: Site, visit: Visit, edit selected: Screen, on.edit) {
  live now = Gauged.of(visit)

  // This is `Rating.on` in two steps, so that the curve isn't fitted again after every reading.
  live earlier = site.before(visit.date)
  live rating = Rating.of(@earlier)
  live curve = @rating.fit.curve()
  live assessment = assess(visit, @curve)
  live comparisons =
    @now.map(gauged => compare_with_earlier(site, gauged, preferences.tolerance, @curve)) else []

  <tabs.Tabs
    id="screens"
    aria-label="Screens"
    items={Screen.all}
    selected={@selected}
    on.select={@selected = value}
  >
    view label(screen) {
      {screen.label}
      if screen == :compare
          and @now is some(gauged)
          and leading(@comparisons, gauged, site.span) is some(latest) {
        <span
          class="badge"
          class.success={latest.verdict == :steady}
          class.warning={latest.verdict != :steady}
        >
          {latest.verdict.label}
        </span>
      }
      if screen == :rating and @assessment.standing is some(standing) {
        <span
          class="badge"
          class.success={standing == :on_rating}
          class.warning={standing == :off_rating}
        >
          {standing.label}
        </span>
      }
    }
  </tabs.Tabs>
  <tabs.Panel id="screens">
    if @selected == :measure {
      <Measurement visit={visit} rated={@assessment.rated}/>
    } else if @selected == :rating {
      <RatingCheck
        visit={visit}
        rating={@rating}
        assessment={@assessment}
        on.measure={@selected = :measure}
        on.edit={on.edit()}
      />
    } else if @now is some(gauged) {
      <CompareScreen
        key={visit.id}
        site={site}
        now={gauged}
        comparisons={@comparisons}
        on.edit={on.edit()}
      />
    } else {
      <NothingToCompare visit={visit} on.measure={@selected = :measure} on.edit={on.edit()}/>
    }
  </tabs.Panel>
}
