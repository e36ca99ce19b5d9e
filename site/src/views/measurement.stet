// The screen that's used on the riverbank.
import ../preferences
import ../rules/gauging { Gauging }
import ../rules/logbook { Visit }
import ./cross_section { CrossSection }
import ./next_steps { NextSteps }
import ./reading_form { ReadingForm }
import ./sheet { Sheet }
import ./summary { Summary }

pub view Measurement(visit: Visit, rated: F64?) {
  live gauging = Gauging(visit, preferences.share_limit, rated: rated)

  <div class="measurement">
    <section class="card river" aria-label="Result">
      <Summary gauging={@gauging} rated={rated}/>
      <CrossSection visit={visit} gauging={@gauging}/>
    </section>
    <div class="entry">
      <ReadingForm meter={visit.meter}/>
      <NextSteps section={visit.section} gauging={@gauging}/>
    </div>
    <div class="readings"><Sheet gauging={@gauging}/></div>
  </div>
}
