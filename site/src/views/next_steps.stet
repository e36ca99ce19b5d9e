// What the technician should do next.
import icons { Icon }
import ../entry
import ../preferences
import ../rules/advice { Doubt, Omission, ShareLimit, fastest_likely, min_seconds }
import ../rules/gauging { Gauging }
import ../rules/section { Section }

pub view NextSteps(section: Section, gauging: Gauging) {
  <section class="card next-steps" aria-label="What next">
    <header>
      <h2>"What next"</h2>
      <LimitChoice/>
    </header>
    if section.readings.is_empty() {
      <p>
        "Start with the water's edge at your feet. Then add verticals across the river, and end at the far edge."
      </p>
    } else if gauging.total is none {
      <ul>
        for i, omission in gauging.omissions key i {
          <OmissionItem omission={omission} section={section}/>
        }
      </ul>
      if gauging.heavy_count() > 0 { <HeavyStrips gauging={gauging} whole="the rated flow"/> }
    } else if gauging.heavy_count() > 0 {
      <HeavyStrips gauging={gauging} whole="the flow"/>
    } else {
      <p class="success">
        <Icon name={icons.circle_check}/>
        " No strip carries more than {gauging.limit}% of the flow."
      </p>
    }
    if not gauging.doubts.is_empty() {
      <h3>"Worth a second look"</h3>
      <ul class="doubts">
        for i, doubt in gauging.doubts key i { <li>{explain(doubt)}</li> }
      </ul>
    }
  </section>
}

const limits: List<ShareLimit> = [5, 10, 15, 20]

view LimitChoice() {
  <label class="setting">
    "Strip limit"
    <select value={preferences.share_limit} on.change={preferences.set_share_limit(value)}>
      for limit in limits { <option value="{limit}">"{limit}%"</option> }
    </select>
  </label>
}

view HeavyStrips(gauging: Gauging, whole: Str) {
  <p>
    "{gauging.heavy_count().with_noun("strip carries", "strips carry")} more than {gauging.limit}% of {whole}"
    if gauging.suggestions.is_empty() {
      ", but there's no room for another vertical there."
    } else {
      ". Take another reading at:"
    }
  </p>
  <div class="suggestions">
    for suggestion in gauging.suggestions key suggestion.tape {
      <button
        aria-label="Measure at {suggestion.tape} m"
        on.click={entry.measure_at(suggestion.tape)}
      >
        <Icon name={icons.plus}/>"{suggestion.tape} m"
      </button>
    }
  </div>
}

view OmissionItem(omission: Omission, section: Section) {
  <li>
    match omission {
      :missing_speed(tape) => {
        <span>"The speed at {tape} m is missing."</span>
        if section.at(tape) is some(reading) {
          <button
            class="small"
            aria-label="Add the speed at {tape} m"
            on.click={entry.correct(reading)}
          >
            "Add it"
          </button>
        }
      }
      :open_bank(tape) => {
        <span>"The water's edge beyond {tape} m is missing."</span>
        <button class="small" aria-label="Add the edge beyond {tape} m" on.click={entry.add_edge()}>
          "Add it"
        </button>
      }
      :stranded_edge(tape) => <span>"The edge at {tape} m has no vertical beside it yet."</span>
      :lone_edge(tape) => {
        <span>"The edge at {tape} m has water on both sides. An island needs two edges."</span>
        <button
          class="small"
          aria-label="Add an edge to go with the one at {tape} m"
          on.click={entry.add_edge()}
        >
          "Add an edge"
        </button>
      }
    }
  </li>
}

fn explain(doubt: Doubt) -> Text {
  match doubt {
    :short_count(tape) => "A count at {tape} m ran for under {min_seconds} seconds."
    :very_fast(tape) => "The speed at {tape} m is over {F64(fastest_likely).to_fixed(0)} m/s."
    :estimated(tape) => "The speed at {tape} m is an estimate."
  }
}
