// The river as it's seen looking downstream, under the tape, with each strip's share above that.
import icons { Icon }
import ../entry
import ../rules/gauging { Gauging }
import ../rules/logbook { Visit }
import ../rules/section { Reading, Section }
import ../rules/strips { Strip }
import ../rules/units { Tape }
import ../rules/wording { percent }
import ./axis { Axis, plot }
import ./ground { filled_below, ground_outline }
import ./tape_measure { TapeMeasure }

pub view CrossSection(visit: Visit, gauging: Gauging) {
  live across = tape_axis(visit)
  live down = depth_axis(visit.section)
  live shares = share_axis(gauging)
  live fastest =
    gauging.strips.filter_map(strip => strip.speed.map(speed => F64(speed).abs())).max()

  <figure class="cross-section" aria-label="Cross section">
    <div class="drawing" style.--surface="{@down.at(0.0)}%">
      for strip in gauging.strips
          if strip.reading.depth > 0 or strip.width() > 0
          key strip.reading.tape {
        (left, width) = @across.stretch(F64(strip.from), F64(strip.to))
        <div
          class="strip"
          class.editing={entry.draft.original == strip.reading}
          class.heavy={gauging.is_heavy(strip)}
          class.backward={strip.speed is some(speed) and speed < 0}
          class.missing={strip.flow() is none}
          style.left="{left}%"
          style.width="{width}%"
          data-tip={describe(strip, gauging)}
          role="presentation"
          on.click={entry.correct(strip.reading)}
        >
          <div class="shares"><Bar strip={strip} gauging={gauging} shares={@shares}/></div>
          <div class="river"><div class="water" style.--pace={pace(strip, @fastest)}></div></div>
        </div>
      }
      <div class="shares overlay"><Limit gauging={gauging} shares={@shares}/></div>
      <div class="tape-row"><TapeMeasure across={@across}/></div>
      <div class="river overlay"><Bed section={visit.section} across={@across} down={@down}/></div>
      <div class="river overlay">
        for suggestion in gauging.suggestions key suggestion.tape {
          <Pin tape={suggestion.tape} across={@across}/>
        }
      </div>
    </div>
    <Legend gauging={gauging}/>
  </figure>
}

fn tape_axis(visit: Visit) -> Axis {
  axis = Axis.around(tapes_to_show(visit.section), 0.06, 1.0)
  if visit.tape_from == :left { axis } else { axis.reversed() }
}

// Room is left beyond a bank that hasn't been reached, so that the river looks unfinished.
fn tapes_to_show(section: Section) -> List<F64> {
  first = section.readings.first() else return [0.0, 10.0]
  last = section.readings[section.readings.size - 1]
  room = F64(section.overall_width()) / 2.0
  [
    if first.is_edge() { F64(first.tape) } else { max(F64(first.tape) - room, 0.0) },
    if last.is_edge() { F64(last.tape) } else { F64(last.tape) + room },
  ]
}

fn depth_axis(section: Section) -> Axis {
  deepest = max(section.readings.map(reading => F64(reading.depth)).max() else 0.0, 0.1)
  Axis { start: -0.25 * deepest, end: 1.15 * deepest }
}

// Until there's a total, the bars just compare the strips with each other.
fn bar_value(strip: Strip, gauging: Gauging) -> F64? {
  gauging.share_of(strip) else F64(try strip.flow())
}

fn share_axis(gauging: Gauging) -> Axis {
  values = gauging.strips.filter_map(strip => bar_value(strip, gauging))
  least_top = if gauging.largest_share() is none { 0.001 } else { F64(gauging.limit) / 100.0 }
  (top, bottom) = (max(values.max() else 0.0, least_top), min(values.min() else 0.0, 0.0))
  Axis { start: top + (top - bottom) * 0.25, end: bottom }
}

fn pace(strip: Strip, fastest: F64?) -> F64 {
  speed = strip.speed else return 0.0
  (F64(speed).abs() / max(fastest else 0.0, 0.001)).round_to(2)
}

fn describe(strip: Strip, gauging: Gauging) -> Text {
  place = "At {strip.reading.tape} m"
  if strip.reading.depth == 0 { return "{place}: water's edge" }
  speed = strip.speed.map(known => "{known} m/s") else "no speed"
  share = gauging.share_of(strip).map(known => ", {percent(known)} of the flow") else ""
  "{place}: {strip.reading.depth} m deep, {speed}{share}"
}

view Bar(strip: Strip, gauging: Gauging, shares: Axis) {
  if strip.reading.depth == 0 { return }
  if bar_value(strip, gauging) is some(amount) {
    (top, height) = shares.stretch(0.0, amount)
    <div class="bar" style.top="{top}%" style.height="{height}%">
      if gauging.is_heavy(strip) and gauging.share_of(strip) is some(share) {
        <span>{percent(share)}</span>
      }
    </div>
  } else {
    <Icon name={icons.circle_question_mark}/>
  }
}

view Limit(gauging: Gauging, shares: Axis) {
  <div class="zero" style.top="{shares.at(0.0)}%"></div>
  if gauging.largest_share() is not none {
    <div class="limit" style.top="{shares.at(F64(gauging.limit) / 100.0)}%">
      <span>"{gauging.limit}% of the flow"</span>
    </div>
  }
}

view Bed(section: Section, across: Axis, down: Axis) {
  live outline = ground_outline(section, across, down)

  <svg viewBox="0 0 100 100" preserveAspectRatio="none" aria-hidden="true">
    <polygon class="ground" points={plot(filled_below(@outline, down.high()), across, down)}/>
    <polyline class="bed" points={plot(@outline, across, down)}/>
  </svg>
  for tick in down.ticks(6)
      if tick.value > 0.0 and tick.percent < 88.0 and not @outline.is_empty() {
    <span class="depth" style.top="{tick.percent}%">"{tick.label} m"</span>
  }
  for index, reading in section.readings key reading.tape {
    for i, depth in meter_depths(reading) key i {
      <i
        class="meter"
        style.left="{across.at(F64(reading.tape))}%"
        style.top="{down.at(depth)}%"
      ></i>
    }
    if section.readings.get(index + 1) is some(next) and not section.is_wet(index) {
      <span class="dry" style.left="{across.at(F64(reading.tape + next.tape) / 2.0)}%">"dry"</span>
    }
  }
  if section.readings.is_empty() {
    <p class="invitation">"The river takes shape here as you add readings."</p>
  }
  <span class="bank left">"Left bank"</span>
  <span class="bank right">"Right bank"</span>
}

// The depths at which the meter was held.
fn meter_depths(reading: Reading) -> List<F64> {
  fractions: List<F64> = match reading.current {
    :one_point(_) => [0.6]
    :two_point(upper, lower) => [upper.map(_ => 0.2), lower.map(_ => 0.8)].filter_map(at => at)
    else => []
  }

  fractions.map(fraction => fraction * F64(reading.depth))
}

// The list beside the drawing has the same buttons, for a keyboard or a screen reader.
view Pin(tape: Tape, across: Axis) {
  <div class="pin" style.left="{across.at(F64(tape))}%" aria-hidden="true">
    <button
      class="plain"
      tabindex="-1"
      aria-label="Measure here"
      data-tip="Measure at {tape} m"
      on.click={entry.measure_at(tape)}
    >
      <Icon name={icons.plus}/>
    </button>
  </div>
}

view Legend(gauging: Gauging) {
  <figcaption class="legend">
    <span><i class="swatch speeds"></i>"Slow to fast"</span>
    <span><i class="swatch backward"></i>"Backward"</span>
    if gauging.strips.any(strip => strip.flow() is none) {
      <span><i class="swatch missing"></i>"No speed"</span>
    }
    <span><i class="swatch heavy"></i>"Carries too much"</span>
    <span class="wide-only">"Looking downstream. Dots show where the meter was held."</span>
  </figcaption>
}
