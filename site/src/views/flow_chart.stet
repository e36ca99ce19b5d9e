// Plots each visit's flow against its water level. Visits to an unchanged river lie on one curve.
import locale
import ../rules/comparison { Comparison }
import ../rules/curve { Curve }
import ../rules/gauged { Gauged }
import ../rules/logbook { Visit }
import ../rules/units { FineMeters }
import ../rules/wording { flow_text }
import ./axis { Axis, plot }

pub view ComparisonChart(
  visits: List<Gauged>,
  now: Gauged,
  comparison: Comparison?,
  tolerance: FineMeters,
) {
  live (low, high) = (now.level - tolerance, now.level + tolerance)

  <FlowChart
    visits={visits}
    now_id={now.visit.id}
    earlier_id={comparison?.earlier.visit.id}
    line={comparison.map(it => scaled_line(it, @low, @high)) else []}
    band={(F64(@low), F64(@high))}
    across={flow_axis(visits, [])}
  >
    <span><i class="swatch now"></i>"This visit"</span>
    if comparison?.earlier is some(gauged) {
      <span><i class="swatch earlier"></i>"{locale.date(gauged.visit.date)}, and its curve"</span>
    }
    <span><i class="swatch other"></i>"Other visits"</span>
    <span><i class="swatch similar"></i>"Similar levels"</span>
  </FlowChart>
}

// Until a visit has a total, only its level can be drawn.
pub view RatingChart(curve: Curve, visits: List<Gauged>, visit: Visit) {
  live now = Gauged.of(visit)
  live shown = @now.map(gauged => [gauged].list() + visits) else visits
  live line = line_between(curve.lowest, curve.highest, level => curve.flow_at(level))

  <FlowChart
    visits={@shown}
    now_id={visit.id}
    earlier_id={none}
    line={@line}
    band={visit.level.map(level => (F64(level), F64(level)))}
    across={flow_axis(@shown, @line)}
  >
    if @now is not none { <span><i class="swatch now"></i>"This visit"</span> }
    if visit.level is not none {
      <span><i class="stroke level"></i>"This visit's level"</span>
    }
    <span><i class="swatch other"></i>"The rating's visits"</span>
    <span><i class="stroke"></i>"The rating"</span>
  </FlowChart>
}

// The band is from one level up to another, and the children are the legend.
view FlowChart(
  visits: List<Gauged>,
  now_id: Int,
  earlier_id: Int?,
  line: List<(F64, F64)>,
  band: (F64, F64)?,
  across: Axis,
  children: view(),
) {
  live band_levels: List<F64> = band.map(((low, high)) => [low, high].list()) else []
  live up = Axis.around(visits.map(it => F64(it.level)) + @band_levels, 0.1, 0.01).reversed()

  <figure aria-label="Flow against water level">
    <span class="axis-name">"Water level, m"</span>
    <div class="chart">
      if band is some((low, high)) {
        (top, height) = @up.stretch(low, high)
        <div
          class="band"
          class.level={low == high}
          style.top="{top}%"
          style.height="{height}%"
        ></div>
      }
      <Grid across={across} up={@up}/>
      if not line.is_empty() {
        <svg viewBox="0 0 100 100" preserveAspectRatio="none" aria-hidden="true">
          <polyline points={plot(line, across, @up)}/>
        </svg>
      }
      for gauged in reverse visits key gauged.visit.id {
        <span
          class="dot"
          class.now={gauged.visit.id == now_id}
          class.earlier={gauged.visit.id == earlier_id}
          role="img"
          aria-label={describe(gauged)}
          data-tip={describe(gauged)}
          style.left="{across.at(F64(gauged.flow))}%"
          style.top="{@up.at(F64(gauged.level))}%"
        ></span>
      }
    </div>
    <span class="axis-name across">"Flow, m³/s"</span>
    <figcaption class="legend">children()</figcaption>
  </figure>
}

fn flow_axis(visits: [Gauged], line: [(F64, F64)]) -> Axis {
  Axis.around(visits.map(it => F64(it.flow)) + line.map(point => point.0) + [0.0], 0.1, 0.001)
}

view Grid(across: Axis, up: Axis) {
  for tick in up.ticks(7) {
    <div class="level-tick" aria-hidden="true" style.top="{tick.percent}%">
      <span>{tick.label}</span>
    </div>
  }
  for tick in across.ticks(6) {
    <span class="flow-tick" aria-hidden="true" style.left="{tick.percent}%">{tick.label}</span>
  }
}

// Flows at evenly spaced levels, from one to another.
fn line_between(
  low: FineMeters,
  high: FineMeters,
  flow_at: fn(FineMeters) -> F64?,
) -> List<(F64, F64)> {
  List
    .filled_by(41, step => low + FineMeters.units((high - low).units * step / 40))
    .filter_map(level => flow_at(level).map(flow => (flow, F64(level))))
}

// The earlier flow, scaled as the comparison scaled it. A rating goes no further than it covers.
fn scaled_line(comparison: Comparison, low: FineMeters, high: FineMeters) -> List<(F64, F64)> {
  earlier = comparison.earlier
  if comparison.scaled_by is some(curve) {
    (from, to) = (max(low, curve.lowest), min(high, curve.highest))
    return line_between(from, to, level => curve.scale(earlier.flow, earlier.level, level))
  }

  manning = earlier.manning()
  line_between(low, high, level => manning.flow_at(F64(level)))
}

fn describe(gauged: Gauged) -> Text {
  "{locale.date(gauged.visit.date)}: {flow_text(gauged.flow)} m³/s at {gauged.level} m"
}
