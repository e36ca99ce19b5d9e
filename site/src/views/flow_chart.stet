// Plots each visit's flow against its water level. Visits to an unchanged river lie on one curve.
import locale
import ../rules/comparison { Gauged }
import ../rules/wording { flow_text }
import ./axis { Axis, plot }

pub view FlowChart(visits: List<Gauged>, now: Gauged, earlier: Gauged?, tolerance: F64) {
  live band = [F64(now.level) - tolerance, F64(now.level) + tolerance]
  live across = Axis.around(visits.map(it => F64(it.flow)) + [0.0], 0.1, 0.001)
  live up = Axis.around(visits.map(it => F64(it.level)) + @band, 0.1, 0.01).reversed()

  <figure aria-label="Flow against water level">
    <span class="axis-name">"Water level, m"</span>
    <div class="chart">
      (top, height) = @up.stretch(@band[0], @band[1])
      <div class="band" style.top="{top}%" style.height="{height}%"></div>
      <Grid across={@across} up={@up}/>
      if earlier is some(gauged) {
        <svg viewBox="0 0 100 100" preserveAspectRatio="none" aria-hidden="true">
          <polyline points={plot(curve(gauged, @band[0], @band[1]), @across, @up)}/>
        </svg>
      }
      for gauged in reverse visits key gauged.visit.id {
        <span
          class="dot"
          class.now={gauged.visit.id == now.visit.id}
          class.earlier={gauged.visit.id == earlier?.visit.id}
          role="img"
          aria-label={describe(gauged)}
          data-tip={describe(gauged)}
          style.left="{@across.at(F64(gauged.flow))}%"
          style.top="{@up.at(F64(gauged.level))}%"
        ></span>
      }
    </div>
    <span class="axis-name across">"Flow, m³/s"</span>
    <figcaption class="legend">
      <span><i class="swatch now"></i>"This visit"</span>
      if earlier is some(gauged) {
        <span><i class="swatch earlier"></i>"{locale.date(gauged.visit.date)}, and its curve"</span>
      }
      <span><i class="swatch other"></i>"Other visits"</span>
      <span><i class="swatch similar"></i>"Similar levels"</span>
    </figcaption>
  </figure>
}

view Grid(across: Axis, up: Axis) {
  for tick in up.ticks(7) {
    <div class="level-tick" aria-hidden="true" style.top="{tick.percent}%">
      <span>{tick.label}</span>
    </div>
  }
  for tick in across.ticks(6) {
    <span class="flow-tick" aria-hidden="true" style.left="{tick.percent}%">{tick.label}</span>
  }
}

fn curve(gauged: Gauged, low: F64, high: F64) -> List<(F64, F64)> {
  manning = gauged.manning()
  List.filled_by(11, step => {
    level = low + (high - low) * F64(step) / 10.0
    (manning.flow_at(level), level)
  })
}

fn describe(gauged: Gauged) -> Text {
  "{locale.date(gauged.visit.date)}: {flow_text(gauged.flow)} m³/s at {gauged.level} m"
}
