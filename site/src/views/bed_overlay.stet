// Two beds on one drawing, with the ground that has come and gone between them.
import locale
import ../rules/bed { Bed, BedPoint }
import ../rules/comparison { Comparison }
import ../rules/gauged { Gauged }
import ./axis { Axis, plot }
import ./ground { filled_below }
import ./tape_measure { TapeMeasure }

pub view BedOverlay(comparison: Comparison, now: Gauged) {
  live both = comparison.before.outline() + comparison.after.outline()
  live tapes = Axis.around(@both.map(point => point.0), 0.06, 1.0)
  live across = if now.visit.tape_from == :left { @tapes } else { @tapes.reversed() }
  live up = Axis.around(@both.map(point => point.1), 0.14, 0.1).reversed()
  live bed = to_both_sides(comparison.after, @across)

  <figure aria-label="The two beds">
    <TapeMeasure across={@across}/>
    <div class="drawing">
      <svg viewBox="0 0 100 100" preserveAspectRatio="none" aria-hidden="true">
        <rect class="water" x="0" y={@up.at(F64(comparison.after.level))} width="100" height="100"/>
        <polygon class="ground" points={plot(filled_below(@bed, @up.low()), @across, @up)}/>
        <polygon class="fill" points={plot(band(comparison.bed.points, true), @across, @up)}/>
        <polygon class="scour" points={plot(band(comparison.bed.points, false), @across, @up)}/>
        <polyline class="after" points={plot(@bed, @across, @up)}/>
        <polyline class="before" points={plot(comparison.before.outline(), @across, @up)}/>
      </svg>
      for tick in @up.ticks(6) if 5.0 < tick.percent < 88.0 {
        <span class="height" style.top="{tick.percent}%">"{tick.label} m"</span>
      }
      <span class="bank left">"Left bank"</span>
      <span class="bank right">"Right bank"</span>
    </div>
    <figcaption class="legend">
      <span><i class="swatch after"></i>"This visit"</span>
      <span><i class="swatch before"></i>{locale.date(comparison.earlier.visit.date)}</span>
      <span><i class="swatch fill"></i>"Filled"</span>
      <span><i class="swatch scour"></i>"Scoured"</span>
      <span>"Heights are on the staff gauge."</span>
    </figcaption>
    if comparison.alignment is :by_water(set_aside) {
      <p class="alert warning">
        if set_aside is some(wrong) {
          "The distance between the markers, {wrong.span} m, can't be right, since there's a reading at {wrong.furthest} m. "
        }
        "These tapes start on opposite banks, so the beds are only lined up by their water. Enter the distance from marker to marker in the details to line them up exactly."
      </p>
    }
  </figure>
}

fn to_both_sides(bed: Bed, across: Axis) -> List<(F64, F64)> {
  level = F64(bed.level)
  [(across.low(), level)].list() + bed.outline() + [(across.high(), level)]
}

// The outline of the fill or of the scour. It has no thickness wherever there's none.
fn band(points: [BedPoint], is_fill: Bool) -> List<(F64, F64)> {
  moved = points.map(
    it => (it.tape, if is_fill { max(it.before, it.after) } else { min(it.before, it.after) })
  )
  (moved + points.reversed().map(it => (it.tape, it.before))).map(
    ((tape, height)) => (F64(tape), F64(height))
  )
}
