// What a comparison found, in words.
import locale
import ../rules/bed { BedChange }
import ../rules/comparison { Comparison }
import ../rules/gauged { Gauged }
import ../rules/wording { centimeters, fixed, flow_text, percent, rough_flow_text }

pub view Finding(comparison: Comparison, now: Gauged, on.edit) {
  <div class="finding">
    <h2>{comparison.verdict.headline}</h2>
    <p>"Since {locale.date(comparison.earlier.visit.date)}, {bed_sentence(comparison)}"</p>
    <p>{flow_sentence(comparison, now)}</p>
    <p class="muted">
      if comparison.scaled_by is none {
        "The earlier flow was scaled by Manning's formula, since no rating covers both levels."
      } else {
        "The earlier flow was scaled by this visit's rating."
      }
    </p>
    if comparison.verdict == :flow_changed {
      <p>"Look downstream for weed, debris or a moved bar, and check the gauge and the meter."</p>
    }
    if comparison.verdict == :not_lined_up {
      <button on.click={on.edit()}>"Enter the distance"</button>
    }
  </div>
}

fn bed_sentence(comparison: Comparison) -> Text {
  (bed, rise) = (comparison.bed, F64(comparison.bed.mean_rise()))
  mean = if rise.abs() < 0.005 {
    Text("the bed's mean height hasn't changed.")
  } else {
    "the bed is {centimeters(rise.abs())} {if rise > 0.0 { "higher" } else { "lower" }} on average."
  }

  extremes = [extreme(bed, 1.0, "filled"), extreme(bed, -1.0, "been scoured")].filter_map(it => it)
  if extremes.is_empty() { mean } else { "{mean} It has {extremes.join(", and ")}." }
}

// Smaller differences come from putting the rod down in slightly different places.
const least_worth_naming = 0.05

fn extreme(bed: BedChange, direction: F64, verb: Str) -> Text? {
  point = try bed.points.max_by(it => F64(it.rise()) * direction)
  amount = F64(point.rise()) * direction
  if amount < least_worth_naming { return none }
  "{verb} by up to {centimeters(amount)} near {fixed(F64(point.tape), 1)} m"
}

fn flow_sentence(comparison: Comparison, now: Gauged) -> Text {
  expected = "At this water level, the river as it was then would carry about {rough_flow_text(F64(comparison.expected_flow))} m³/s."
  measured = "This visit measured {flow_text(now.flow)} m³/s"
  change = comparison.flow_change else return "{expected} {measured}."
  "{expected} {measured}, which is {percent(change.abs())} {if change < 0.0 { "less" } else { "more" }}."
}
