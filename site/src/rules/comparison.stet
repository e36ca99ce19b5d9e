// Compares a visit with an earlier one at a similar water level. A river that's unchanged carries
// the same flow at the same level, so a difference means that something has moved.
import ./alignment { Alignment, can_line_up }
import ./bed { Bed, BedChange, Length, MeanHeight }
import ./curve { Curve }
import ./gauged { Gauged }
import ./strips { strips_of }
import ./units { Flow, Level, Tape }

pub table Verdict | label: Str         | headline: Str {
  steady          | "Steady"           | "No sign of a shifting bed"
  filled          | "Bed has risen"    | "The bed has risen"
  scoured         | "Bed has dropped"  | "The bed has been scoured"
  reshaped        | "Bed has moved"    | "The bed has moved sideways"
  flow_changed    | "Flow has changed" | "The bed here is steady, but the flow has changed"
  not_lined_up    | "Not lined up"     | "The beds can't be lined up yet"
}

pub fn Verdict.is_shift(self) -> Bool { self is :filled | :scoured | :reshaped }

pub data Comparison {
  earlier: Gauged,
  // These three are on the later visit's tape.
  before: Bed,
  after: Bed,
  bed: BedChange,
  alignment: Alignment,
  // The rating that scaled the earlier flow. Without one, Manning's formula did.
  scaled_by: Curve?,
  expected_flow: Flow,
  // As a fraction of the expected flow, unless that's zero.
  flow_change: F64?,
  verdict: Verdict,
}

// This is kept apart from `Verdict.is_shift`, so that a slip in either shows.
pub spec fn shows_shift(found: Comparison) -> Bool {
  found.verdict is :filled | :scoured | :reshaped
}

// A steep rating can scale a mistyped flow past what a Flow can hold. This is about ten times the
// most that a sheet can total, so stopping here changes no finding.
const most_scaled_flow = 500_000_000.0

// At its own level nothing is rounded, so a flow that's off by exactly 8% is judged as that.
fn scaled_flow(earlier: Gauged, level: Level, rating: Curve?) -> Flow {
  curve = rating else return earlier.manning().scaled_to(level)
  if level == earlier.level { return earlier.flow }
  scaled =
    curve.scale(earlier.flow, earlier.level, level) else panic("the rating covers both levels")
  Flow.from_float(scaled.clamp(-most_scaled_flow, most_scaled_flow), :half_even)
    else panic("it fits")
}

// Two fair measurements of one flow can differ by 8%. Manning's formula is a guess, so a quarter of
// what that changed is allowed as well.
fn has_flow_changed(earlier: Flow, scaled: Flow, now: Flow, is_by_rating: Bool) -> Bool {
  guessed = if is_by_rating { 0 } else { (scaled - earlier).abs() }
  (now - scaled).abs() * 100 > scaled.abs() * 8 + guessed * 25
}

// A rod stands on stones, so a mean change of up to 3 cm, or a twentieth of the depth, means
// little.
fn is_beyond_noise(change: MeanHeight, now: Gauged) -> Bool {
  change > 0.03 and change.units * now.visit.section.wetted_width().units * 2 > now.area().units
}

// Whether a change of this many tenths of a millimeter is over 3 cm, and over a twentieth of the
// mean depth.
spec fn is_shift(change: Int, now: Gauged) -> Bool {
  area = strips_of(now.visit.section, now.visit.meter).sum(strip => strip.area()).units
  change > 300 and change * 20 * now.visit.section.wetted_width().units > area * 10
}

// The beds are always compared from the left bank, so no rounding depends on either tape.
fn bed_change(earlier: Gauged, now: Gauged, marker: Length) -> BedChange {
  BedChange.between(earlier.bed_from(:left, marker), now.bed_from(:left, marker))
}

// The rating is the later visit's, if it has one.
pub fn compare(earlier: Gauged, now: Gauged, span: Tape?, rating: Curve? = none) -> Comparison {
  claim result.earlier == earlier
  claim if earlier.level == now.level { result.expected_flow == earlier.flow }

  // The page only says that a bed has stayed put if it knows where both tapes lay.
  spec is_lined_up = can_line_up(earlier, now, span)
  claim if result.verdict is :steady | :flow_changed { is_lined_up }
  claim (result.alignment is :by_tape(_)) == is_lined_up

  // A distance is never set aside in silence, and it's given with the furthest reading.
  claim (result.alignment is :by_water(some(_))) == (span is not none and not is_lined_up)
  claim if result.alignment is :by_water(some(wrong)) {
    readings = earlier.visit.section.readings + now.visit.section.readings
    wrong.span == span
      and (any reading in readings { reading.tape == wrong.furthest })
      and every reading in readings { reading.tape <= wrong.furthest }
  }

  // The rating is used just where it covers both levels.
  spec is_rated = rating is some(it)
    and it.lowest <= min(earlier.level, now.level)
    and max(earlier.level, now.level) <= it.highest
  claim if is_rated { identical(result.scaled_by, rating) } else { result.scaled_by is none }

  // These are README.md's thresholds.
  spec fill = result.bed.fill.units
  spec scour = result.bed.scour.units
  spec expected = result.expected_flow.units
  spec is_flow_off = (now.flow.units - expected).abs() * 100
    > 8 * expected.abs() + (if is_rated { 0 } else { 25 * (expected - earlier.flow.units).abs() })
  claim match result.verdict {
    :filled => is_shift(fill - scour, now)
    :scoured => is_shift(scour - fill, now)
    :reshaped =>
      not is_shift((fill - scour).abs(), now) and is_shift(fill, now) and is_shift(scour, now)
    :flow_changed | :steady => not is_shift((fill - scour).abs(), now)
      and not is_shift(min(fill, scour), now)
      and (result.verdict == :flow_changed) == is_flow_off
    :not_lined_up => not is_shift((fill - scour).abs(), now)
      and not is_shift(min(fill, scour), now)
      and not is_lined_up
  }

  alignment = Alignment.of(earlier.visit, now.visit, span)
  marker = alignment.far_marker(earlier.bed(), now.bed())
  change = bed_change(earlier, now, marker)
  is_by_rating = rating is some(curve) and curve.covers(earlier.level) and curve.covers(now.level)
  scaled_by = if is_by_rating { rating } else { none }
  expected_flow = scaled_flow(earlier, now.level, scaled_by)
  is_flow_changed = has_flow_changed(earlier.flow, expected_flow, now.flow, is_by_rating)
  Comparison {
    verdict: judge(change, now, alignment, is_flow_changed),
    alignment,
    flow_change: if expected_flow == 0 {
      none
    } else {
      F64(now.flow - expected_flow) / F64(expected_flow)
    },
    scaled_by,
    expected_flow,
    earlier,
    before: earlier.bed_from(now.visit.tape_from, marker),
    after: now.bed(),
    bed: if now.visit.tape_from == :left { change } else { change.turned(marker) },
  }
}

fn judge(bed: BedChange, now: Gauged, alignment: Alignment, is_flow_off: Bool) -> Verdict {
  if is_beyond_noise(bed.mean_rise(), now) { return :filled }
  if is_beyond_noise(-bed.mean_rise(), now) { return :scoured }
  if is_beyond_noise(min(bed.fill, bed.scour), now) { return :reshaped }

  // Lining beds up by their water hides a channel that has moved sideways and kept its shape.
  if alignment is :by_water(_) { return :not_lined_up }
  if is_flow_off { :flow_changed } else { :steady }
}
