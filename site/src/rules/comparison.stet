// Compares a visit with the earlier ones at similar water levels. A river that's unchanged carries
// the same flow at the same level, so a difference means that something has moved.
import ./bed { Bed, BedChange, MeanHeight, far_marker }
import ./logbook { Site, Visit }
import ./strips { strips_of }
import ./units { Area, FineMeters, Flow, Level, Tape }

// A visit that has both a water level and a total, which is all that can be compared.
pub data Gauged { visit: Visit, level: Level, flow: Flow }

pub fn Gauged.of(visit: Visit) -> Gauged? {
  claim (result is none) == (visit.level is none or visit.flow() is none)
  claim if result is some(gauged) {
    gauged.visit == visit and gauged.level == visit.level and gauged.flow == visit.flow()
  }

  Gauged { visit, level: try visit.level, flow: try visit.flow() }
}

pub fn gauged_visits(site: Site) -> List<Gauged> {
  claim every found in result {
    site.visits.has(found.visit) and Gauged.of(found.visit) == found
  }

  claim every visit in site.visits {
    if Gauged.of(visit) is some(gauged) { result.has(gauged) }
  }

  site.newest_first().filter_map(visit => Gauged.of(visit))
}

pub fn similar_and_earlier(all: [Gauged], now: Gauged, tolerance: FineMeters) -> List<Gauged> {
  claim every found in result {
    all.has(found)
      and found.visit.date <= now.visit.date
      and found.visit != now.visit
      and now.level - tolerance <= found.level <= now.level + tolerance
  }

  claim every other in all {
    if other.visit.date < now.visit.date
        and now.level - tolerance <= other.level <= now.level + tolerance {
      result.has(other)
    }
  }

  all.filter(
    other => other.visit.is_before(now.visit) and (other.level - now.level).abs() <= tolerance
  )
}

fn Gauged.area(self) -> Area {
  strips_of(@visit.section, @visit.meter).sum(strip => strip.area())
}

// What this channel would carry at a nearby level. By Manning's formula, the flow in a wide channel
// goes with its depth to the power of 5/3.
pub fn Gauged.flow_at(self, level: F64) -> F64 {
  depth = @flowing_depth() else return 0.0
  F64(@flow) * (max(depth + level - F64(@level), 0.0) / depth).pow(5.0 / 3.0)
}

// At its own level nothing is rounded, so a flow that's off by exactly 8% is judged as that.
fn Gauged.scaled_to(self, level: Level) -> Flow {
  if level == @level { return @flow }
  Flow.from_float(@flow_at(F64(level)), :half_even) else panic("the levels are similar")
}

// The mean depth, weighted by flow so that slack shallows don't count. It's a harmonic mean, since
// a small rise changes each strip's flow in proportion to one over its depth.
fn Gauged.flowing_depth(self) -> F64? {
  var flow = 0.0, flow_per_depth = 0.0
  for strip in strips_of(@visit.section, @visit.meter) {
    if strip.reading.depth == 0 { continue }
    size = F64(try strip.flow()).abs()
    flow += size
    flow_per_depth += size / F64(strip.reading.depth)
  }

  if flow == 0.0 { none } else { flow / flow_per_depth }
}

pub table Verdict | label: Str         | headline: Str {
  steady          | "Steady"           | "No sign of a shifting bed"
  filled          | "Bed has risen"    | "The bed has risen"
  scoured         | "Bed has dropped"  | "The bed has been scoured"
  reshaped        | "Bed has moved"    | "The bed has moved sideways"
  flow_changed    | "Flow has changed" | "The bed here is steady, but the flow has changed"
}

pub data Comparison {
  earlier: Gauged,
  before: Bed,
  after: Bed,
  bed: BedChange,
  // The beds were lined up by their water, for want of the distance between the markers.
  is_roughly_aligned: Bool,
  expected_flow: Flow,
  // As a fraction of the expected flow, unless that's zero.
  flow_change: F64?,
  verdict: Verdict,
}

// Two fair measurements of one flow can differ by 8%. Scaling a flow to another level is a guess,
// so a quarter of what that changed is allowed as well.
fn has_flow_changed(earlier: Flow, scaled: Flow, now: Flow) -> Bool {
  (now - scaled).abs() * 100 > scaled.abs() * 8 + (scaled - earlier).abs() * 25
}

// A rod stands on stones, so a mean change of up to 3 cm, or a twentieth of the depth, means
// little.
fn Gauged.is_beyond_noise(self, change: MeanHeight) -> Bool {
  change > 0.03 and change.units * @visit.section.wetted_width().units * 2 > @area().units
}

// Whether a change of this many tenths of a millimeter is over 3 cm, and over a twentieth of the
// mean depth.
spec fn is_shift(change: Int, now: Gauged) -> Bool {
  area = strips_of(now.visit.section, now.visit.meter).sum(strip => strip.area()).units
  change > 300 and change * 20 * now.visit.section.wetted_width().units > area * 10
}

pub fn compare(earlier: Gauged, now: Gauged, span: Tape?) -> Comparison {
  claim result.earlier == earlier
  claim if earlier.level == now.level { result.expected_flow == earlier.flow }

  // These are README.md's thresholds.
  spec fill = result.bed.fill.units
  spec scour = result.bed.scour.units
  spec expected = result.expected_flow.units
  spec is_flow_off = (now.flow.units - expected).abs() * 100
    > 8 * expected.abs() + 25 * (expected - earlier.flow.units).abs()
  claim match result.verdict {
    :filled => is_shift(fill - scour, now)
    :scoured => is_shift(scour - fill, now)
    :reshaped =>
      not is_shift((fill - scour).abs(), now) and is_shift(fill, now) and is_shift(scour, now)
    :flow_changed | :steady => not is_shift((fill - scour).abs(), now)
      and not is_shift(min(fill, scour), now)
      and (result.verdict == :flow_changed) == is_flow_off
  }

  after = Bed.of(now.visit, now.level)
  is_turned = earlier.visit.tape_from != now.visit.tape_from
  as_measured = Bed.of(earlier.visit, earlier.level)
  before = if is_turned {
    as_measured.turned(far_marker(as_measured, after, span))
  } else {
    as_measured
  }

  bed = BedChange.between(before, after)

  expected_flow = earlier.scaled_to(now.level)
  Comparison {
    verdict: judge(bed, now, has_flow_changed(earlier.flow, expected_flow, now.flow)),
    is_roughly_aligned: is_turned and span is none,
    flow_change: if expected_flow == 0 {
      none
    } else {
      F64(now.flow - expected_flow) / F64(expected_flow)
    },
    expected_flow,
    earlier,
    before,
    after,
    bed,
  }
}

// Compares a visit with each similar one before it, newest first.
pub fn compare_with_earlier(site: Site, now: Gauged, tolerance: FineMeters) -> List<Comparison> {
  spec similar = similar_and_earlier(gauged_visits(site), now, tolerance)
  claim result.size == similar.size
  claim every i, earlier in similar {
    result[i].verdict == compare(earlier, now, site.span).verdict and result[i].earlier == earlier
  }

  similar_and_earlier(gauged_visits(site), now, tolerance)
    .map(earlier => compare(earlier, now, site.span))
}

fn judge(bed: BedChange, now: Gauged, is_flow_off: Bool) -> Verdict {
  if now.is_beyond_noise(bed.mean_rise()) { return :filled }
  if now.is_beyond_noise(-bed.mean_rise()) { return :scoured }
  if now.is_beyond_noise(min(bed.fill, bed.scour)) { return :reshaped }
  if is_flow_off { :flow_changed } else { :steady }
}
