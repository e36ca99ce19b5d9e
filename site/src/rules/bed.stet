// Lays one visit's bed over another's, to find where it has filled and where it has been scoured.
import ./logbook { Visit }
import ./units { Level, Tape }

// Pairs of a place on a tape and a height on the staff gauge, in order along that tape. Dry ground
// wasn't surveyed, so it's given the height of the water, which is the least that it can have.
pub data Bed { level: F64, points: List<(F64, F64)> }

pub fn Bed.of(visit: Visit, level: Level) -> Bed {
  var points = List<(F64, F64)>()
  for index, reading in visit.section.readings {
    tape = F64(reading.tape)
    if reading.is_wall and not visit.section.is_wet(index - 1) { points.push((tape, F64(level))) }
    points.push((tape, F64(level) - F64(reading.depth)))
    if reading.is_wall and not visit.section.is_wet(index) { points.push((tape, F64(level))) }
  }

  Bed { level: F64(level), points }
}

pub fn Bed.start(self) -> F64 { @points.first()?.0 else 0.0 }
pub fn Bed.end(self) -> F64 { @points.last()?.0 else 0.0 }

// The same bed, on the tape of a visit that started from the other bank. If the distance between
// the markers isn't known, the best guess is that the water's middle hasn't moved.
pub fn Bed.turned_to_match(self, other: Bed, span: Tape?) -> Bed {
  length =
    span.map(known => F64(known)) else ((@start() + @end() + other.start() + other.end()) / 2.0)
  Bed { level: @level, points: @points.reversed().map(((tape, height)) => (length - tape, height)) }
}

fn Bed.height_at(self, tape: F64) -> F64 {
  next = @points.partition_point(point => point.0 <= tape)
  if next == 0 or next == @points.size { return @level }
  (before, after) = (@points[next - 1], @points[next])
  before.1 + (after.1 - before.1) * (tape - before.0) / (after.0 - before.0)
}

// The bed's height at one place, at the earlier visit and at the later one.
pub data Sample { tape: F64, before: F64, after: F64 }

pub fn Sample.rise(self) -> F64 { @after - @before }

// `fill` and `scour` are in meters, as if each were spread over the whole width.
pub data BedChange { samples: List<Sample>, fill: F64, scour: F64 }

const sample_count = 600

// Only what was under water at both levels is compared, so a higher river isn't taken for scour.
pub fn BedChange.between(before: Bed, after: Bed) -> BedChange {
  surface = min(before.level, after.level)
  start = min(before.start(), after.start())
  step = (max(before.end(), after.end()) - start) / F64(sample_count)
  samples = List.filled_by(sample_count, i => {
    tape = start + (F64(i) + 0.5) * step
    Sample {
      tape,
      before: min(before.height_at(tape), surface),
      after: min(after.height_at(tape), surface),
    }
  })

  wet_count = F64(max(samples.count(sample => min(sample.before, sample.after) < surface), 1))
  BedChange {
    fill: samples.sum(sample => max(sample.rise(), 0.0)) / wet_count,
    scour: samples.sum(sample => max(-sample.rise(), 0.0)) / wet_count,
    samples,
  }
}

pub fn BedChange.mean_rise(self) -> F64 { @fill - @scour }
