// Lays one visit's bed over another's, to find where it has filled and where it has been scoured.
// A bed is straight between its readings, so the areas are worked out and not sampled.
import ./logbook { Visit }
import ./units { Level }

// A length in meters. It's fine enough that rounding where two lines cross doesn't show.
pub type Length = Decimal(5)

// A change of height that's spread over the whole width, to a tenth of a millimeter.
pub type MeanHeight = Decimal(4)

// A place on a tape, and the bed's height there on the staff gauge.
pub data Sounding { tape: Length, height: Length, is_edge: Bool }

// The soundings are in order along the tape. Dry ground wasn't surveyed, so it's given the height
// of the water, which is the least that it can have.
pub data Bed { level: Length, soundings: List<Sounding> }

pub fn Bed.of(visit: Visit, level: Level) -> Bed {
  surface = Length.units(level.units * 100)
  Bed {
    level: surface,
    soundings: visit.section.readings.map(reading => Sounding {
      tape: Length.units(reading.tape.units * 1000),
      height: surface - Length.units(reading.depth.units * 1000),
      is_edge: reading.is_edge(),
    }),
  }
}

pub fn Bed.start(self) -> Length { @soundings.first()?.tape else 0 }
pub fn Bed.end(self) -> Length { @soundings.last()?.tape else 0 }

// The same bed, on a tape from the other bank.
pub fn Bed.turned(self, marker: Length) -> Bed {
  Bed {
    level: @level,
    soundings: @soundings.reversed().map(it => Sounding { ..it, tape: marker - it.tape }),
  }
}

// Whether there's water between this sounding and the next.
fn Bed.is_wet(self, gap: Int) -> Bool {
  0 <= gap < @soundings.size - 1 and not (@soundings[gap].is_edge and @soundings[gap + 1].is_edge)
}

// Pairs of a tape and a height to draw, with each wall going up to the water's surface.
pub fn Bed.outline(self) -> List<(F64, F64)> {
  var points = List<(F64, F64)>()
  for index, sounding in @soundings {
    (tape, is_under_water) = (F64(sounding.tape), sounding.height < @level)
    if is_under_water and not @is_wet(index - 1) { points.push((tape, F64(@level))) }
    points.push((tape, F64(sounding.height)))
    if is_under_water and not @is_wet(index) { points.push((tape, F64(@level))) }
  }

  points
}

// The heights at the two ends of a stretch that has no sounding inside it. A wall has two heights,
// and this gives the one that's on the stretch's side.
fn Bed.heights(self, from: Length, to: Length) -> (Length, Length) {
  gap = @soundings.partition_point(sounding => sounding.tape <= from) - 1
  if not @is_wet(gap) { return (@level, @level) }
  (near, far) = (@soundings[gap], @soundings[gap + 1])
  (
    part_way(near.height, far.height, from - near.tape, far.tape - near.tape),
    part_way(near.height, far.height, to - near.tape, far.tape - near.tape),
  )
}

fn part_way(from: Length, to: Length, part: Length, whole: Length) -> Length {
  from + Length.units((to - from).units * part.units / whole.units)
}

// The bed's height at one place, at the earlier visit and at the later one.
pub data BedPoint { tape: Length, before: Length, after: Length }

pub fn BedPoint.rise(self) -> Length { @after - @before }

fn BedPoint.under(self, surface: Length) -> BedPoint {
  BedPoint { tape: @tape, before: min(@before, surface), after: min(@after, surface) }
}

// A stretch over which both beds are straight.
data Slice { from: BedPoint, to: BedPoint }

fn Slice.of(before: Bed, after: Bed, from: Length, to: Length) -> Slice {
  (earlier, later) = (before.heights(from, to), after.heights(from, to))
  Slice {
    from: BedPoint { tape: from, before: earlier.0, after: later.0 },
    to: BedPoint { tape: to, before: earlier.1, after: later.1 },
  }
}

fn Slice.width(self) -> Length { @to.tape - @from.tape }

spec fn Slice.is_unmoved(self) -> Bool { @from.before == @from.after and @to.before == @to.after }

fn Slice.at(self, tape: Length) -> BedPoint {
  BedPoint {
    tape,
    before: part_way(@from.before, @to.before, tape - @from.tape, @width()),
    after: part_way(@from.after, @to.after, tape - @from.tape, @width()),
  }
}

// Cuts it wherever a bed crosses the surface, or the other bed.
fn Slice.parts(self, surface: Length) -> List<Slice> {
  claim if @is_unmoved() {
    every part in result { part.is_unmoved() }
  }

  var cuts: List<Length> = [@from.tape, @to.tape]
  for (near, far) in [
    (@from.before - surface, @to.before - surface),
    (@from.after - surface, @to.after - surface),
    (@from.rise(), @to.rise()),
  ] {
    if min(near, far) < 0 < max(near, far) {
      cuts.push(part_way(@from.tape, @to.tape, near, near - far))
    }
  }

  stretches(cuts).map(((from, to)) => Slice { from: @at(from), to: @at(to) })
}

// The stretches from each of these places to the next along the tape.
fn stretches(places: [Length]) -> List<(Length, Length)> {
  sorted = places.sorted()
  var found = List<(Length, Length)>()
  for i in 1..sorted.size {
    if sorted[i - 1] < sorted[i] { found.push((sorted[i - 1], sorted[i])) }
  }

  found
}

// `fill` and `scour` are as if each were spread over the width that was wet at either visit.
pub data BedChange { points: List<BedPoint>, fill: MeanHeight, scour: MeanHeight }

// Only what was under water at both levels is compared, so a higher river isn't taken for scour.
pub fn BedChange.between(before: Bed, after: Bed) -> BedChange {
  claim if before == after { result.fill == 0 and result.scour == 0 }

  surface = min(before.level, after.level)
  var points = List<BedPoint>(), wet_width = 0, twice_fill = 0, twice_scour = 0
  for (from, to) in stretches((before.soundings + after.soundings).map(sounding => sounding.tape)) {
    invariant if before == after { twice_fill == 0 and twice_scour == 0 }

    for part in Slice.of(before, after, from, to).parts(surface) {
      (near, far, width) = (part.from.under(surface), part.to.under(surface), part.width().units)
      points.extend([near, far])
      twice_area = (near.rise() + far.rise()).units * width
      twice_fill += max(twice_area, 0)
      twice_scour += max(-twice_area, 0)
      if min(part.from.before + part.to.before, part.from.after + part.to.after) < surface * 2 {
        wet_width += width
      }
    }
  }

  BedChange { points, fill: spread(twice_fill, wet_width), scour: spread(twice_scour, wet_width) }
}

// Both are in a Length's units, of which ten make one of a MeanHeight's.
fn spread(twice_area: Int, width: Int) -> MeanHeight {
  if width == 0 { 0 } else { MeanHeight.units((twice_area + 10 * width) / (20 * width)) }
}

pub fn BedChange.mean_rise(self) -> MeanHeight { @fill - @scour }

// The same change, on a tape from the other bank.
pub fn BedChange.turned(self, marker: Length) -> BedChange {
  BedChange {
    ..self,
    points: @points.reversed().map(it => BedPoint { ..it, tape: marker - it.tape }),
  }
}
