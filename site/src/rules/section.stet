// The readings across a river, and which stretches between them are water.
import json { Json }
import ./meter { Current }
import ./units { Depth, Meters, Tape }

pub data Reading is Json {
  tape: Tape,
  depth: Depth,
  // The water ends here against something upright, such as a pier, so it may still be deep.
  is_wall: Bool = false,
  current: Current = :unmeasured,
}

// Whether the water ends here, at a bank, an island or a wall.
pub fn Reading.is_edge(self) -> Bool { @depth == 0 or @is_wall }

// The readings are in order along the tape, however they were entered, and no two share a place.
pub type Section { pub readonly readings: List<Reading> }
  // allow(slow-guard): A section has a few dozen readings.
  claim every later in 0..@readings.size {
    every earlier in 0..later { @readings[earlier].tape < @readings[later].tape }
  }

pub Section is Json

pub fn Section.new() -> Section { Section { readings: [] } }

pub fn Section.at(self, tape: Meters) -> Reading? {
  claim every reading in @readings { (result == reading) == (reading.tape == tape) }

  @readings.first_where(reading => reading.tape == tape)
}

// Adds a reading, unless there's already one at its place.
pub fn Section.add(edit self, reading: Reading) -> ignorable Bool {
  claim result == (every other in old @readings { other.tape != reading.tape })
  claim if result { is_permutation(@readings, old @readings + [reading]) }
  claim if not result { identical(self, old self) }

  place = @readings.find_where(other => other.tape >= reading.tape) else @readings.size
  if place < @readings.size and @readings[place].tape == reading.tape { return false }
  @readings.insert(place, reading)
  true
}

pub fn Section.remove(edit self, tape: Meters) {
  claim every reading in @readings { reading.tape != tape and (old @readings).has(reading) }
  claim every reading in old @readings { reading.tape == tape or @readings.has(reading) }

  place = @readings.find_where(reading => reading.tape == tape) else return
  _ = @readings.remove(place)
}

// Gap number `gap` lies between that reading and the next. It's dry if it has an edge at both ends.
pub fn Section.is_wet(self, gap: Int) -> Bool {
  0 <= gap < @readings.size - 1 and not (@readings[gap].is_edge() and @readings[gap + 1].is_edge())
}

// How much water lies in a gap. There's none before the first reading or after the last.
pub fn Section.water_in(self, gap: Int) -> Meters {
  if @is_wet(gap) { @readings[gap + 1].tape - @readings[gap].tape } else { 0 }
}

// How far out the tape was read.
pub fn Section.furthest(self) -> Tape { @readings.last()?.tape else 0 }

// The distance from the first reading to the last, whether it's wet or dry.
pub fn Section.overall_width(self) -> Meters {
  if @readings.is_empty() { 0 } else { @readings[@readings.size - 1].tape - @readings[0].tape }
}

// The width of the dry ground between the first reading and the last.
pub fn Section.dry_width(self) -> Meters {
  claim result.units == dry_up_to(@readings, @readings.size)

  var width: Meters = 0
  for i in 1..@readings.size {
    (before, after) = (@readings[i - 1], @readings[i])
    if before.is_edge() and after.is_edge() { width += after.tape - before.tape }
  }

  width
}

// In centimeters, the ground that lies between two edges, among the first `count` readings.
pub spec fn dry_up_to(readings: [Reading], count: Int) -> Int {
  if count <= 1 or count > readings.size { return 0 }
  (before, after) = (readings[count - 2], readings[count - 1])
  dry = if before.is_edge() and after.is_edge() { after.tape.units - before.tape.units } else { 0 }
  dry_up_to(readings, count - 1) + dry
}

pub fn Section.wetted_width(self) -> Meters {
  claim result.units == range_list(0, @readings.size - 1).sum(gap => @water_in(gap).units)

  @overall_width() - @dry_width()
}

// The same river, as it's read from a tape whose zero is where this one says `length`.
pub fn Section.from_opposite_bank(self, length: Tape) -> Section {
  require every reading in @readings { reading.tape <= length }
  claim result.readings.size == @readings.size
  claim every i, reading in @readings {
    result.readings[@readings.size - 1 - i] == Reading { ..reading, tape: length - reading.tape }
  }

  Section {
    readings: @readings.reversed()
      .map(reading => Reading { ..reading, tape: length - reading.tape }),
  }
}
