// Adds up the strips. There's no total until everything that it depends on has been measured.
import ./meter { Meter }
import ./section { Section }
import ./strips { Strip, strip_at, strips_of }
import ./units { Flow, Tape }

// Water may lie beyond the first or the last reading, unless that's an edge.
pub fn is_open_bank(section: Section, index: Int) -> Bool {
  require 0 <= index < section.readings.size

  (index == 0 or index == section.readings.size - 1) and not section.readings[index].is_edge()
}

// An edge with dry ground on both sides is the edge of a channel that has no verticals yet.
pub fn is_stranded(section: Section, index: Int) -> Bool {
  require 0 <= index < section.readings.size

  section.readings[index].is_edge() and not section.is_wet(index - 1) and not section.is_wet(index)
}

// An edge with water on both sides is one side of an island or a pier, whose other side is missing.
pub fn is_lone_edge(section: Section, index: Int) -> Bool {
  require 0 <= index < section.readings.size

  section.readings[index].is_edge() and section.is_wet(index - 1) and section.is_wet(index)
}

// Whether the readings go from bank to bank, and skip no channel and no edge.
pub fn is_bank_to_bank(section: Section) -> Bool {
  claim result
    == (section.readings.size > 0 and every i in 0..section.readings.size {
      not is_open_bank(section, i) and not is_stranded(section, i) and not is_lone_edge(section, i)
    })

  for index in 0..section.readings.size {
    if is_open_bank(section, index) or is_stranded(section, index) or is_lone_edge(section, index) {
      return false
    }
  }

  not section.readings.is_empty()
}

// The flow through the strips whose speeds are known. It isn't the river's, unless they all are.
pub fn flow_so_far(strips: [Strip]) -> Flow {
  claim result.units == strips.sum(known_units)
  claim result == downstream_flow(strips) - upstream_flow(strips)

  Flow.units(strips.sum(known_units))
}

fn known_units(strip: Strip) -> Int {
  claim if strip.speed is some(speed) {
    result == (strip.to - strip.from).units * strip.reading.depth.units * speed.units
  } else {
    result == 0
  }

  strip.flow()?.units else 0
}

pub fn downstream_flow(strips: [Strip]) -> Flow {
  claim result >= 0

  Flow.units(strips.sum(strip => max(known_units(strip), 0)))
}

pub fn upstream_flow(strips: [Strip]) -> Flow {
  claim result >= 0

  // It's just the strips whose current is backward.
  claim -result.units == strips.sum(strip => {
    if strip.speed is some(speed) and speed < 0 { known_units(strip) } else { 0 }
  })

  Flow.units(strips.sum(strip => max(-known_units(strip), 0)))
}

pub fn total_flow(section: Section, meter: Meter) -> Flow? {
  spec has_every_speed = every reading in section.readings {
    reading.depth == 0 or meter.mean_speed(reading.current) is not none
  }

  claim (result is not none) == (is_bank_to_bank(section) and has_every_speed)
  claim if result is some(total) { total == flow_so_far(strips_of(section, meter)) }

  // Dry ground is never counted as water. Wherever a reading says that the water ends, the total
  // has water from just one side of it.
  claim if result is not none {
    every i, reading in section.readings {
      if reading.depth == 0 or reading.is_wall {
        (section.water_in(i - 1) > 0) != (section.water_in(i) > 0)
      }
    }
  }

  strips = strips_of(section, meter)
  if not is_bank_to_bank(section) or strips.any(strip => strip.flow() is none) { return none }
  flow_so_far(strips)
}

// A strip's flow goes the way that its current does, so an eddy can never add to the total.
pub proof fn backward_currents_subtract(section: Section, meter: Meter, index: Int) {
  require 0 <= index < section.readings.size

  spec strip = strip_at(section, index, meter)
  claim if strip.speed is some(speed) and speed < 0 and strip.area() > 0 {
    strip.flow() is some(flow) and flow < 0
  }

  claim strip.area() >= 0
}

// Walking the same tape from its other end, or in any other order, gives the same flow.
pub proof fn any_order_gives_the_same_flow(one: Section, other: Section, meter: Meter) {
  require is_permutation(one.readings, other.readings)
  claim total_flow(one, meter) == total_flow(other, meter)

  permutation_sorted(one.readings, other.readings, (a, b) => a.tape < b.tape)
}

// So does stringing the tape from the opposite bank.
pub proof fn either_bank_gives_the_same_flow(section: Section, meter: Meter, length: Tape) {
  require every reading in section.readings { reading.tape <= length }
  claim total_flow(section.from_opposite_bank(length), meter) == total_flow(section, meter)

  spec opposite = section.from_opposite_bank(length)
  strips_are_mirrored(section, meter, length)
  prove is_bank_to_bank(opposite) == is_bank_to_bank(section)
  same_sum_backward(strips_of(section, meter), strips_of(opposite, meter), known_units)
}

// Each gap holds the same water as its mirror image, so each strip has the same size and speed.
pub proof fn strips_are_mirrored(section: Section, meter: Meter, length: Tape) {
  require every reading in section.readings { reading.tape <= length }

  spec opposite = section.from_opposite_bank(length)
  spec last = section.readings.size - 1
  claim every i, strip in strips_of(section, meter) {
    mirrored = strips_of(opposite, meter)[last - i]
    mirrored.width() == strip.width()
      and mirrored.reading.depth == strip.reading.depth
      and mirrored.speed == strip.speed
  }

  // Gap number `gap` from one bank is this one from the other.
  prove every gap in -1..=last { opposite.water_in(last - 1 - gap) == section.water_in(gap) }
}

pub proof fn same_sum_backward(one: [Strip], other: [Strip], amount: fn(Strip) -> Int) {
  require one.size == other.size
  require every i, strip in one { amount(strip) == amount(other[other.size - 1 - i]) }
  claim one.sum(amount) == other.sum(amount)

  if one.size > 0 { same_sum_backward(one[1..], other[..other.size - 1], amount) }
}
