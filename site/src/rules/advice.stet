// Tells the technician what's missing, what looks wrong, and where another reading is needed.
import ./flow { is_lone_edge, is_open_bank, is_stranded, total_flow }
import ./meter { Meter }
import ./section { Reading, Section }
import ./strips { Strip, strip_at }
import ./units { Flow, Meters, Speed, Tape }

// The most that one strip should carry, in percent of the total.
pub type ShareLimit = Int where 1 <= it <= 100

// An eddy is judged by its size, since an error in it changes the total just as much.
pub fn is_heavy(strip: Strip, total: Flow, limit: ShareLimit) -> Bool {
  claim result
    == if strip.speed is some(speed) {
      strip.area().units * speed.units.abs() * 100 > total.units.abs() * limit
    } else {
      false
    }

  // The total may be a rated flow, which a wild curve can make far larger than any river's.
  strip.flow() is some(flow) and flow.units.abs() * 100 > i128(total.units).abs() * limit
}

// A meter can't tell apart two verticals that are closer than this.
pub const min_spacing: Meters = 0.05

pub fn can_split(section: Section, gap: Int) -> Bool { section.water_in(gap) >= min_spacing * 2 }

fn needs_splitting(
  section: Section,
  gap: Int,
  meter: Meter,
  total: Flow,
  limit: ShareLimit,
) -> Bool {
  can_split(section, gap)
    and (is_heavy(strip_at(section, gap, meter), total, limit)
      or is_heavy(strip_at(section, gap + 1, meter), total, limit))
}

// A place for a new vertical, in the middle of the gap that has this number.
pub data Suggestion { gap: Size, tape: Tape }

// Suggests a vertical on each side of every heavy strip, which together halve its width.
pub fn suggestions(
  section: Section,
  meter: Meter,
  total: Flow,
  limit: ShareLimit,
) -> List<Suggestion> {
  // Every heavy strip gets one on each side that has room, and there are no others.
  claim every gap in 0..section.readings.size - 1 {
    if needs_splitting(section, gap, meter, total, limit) {
      any found in result { found.gap == gap }
    }
  }

  claim every found in result { needs_splitting(section, found.gap, meter, total, limit) }

  // They're in order along the tape, and each is in the middle of its gap.
  claim every i in 1..result.size { result[i - 1].gap < result[i].gap }
  claim every found in result {
    ends = section.readings[found.gap].tape.units + section.readings[found.gap + 1].tape.units
    (2 * found.tape.units - ends).abs() <= 1
  }

  // Nobody is sent onto dry ground, or back to a place that they've measured.
  claim every found in result {
    section.is_wet(found.gap)
      and section.readings[found.gap].tape + 0.05 <= found.tape
      and found.tape <= section.readings[found.gap + 1].tape - 0.05
  }

  var found = List<Suggestion>()
  for gap in 0..section.readings.size - 1 {
    if not needs_splitting(section, gap, meter, total, limit) { continue }
    middle =
      Meters.units((section.readings[gap].tape.units + section.readings[gap + 1].tape.units) / 2)
    found.push(Suggestion { gap, tape: middle })
  }

  found
}

// This says the same from the technician's side, without the helpers that the code uses. A strip
// that's over the limit is never passed over while there are 10 cm of water beside it.
pub proof fn no_heavy_strip_is_passed_over(
  section: Section,
  meter: Meter,
  total: Flow,
  limit: ShareLimit,
  index: Int,
  gap: Int,
) {
  require 0 <= index < section.readings.size, gap == index - 1 or gap == index
  require section.water_in(gap) >= 0.1
  require strip_at(section, index, meter).flow() is some(flow)
    and flow.units.abs() * 100 > total.units.abs() * limit
  claim any found in suggestions(section, meter, total, limit) { found.gap == gap }
}

// Something that keeps the total from being worked out.
pub type Omission = open_bank(Tape) | stranded_edge(Tape) | lone_edge(Tape) | missing_speed(Tape)

// What's missing at one reading. This shares no helper with the code, so that a slip shows.
spec fn missing_at(readings: [Reading], index: Int) -> List<Omission> {
  if not 0 <= index < readings.size { return [] }
  reading = readings[index]
  (is_first, is_last) = (index == 0, index == readings.size - 1)
  has_water_before = not is_first and in_open_water(readings[index - 1])
  has_water_after = not is_last and in_open_water(readings[index + 1])
  var missing = List<Omission>()
  if in_open_water(reading) {
    if is_first or is_last { missing.push(:open_bank(reading.tape)) }
  } else if not has_water_before and not has_water_after {
    missing.push(:stranded_edge(reading.tape))
  } else if has_water_before and has_water_after {
    missing.push(:lone_edge(reading.tape))
  }

  is_uncounted = reading.current is :unmeasured | :two_point(none, _) | :two_point(_, none)
  if reading.depth > 0 and is_uncounted { missing.push(:missing_speed(reading.tape)) }
  missing
}

spec fn in_open_water(reading: Reading) -> Bool { reading.depth > 0 and not reading.is_wall }

pub fn omissions(section: Section, meter: Meter) -> List<Omission> {
  // Each is named once, at its own place and in order along the tape, and nothing else is.
  claim result
    == range_list(0, section.readings.size).flat_map(i => missing_at(section.readings, i))

  // The advice relies on hearing of an edge that has water on both sides.
  claim every i in 0..section.readings.size {
    if is_lone_edge(section, i) {
      any it in result { it is :lone_edge(_) }
    }
  }

  // Whenever the total is held back, the technician is told why.
  claim if not section.readings.is_empty() {
    result.is_empty() == (total_flow(section, meter) is not none)
  }

  var found = List<Omission>()
  for index, reading in section.readings {
    invariant found.is_empty() == every i in 0..index {
      not (is_open_bank(section, i)
        or is_stranded(section, i)
        or is_lone_edge(section, i)
        or lacks_speed(section.readings[i], meter))
    }

    if is_open_bank(section, index) { found.push(:open_bank(reading.tape)) }
    if is_stranded(section, index) { found.push(:stranded_edge(reading.tape)) }
    if is_lone_edge(section, index) { found.push(:lone_edge(reading.tape)) }
    if lacks_speed(reading, meter) { found.push(:missing_speed(reading.tape)) }
  }

  found
}

pub fn lacks_speed(reading: Reading, meter: Meter) -> Bool {
  reading.depth > 0 and meter.mean_speed(reading.current) is none
}

// Something that may be right, but is worth a second look before leaving the river.
pub type Doubt = short_count(Tape) | very_fast(Tape) | estimated(Tape)

pub const min_seconds = 30
pub const fastest_likely: Speed = 5

pub fn doubts(section: Section, meter: Meter) -> List<Doubt> {
  var found = List<Doubt>()
  for reading in section.readings {
    tape = reading.tape
    if reading.current.counts().any(count => count.seconds.units < min_seconds * 10) {
      found.push(:short_count(tape))
    }

    if meter.mean_speed(reading.current) is some(speed) and speed.abs() > fastest_likely {
      found.push(:very_fast(tape))
    }

    if reading.current is :estimated(_) { found.push(:estimated(tape)) }
  }

  found
}
