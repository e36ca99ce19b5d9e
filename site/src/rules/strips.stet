// Divides a section into strips by the mid-section method. Each reading stands for the water from
// halfway to the reading before it to halfway to the one after it.
import ./meter { Meter }
import ./section { Reading, Section, dry_up_to }
import ./units { Area, FineMeters, Flow, Meters, WaterSpeed }

pub data Strip { reading: Reading, from: FineMeters, to: FineMeters, speed: WaterSpeed? }
  where 0 <= from <= to <= 5000

pub fn Strip.width(self) -> FineMeters { @to - @from }

pub fn Strip.area(self) -> Area {
  claim result.units == (@to - @from).units * @reading.depth.units

  Area.units(@width().units * @reading.depth.units)
}

// This is none if the strip holds water whose speed nobody has measured.
pub fn Strip.flow(self) -> Flow? {
  claim (result is none) == (@speed is none and @reading.depth > 0 and @from != @to)
  claim if @speed is some(speed) {
    result is some(flow) and flow.units == (@to - @from).units * @reading.depth.units * speed.units
  }

  claim if @speed is none { result is none or result == 0 }

  if @area() == 0 { return 0 }
  Flow.units(@area().units * (try @speed).units)
}

fn fine(length: Meters) -> FineMeters { FineMeters.units(length.units * 10) }
fn half(length: Meters) -> FineMeters { FineMeters.units(length.units * 5) }

pub fn strip_at(section: Section, index: Int, meter: Meter) -> Strip {
  require 0 <= index < section.readings.size
  claim result.reading == section.readings[index]
  claim result.speed == meter.mean_speed(section.readings[index].current)

  reading = section.readings[index]
  Strip {
    reading,
    from: fine(reading.tape) - half(section.water_in(index - 1)),
    to: fine(reading.tape) + half(section.water_in(index)),
    speed: meter.mean_speed(reading.current),
  }
}

pub fn strips_of(section: Section, meter: Meter) -> List<Strip> {
  claim result.size == section.readings.size
  claim every i, strip in result { strip == strip_at(section, i, meter) }

  // The widths add up exactly to the wetted width.
  claim result.sum(strip => strip.width().units) == section.wetted_width().units * 10

  var strips = List<Strip>()
  for index in 0..section.readings.size {
    invariant strips.size == index
    invariant if index > 0 {
      strips.sum(strip => strip.width().units)
        == section.water_in(index - 1).units * 5
          + (
            section.readings[index - 1].tape.units - section.readings[0].tape.units
              - dry_up_to(section.readings, index)
          ) * 10
    }

    strips.push(strip_at(section, index, meter))
  }

  strips
}

// Widths could add up and still be in the wrong places. So between any two neighbors, the strips
// meet in the middle if there's water, and both stop at its edges if there's none.
pub proof fn strips_cover_just_the_water(section: Section, meter: Meter, gap: Int) {
  require 0 <= gap < section.readings.size - 1

  spec before = strip_at(section, gap, meter)
  spec after = strip_at(section, gap + 1, meter)
  claim if before.reading.is_edge() and after.reading.is_edge() {
    before.to == fine(before.reading.tape) and after.from == fine(after.reading.tape)
  } else {
    before.to == after.from
      and before.to.units == (before.reading.tape.units + after.reading.tape.units) * 5
  }
}
