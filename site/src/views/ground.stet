// The outline of the ground in a cross section, as pairs of a tape and a depth. The bed is drawn as
// it was measured. Nobody measures the banks and the islands, so those are only sketched.
import ../rules/section { Section }
import ./axis { Axis }

pub fn ground_outline(section: Section, across: Axis, down: Axis) -> List<(F64, F64)> {
  first = section.readings.first() else return []
  last = section.readings[section.readings.size - 1]
  height = down.low() * 0.62

  var points = List<(F64, F64)>()
  if first.is_edge() {
    points.append(bank(F64(first.tape), across.low(), height).reversed())
  }

  for index, reading in section.readings {
    points.push((F64(reading.tape), F64(reading.depth)))
    if index + 1 < section.readings.size and not section.is_wet(index) {
      points.append(island(F64(reading.tape), F64(section.readings[index + 1].tape), height))
    }
  }

  if last.is_edge() { points.append(bank(F64(last.tape), across.high(), height)) }
  points
}

// Closes an outline along the bottom of the drawing.
pub fn filled_below(outline: [(F64, F64)], bottom: F64) -> List<(F64, F64)> {
  first = outline.first() else return []
  outline.list() + [(outline[outline.size - 1].0, bottom), (first.0, bottom)]
}

const steps = 8

fn bank(edge: F64, far: F64, height: F64) -> List<(F64, F64)> {
  List.filled_by(steps + 1, step => {
    along = F64(step) / F64(steps)
    (edge + (far - edge) * along, height * along * (2.0 - along))
  })
}

fn island(from: F64, to: F64, height: F64) -> List<(F64, F64)> {
  List.filled_by(steps + 1, step => {
    along = F64(step) / F64(steps)
    (from + (to - from) * along, height * 3.0 * along * (1.0 - along))
  })
}
