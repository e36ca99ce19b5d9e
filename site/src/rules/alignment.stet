// How two visits' beds are lined up, when their tapes may start on opposite banks.
import ./bed { Bed, Length }
import ./gauged { Gauged }
import ./logbook { Visit }
import ./units { Tape }

pub type Alignment =
  // It's known where both tapes lay. Two from the same bank need no distance between the markers.
  | by_tape(span: Tape?)
  // They're from opposite banks, and no distance was entered, or one that can't be right.
  | by_water(set_aside: ImpossibleSpan?)

// A distance between the markers, and the furthest reading, which is past it.
pub data ImpossibleSpan { span: Tape, furthest: Tape }

pub fn Alignment.of(earlier: Visit, now: Visit, span: Tape?) -> Alignment {
  if earlier.tape_from == now.tape_from { return :by_tape(span) }
  entered = span else return :by_water(none)
  furthest = max(earlier.section.furthest(), now.section.furthest())
  if furthest <= entered { return :by_tape(entered) }
  :by_water(ImpossibleSpan { span: entered, furthest })
}

// Where one bank's tape has its zero, on the other bank's. If the distance between the markers
// isn't known, the best guess is that the water's middle hasn't moved.
pub fn Alignment.far_marker(self, one: Bed, other: Bed) -> Length {
  if self is :by_tape(some(span)) { return Length.units(span.units * 1000) }
  Length.units((one.start() + one.end() + other.start() + other.end()).units / 2)
}

pub spec fn has_reading_past(gauged: Gauged, span: Tape) -> Bool {
  any reading in gauged.visit.section.readings { reading.tape > span }
}

// Whether it's known where both tapes lay.
pub spec fn can_line_up(earlier: Gauged, now: Gauged, span: Tape?) -> Bool {
  earlier.visit.tape_from == now.visit.tape_from
    or (span is some(known)
      and not has_reading_past(earlier, known)
      and not has_reading_past(now, known))
}
