// Turns what a current meter counted into the speed of the water.
import json { Json }
import ./typed { read_number }
import ./units { Speed, WaterSpeed }

pub type Coefficient = Decimal(4)
pub type Pitch = Coefficient where 0 < it <= 2, "must be above 0, and at most 2 m"
pub type Offset = Coefficient where 0 <= it <= 0.5, "must be from 0 to 0.5 m/s"

// A meter's calibration, which says that speed = pitch × turns a second + offset.
pub data Meter is Json { pitch: Pitch, offset: Offset }

// These are the standard ratings of the US Geological Survey, converted from feet.
pub const price_aa = Meter { pitch: 0.6720, offset: 0.0054 }
pub const pygmy = Meter { pitch: 0.2927, offset: 0.0095 }

pub type Tenths = Decimal(1)
pub type Seconds = Tenths where 1 <= it <= 999, "must be from 1 to 999"
pub type Turns = Int where 0 <= it <= 9999, "must be from 0 to 9999"
pub type Estimate = Speed where -10 <= it <= 10, "must be at most 10 m/s"

pub const max_turns_a_second = 50

// One run of the meter. It turns the same way in an eddy, so the technician notes the direction.
pub data Count is Json { turns: Turns, seconds: Seconds, is_backward: Bool = false }
  where turns * 10 <= max_turns_a_second * seconds.units, "is faster than a meter can turn"

pub fn Count.seconds_text(self) -> Text {
  claim read_number<Tenths>(result) == @seconds
  claim not result.is_blank()

  if @seconds.units % 10 == 0 { "{@seconds.units / 10}" } else { "{@seconds}" }
}

// What's known of the current in one vertical.
pub type Current =
  | unmeasured
  | one_point(Count)                         // At 0.6 of the depth.
  | two_point(upper: Count?, lower: Count?)  // At 0.2 and at 0.8 of the depth.
  | estimated(Estimate)

pub Current is Json

// The speed that one count stands for, to the nearest millimeter a second.
pub fn Meter.speed_of(self, count: Count) -> WaterSpeed {
  claim if count.is_backward { result <= 0 } else { result >= 0 }

  // The offset makes up for friction, so it doesn't apply to a meter that never turned.
  claim if count.turns == 0 { result == 0 }

  // Otherwise it's within half a millimeter a second of the calibration's line.
  spec time = count.seconds.units
  spec exact = @pitch.units * count.turns * 10 + @offset.units * time
  claim if count.turns > 0 { (result.units.abs() * 10 * time - exact).abs() <= 5 * time }

  if count.turns == 0 { return 0 }
  tenths = count.seconds.units
  distance = @pitch.units * count.turns * 10 + @offset.units * tenths
  speed = Speed.units((distance + 5 * tenths) / (10 * tenths))
  if count.is_backward { -speed } else { speed }
}

// The mean speed in a vertical, or none if any count that it needs is missing.
pub fn Meter.mean_speed(self, current: Current) -> WaterSpeed? {
  claim (result is none) == (current is :unmeasured | :two_point(none, _) | :two_point(_, none))
  claim if current is :one_point(count) { result == @speed_of(count) }
  claim if current is :estimated(speed) { result == speed }
  claim if current is :two_point(some(upper), some(lower)) and result is some(mean) {
    (2 * mean.units - @speed_of(upper).units - @speed_of(lower).units).abs() <= 1
  }

  match current {
    :unmeasured => none
    :one_point(count) => @speed_of(count)
    :two_point(upper, lower) => (@speed_of(try upper) + @speed_of(try lower)).div(2, :half_even)
    :estimated(speed) => speed
  }
}

pub fn Current.counts(self) -> List<Count> {
  match self {
    :unmeasured | :estimated(_) => []
    :one_point(count) => [count]
    :two_point(upper, lower) => [upper, lower].filter_map(count => count)
  }
}

// A backward count is just as fast as the same count forward.
pub proof fn direction_only_changes_the_sign(meter: Meter, count: Count) {
  claim meter.speed_of(Count { ..count, is_backward: true })
    == -meter.speed_of(Count { ..count, is_backward: false })
}
