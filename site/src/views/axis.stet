// Drawings are laid out in percent, so that they fit any screen while their labels keep their size.
import ../rules/wording { fixed }

// `start` is the value at 0%, and `end` is the value at 100%. Either may be the larger.
pub data Axis { start: F64, end: F64 }

// An axis that holds all the values, with a margin at each end that's a fraction of their range.
pub fn Axis.around(values: [F64], margin: F64, least_range: F64) -> Axis {
  (low, high) = (values.min() else 0.0, values.max() else 0.0)
  range = max(high - low, least_range)
  half = range * (0.5 + margin)
  Axis { start: (low + high) / 2.0 - half, end: (low + high) / 2.0 + half }
}

pub fn Axis.reversed(self) -> Axis { Axis { start: @end, end: @start } }
pub fn Axis.low(self) -> F64 { min(@start, @end) }
pub fn Axis.high(self) -> F64 { max(@start, @end) }

pub fn Axis.at(self, value: F64) -> F64 {
  ((value - @start) / (@end - @start) * 100.0).round_to(3) + 0.0
}

// Where the stretch between two values begins, and how long it is.
pub fn Axis.stretch(self, one: F64, other: F64) -> (F64, F64) {
  (min(@at(one), @at(other)), (@at(one) - @at(other)).abs().round_to(3))
}

pub data Tick { key label: Text, value: F64, percent: F64 }

// Round values along the axis, of which there are at most about `count`.
pub fn Axis.ticks(self, count: Int) -> List<Tick> {
  rough = (@high() - @low()) / F64(count)
  power = 10.0.pow(rough.log10().floor())
  step = ([1.0, 2.0, 5.0].first_where(factor => factor * power >= rough) else 10.0) * power
  places = (-step.log10() - 0.001).ceil().to_int_clamped(0, 9)

  var ticks = List<Tick>()
  for i in (@low() / step).ceil().to_int_clamped()..=(@high() / step).floor().to_int_clamped() {
    value = F64(i) * step
    ticks.push(Tick { label: fixed(value, places), value, percent: @at(value) })
  }

  ticks
}

// The `points` of a polygon or a polyline.
pub fn plot(points: [(F64, F64)], across: Axis, down: Axis) -> Text {
  points.map(((x, y)) => "{across.at(x)},{down.at(y)}").join(" ")
}

expect Axis.around([2.0, 12.0], 0.1, 1.0) == Axis { start: 1.0, end: 13.0 }
expect Axis.around([], 0.0, 2.0) == Axis { start: -1.0, end: 1.0 }
expect Axis { start: 10.0, end: 0.0 }.stretch(1.0, 3.0) == (70.0, 20.0)
expect Axis { start: 1.0, end: 13.0 }.ticks(4).map(tick => tick.label) == ["5", "10"]

expect Axis { start: 0.25, end: -0.1 }.ticks(5).map(tick => tick.label)
  == ["-0.1", "0.0", "0.1", "0.2"]
