import ./units { Area }

// A ratio to this many places, worked out in whole numbers, with a tie going away from zero.
fn exactly(top: Int, bottom: Int, places: Int) -> Text {
  scale = Int(10).pow(places)
  size = (2 * top.abs() * scale + bottom) / (2 * bottom)
  sign = if top < 0 and size > 0 { "-" } else { "" }
  if places == 0 {
    "{sign}{size}"
  } else {
    "{sign}{size / scale}.{(size % scale).zero_pad(places)}"
  }
}

type Whole = Int where -100_000_000 <= it <= 100_000_000

test "any measure is rounded as its exact value would be, at a tie and on either side" (
  whole: Whole,
) {
  for places in 0..=4 {
    for beside in -1..=1 {
      units = (whole * 10 + 5) * Int(10).pow(4 - places) + beside
      measure = F64(Area.units(units))
      expect fixed(measure, places) == exactly(units, 100_000, places)
      expect centimeters(measure) == "{exactly(units, 1000, 0)} cm"
    }
  }
}

test "any mean speed, share or change is rounded as its exact value would be" (
  whole: Whole,
  factor: u8,
) {
  for beside in -1..=1 {
    (top, bottom) = ((2 * whole + 1) * (Int(factor) + 1) + beside, 2000 * (Int(factor) + 1))
    ratio = F64(Flow.units(top)) / F64(Flow.units(bottom))
    in_percent = exactly(top * 100, bottom, 1)
    expect fixed(ratio, 3) == exactly(top, bottom, 3) and percent(ratio) == "{in_percent}%"
    expect signed(ratio * 100.0, 1)
      == if top > 0 and in_percent != "0.0" { "+{in_percent}" } else { in_percent }
  }
}
