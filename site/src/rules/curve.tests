fn samples_of(pairs: [(Level, Flow)]) -> List<Sample> {
  pairs.map(((level, flow)) => Sample { level, flow })
}

fn curve_of(pairs: [(Level, Flow)]) -> Curve {
  fit_curve(samples_of(pairs)).curve() else panic("a curve fits")
}

fn constants(curve: Curve) -> Text {
  "{curve.coefficient.to_fixed(2)} {curve.zero_level} {curve.exponent.to_fixed(2)}"
}

const on_a_parabola: List<(Level, Flow)> = [(0.4, 0.04), (1, 1.96), (0.8, 1), (0.5, 0.16)]

test "flows that lie on a curve give that curve, from their lowest level to their highest" {
  curve = curve_of(on_a_parabola)
  expect constants(curve) == "4.00 0.300 2.00"
  levels: List<Level> = [0.399, 0.4, 0.6, 1, 1.001]
  expect levels.map(level => curve.flow_at(level)?.to_fixed(6) else "none")
    == ["none", "0.040000", "0.360000", "1.960000", "none"]
}

test "a flow that's off the curve bends it" {
  expect constants(curve_of(on_a_parabola + [(0.6, 0.3)])) == "4.01 0.270 2.25"
}

test "the gauge's zero makes no difference, even if it isn't a whole centimeter away" {
  zero: FineMeters = each(-500, -0.655, 8999)
  curve = curve_of(on_a_parabola.map(((level, flow)) => (level + zero, flow)))
  expect constants(curve) == "4.00 {zero + 0.3} 2.00"
}

test "the equation has three digits of a small C, and adds an e that's below zero" {
  expect curve_of(on_a_parabola).equation() == "flow = 4.00 × (level − 0.300)^2.00"
  trickle = curve_of(on_a_parabola.map(((level, flow)) => (level - 1, flow.div(3200, :down))))
  expect trickle.equation() == "flow = 0.00125 × (level + 0.700)^2.00"
  expect trickle.constants() == "C = 0.00125, e = -0.700 m and b = 2.00"
}

test "a curve needs four visits, at three levels that span 10 cm" {
  expect fit_curve([]) is :too_few_visits
  expect fit_curve(samples_of(on_a_parabola[..3])) is :too_few_visits
  expect fit_curve(samples_of([(1, 1), (1, 1.1), (2, 4), (2, 4.1)])) is :too_few_levels
  expect fit_curve(samples_of([(1, 1), (1, 1), (1.05, 1.1), (1.099, 1.2)])) is :levels_too_close
  expect fit_curve(samples_of([(1, 1), (1, 1), (1.05, 1.1), (1.1, 1.2)])) is :found(_)
}

test "no curve fits a flow that falls or stays the same as the level rises" {
  expect fit_curve(samples_of([(0.4, 0.8), (1, 0.4), (0.8, 0.56), (0.5, 0.7)])) is :no_curve_fits
  expect fit_curve(samples_of([(0.4, 1), (1, 1), (0.8, 1), (0.5, 1)])) is :no_curve_fits
}

test "an exponent of exactly 1 or 4 isn't lost to rounding" {
  exponent = each(1, 4)
  for factor in 1..=20 {
    pairs: List<(Level, Flow)> = [4, 5, 8, 10].map(
      tenths => (
        FineMeters.units(tenths * 100),
        Flow.units(factor * tenths.pow(exponent) * 10.pow(8 - exponent)),
      )
    )
    expect constants(curve_of(pairs)) == "{factor}.00 0.000 {exponent}.00"
  }
}

test "e is from 1 cm to 10 m below the lowest level" {
  expect curve_of([(1, 0.001), (1.1, 0.101), (1.2, 0.201), (1.3, 0.301)]).zero_level == 0.99
  expect curve_of([(20, 400), (21, 441), (22, 484), (23, 529)]).zero_level == 10
}

// A plain model of the fit, by the textbook's sums. It gives each allowed e, with its C, b and sum
// of squares.
fn model_fits(samples: [Sample]) -> List<(FineMeters, F64, F64, F64)> {
  lowest = samples.map(it => it.level).min() else 0
  List.filled_by(1000, i => lowest - FineMeters.units(10 * (i + 1))).filter_map(e => {
    logs = samples.map(it => ((F64(it.level) - F64(e)).log10(), F64(it.flow).log10()))
    (n, sum_x, sum_y) = (F64(logs.size), logs.sum(it => it.0), logs.sum(it => it.1))
    b = (n * logs.sum(it => it.0 * it.1) - sum_x * sum_y)
      / (n * logs.sum(it => it.0 * it.0) - sum_x * sum_x)
    a = (sum_y - b * sum_x) / n
    squares = logs.sum(((x, y)) => (y - a - b * x).powi(2))
    if 1.0 <= b.round_to(8) <= 4.0 { some((e, 10.0.pow(a), b, squares)) } else { none }
  })
}

// Each is a step up in level, and how far the flow is from a power of the level.
type Scatter = List<(u8, i8)> where 4 <= it.size <= 8

fn scattered(scatter: Scatter, power: u8) -> List<Sample> {
  var millimeters = 200
  var samples = List<Sample>()
  for (step, error) in scatter {
    flow = (F64(millimeters) / 1000.0).pow(F64(power) / 50.0) * (1.0 + F64(error) / 400.0)
    samples.push(Sample {
      level: FineMeters.units(millimeters - 450),
      flow: Flow.from_float(flow, :up) else panic("it's small"),
    })

    millimeters += 40 + Int(step)
  }

  samples
}

test "the fit is the best of those that a plain model finds" (scatter: Scatter, power: u8) {
  samples = scattered(scatter, power)
  fits = model_fits(samples)
  fit = fit_curve(samples)
  expect (fit is :no_curve_fits) == fits.is_empty()
  curve = fit.curve() else return
  (e, c, b, _) = fits.min_by(it => it.3) else return
  expect curve.zero_level == e
  expect curve.exponent.is_near(b, 1e-6) and (curve.coefficient / c).is_near(1.0, 1e-6)
}

test "a higher level never has less flow, and each flow leads back to its level" (
  scatter: Scatter,
  power: u8,
) {
  curve = fit_curve(scattered(scatter, power)).curve() else return
  var below = 0.0
  for millimeters in curve.lowest.units..=curve.highest.units {
    level = FineMeters.units(millimeters)
    flow = curve.flow_at(level) else panic("it's covered")
    expect flow > below
    below = flow
    rise = curve.rise_to(Flow.from_float(flow, :up) else 0, level) else panic("it's above zero")
    expect rise.abs() < 0.0005
  }
}

test "a higher level never has less flow, whatever levels and flows were fitted" (
  samples: List<Sample>,
  one: u8,
  other: u8,
) {
  curve = fit_curve(samples).curve() else return
  flows = [min(one, other), max(one, other)].map(share => {
    rise = (curve.highest - curve.lowest).units * Int(share) / 255
    curve.flow_at(curve.lowest + FineMeters.units(rise)) else panic("it's covered")
  })

  expect 0.0 < flows[0] <= flows[1] and flows[1].is_finite()
}
