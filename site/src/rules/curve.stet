// Fits the curve from water level to flow, which is flow = C × (level − e)^b.
import ./units { FineMeters, Flow, Level }

// The flow is above zero, so that it has a logarithm.
pub data Sample { level: Level, flow: Flow } where flow > 0

// These are C, e and b, and then the levels that were measured.
pub type Curve {
  pub readonly coefficient: F64,
  pub readonly zero_level: FineMeters,
  pub readonly exponent: F64,
  pub readonly lowest: Level,
  pub readonly highest: Level,
}
  claim @lowest - 10 <= @zero_level < @lowest and @lowest + 0.1 <= @highest

// What came of fitting a curve.
pub type Fit = found(Curve) | too_few_visits | too_few_levels | levels_too_close | no_curve_fits

pub fn Fit.curve(self) -> Curve? {
  if self is :found(curve) { curve } else { none }
}

pub fn fit_curve(samples: [Sample]) -> Fit {
  // There's no curve without four visits at three levels, and it covers just what they span.
  claim (result is :too_few_visits) == (samples.size < 4)
  claim if result is :found(curve) {
    (every sample in samples { curve.lowest <= sample.level <= curve.highest })
      and (any sample in samples { sample.level == curve.lowest })
      and (any sample in samples { sample.level == curve.highest })
      and (any sample in samples { curve.lowest < sample.level < curve.highest })
  }

  // Nor are the levels blamed unless they're at fault.
  claim if result is :too_few_levels {
    every low in samples {
      every high in samples {
        not any it in samples { low.level < it.level < high.level }
      }
    }
  }

  claim if result is :levels_too_close {
    every low in samples {
      every high in samples { high.level - low.level < 0.1 }
    }
  }

  if samples.size < 4 { return :too_few_visits }
  levels = samples.map(sample => sample.level)
  (some(lowest), some(highest)) = (levels.min(), levels.max()) else panic("there are four")
  if not levels.any(level => lowest < level < highest) { return :too_few_levels }
  if highest - lowest < 0.1 { return :levels_too_close }

  (centimeters, line) = best_line(samples, lowest) else return :no_curve_fits
  :found(Curve {
    coefficient: line.intercept.exp(),
    zero_level: lowest - FineMeters.units(centimeters * 10),
    exponent: line.slope,
    lowest,
    highest,
  })
}

// How many whole centimeters e is below the lowest level.
type Drop = Int where 1 <= it <= 1000

// Rounding can put a b of exactly 1 or 4 just outside that range, as in a flume of even speed.
const rounding_slack = 1e-9

fn best_line(samples: [Sample], lowest: Level) -> (Drop, Regression)? {
  log_flows = samples.map(sample => F64(sample.flow).ln())
  var best: (Drop, Regression)? = none
  for centimeters in 1..=1000 {
    zero_level = lowest - FineMeters.units(centimeters * 10)
    line = least_squares(samples.map(sample => F64(sample.level - zero_level).ln()), log_flows)
    if not 1.0 - rounding_slack <= line.slope <= 4.0 + rounding_slack { continue }

    // A tie keeps the one that was tried first, which has the higher e.
    if best is some((_, so_far)) and so_far.sum_of_squares <= line.sum_of_squares { continue }
    best = (centimeters, line)
  }

  best
}

data Regression { intercept: F64, slope: F64, sum_of_squares: F64 }

fn least_squares(xs: [F64], ys: [F64]) -> Regression {
  require xs.size == ys.size

  (mean_x, mean_y) = (xs.sum() / F64(xs.size), ys.sum() / F64(ys.size))
  var spread = 0.0, covariation = 0.0
  for i, x in xs {
    spread += (x - mean_x) * (x - mean_x)
    covariation += (x - mean_x) * (ys[i] - mean_y)
  }

  slope = covariation / spread
  var sum_of_squares = 0.0
  for i, x in xs {
    sum_of_squares += (ys[i] - mean_y - slope * (x - mean_x)).powi(2)
  }

  Regression { intercept: mean_y - slope * mean_x, slope, sum_of_squares }
}

pub fn Curve.equation(self) -> Text {
  sign = if @zero_level < 0 { "+" } else { "−" }
  "flow = {@coefficient_text()} × (level {sign} {@zero_level.abs()})^{@exponent.to_fixed(2)}"
}

pub fn Curve.constants(self) -> Text {
  "C = {@coefficient_text()}, e = {@zero_level} m and b = {@exponent.to_fixed(2)}"
}

// C has two decimals, or as many more as it needs for three digits. From 0.9995 it rounds to 1.00.
fn Curve.coefficient_text(self) -> Text {
  @coefficient.to_fixed((2.0 - (@coefficient / 0.9995).log10().floor()).to_int_clamped(2, 100))
}

pub fn Curve.covers(self, level: FineMeters) -> Bool { @lowest <= level <= @highest }

// In cubic meters a second.
pub fn Curve.flow_at(self, level: FineMeters) -> F64? {
  claim (result is not none) == (@lowest <= level <= @highest)

  if not @covers(level) { return none }
  @coefficient * F64(level - @zero_level).pow(@exponent)
}

// What a flow that was measured at one level comes to at another, by the ratio of their rated
// flows.
pub fn Curve.scale(self, flow: Flow, from: Level, to: FineMeters) -> F64? {
  claim (result is not none) == (@covers(from) and @covers(to))

  F64(flow) * ((try @flow_at(to)) / (try @flow_at(from)))
}

// How far above `level` the equation gives this flow, in meters. That may be outside the range.
pub fn Curve.rise_to(self, flow: Flow, level: Level) -> F64? {
  claim (result is not none) == (flow > 0)

  if flow <= 0 { return none }
  (F64(flow) / @coefficient).pow(1.0 / @exponent) - F64(level - @zero_level)
}
