// Says what a channel would carry at a nearby water level, from one measurement of it.
import ./strips { Strip }
import ./units { Flow, Level }

// The last two are sums over the strips, in whole units, so they're the same from either bank.
pub data Manning { level: Level, flow: Flow, flow_either_way: Int, flow_per_depth: Int }

pub fn Manning.of(strips: [Strip], level: Level, flow: Flow) -> Manning {
  Manning {
    level,
    flow,
    flow_either_way: strips.sum(flow_either_way),
    flow_per_depth: strips.sum(flow_per_depth),
  }
}

pub fn flow_either_way(strip: Strip) -> Int { flow_per_depth(strip) * strip.reading.depth.units }

pub fn flow_per_depth(strip: Strip) -> Int {
  speed = strip.speed else return 0
  if strip.reading.depth == 0 { 0 } else { strip.width().units * speed.units.abs() }
}

// By Manning's formula, the flow in a wide channel goes with its depth to the power of 5/3.
pub fn Manning.flow_at(self, level: F64) -> F64 {
  depth = @flowing_depth() else return 0.0
  F64(@flow) * (max(depth + level - F64(@level), 0.0) / depth).pow(5.0 / 3.0)
}

// At its own level nothing is rounded, so a flow that's off by exactly 8% is judged as that.
pub fn Manning.scaled_to(self, level: Level) -> Flow {
  claim if level == @level { result == @flow }

  if level == @level { return @flow }
  Flow.from_float(@flow_at(F64(level)), :half_even) else panic("the levels are similar")
}

// The mean depth, weighted by flow so that slack shallows don't count. It's a harmonic mean, since
// a small rise changes each strip's flow in proportion to one over its depth.
fn Manning.flowing_depth(self) -> F64? {
  if @flow_either_way == 0 { none } else { F64(@flow_either_way) / F64(@flow_per_depth) / 100.0 }
}
