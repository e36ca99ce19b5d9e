// Everything that the page shows about one visit's measurement, worked out in one place.
import ./advice {
  Doubt, Omission, ShareLimit, Suggestion, doubts, is_heavy, omissions, suggestions,
}
import ./flow { flow_so_far, total_flow, upstream_flow }
import ./logbook { Visit }
import ./strips { Strip, strips_of }
import ./units { Area, Flow, Meters }

pub data Gauging {
  strips: List<Strip>,
  total: Flow?,
  so_far: Flow,
  upstream: Flow,
  wetted_width: Meters,
  dry_width: Meters,
  area: Area,
  limit: ShareLimit,
  omissions: List<Omission>,
  doubts: List<Doubt>,
  // There are none until there's a total for the strips to be a share of.
  suggestions: List<Suggestion>,
}

pub fn Gauging.new(visit: Visit, limit: ShareLimit) -> Gauging {
  // These are the proved ones, for this visit's readings and its own meter.
  claim result.strips == strips_of(visit.section, visit.meter)
  claim result.total == total_flow(visit.section, visit.meter)
  claim result.omissions == omissions(visit.section, visit.meter)
  claim result.doubts == doubts(visit.section, visit.meter)
  claim result.limit == limit
  claim if result.total is some(total) {
    result.suggestions == suggestions(visit.section, visit.meter, total, limit)
  } else {
    result.suggestions.is_empty()
  }

  // The figures that are shown together agree with each other.
  claim result.so_far == flow_so_far(result.strips)
  claim result.total is none or result.total == result.so_far
  claim result.upstream == upstream_flow(result.strips)
  claim result.area == result.strips.sum(strip => strip.area())
  claim result.wetted_width.units * 10 == result.strips.sum(strip => strip.width().units)
  claim result.wetted_width + result.dry_width == visit.section.span()

  (section, meter) = (visit.section, visit.meter)
  strips = strips_of(section, meter)
  total = total_flow(section, meter)
  Gauging {
    strips,
    total,
    so_far: flow_so_far(strips),
    upstream: upstream_flow(strips),
    wetted_width: section.wetted_width(),
    dry_width: section.dry_width(),
    area: strips.sum(strip => strip.area()),
    limit,
    omissions: omissions(section, meter),
    doubts: doubts(section, meter),
    suggestions: total.map(known => suggestions(section, meter, known, limit)) else [],
  }
}

// What an unfinished sheet can say of its flow. An island that lacks an edge would count as water.
pub fn Gauging.partial_flow(self) -> Flow? {
  claim result is none or result == @so_far
  claim (result is none)
    == ((any omission in @omissions { omission is :lone_edge(_) })
      or (every strip in @strips { strip.speed is none }))

  if @omissions.any(omission => omission is :lone_edge(_)) { return none }
  if @strips.any(strip => strip.speed is not none) { @so_far } else { none }
}

// A strip's fraction of the total, which is negative if it runs against the rest.
pub fn Gauging.share_of(self, strip: Strip) -> F64? {
  total = try @total
  if total == 0 { none } else { F64(try strip.flow()) / F64(total) }
}

pub fn Gauging.is_heavy(self, strip: Strip) -> Bool {
  claim result
    == (@total is some(total)
      and strip.flow() is some(flow)
      and flow.units.abs() * 100 > total.units.abs() * @limit)

  @total is some(total) and is_heavy(strip, total, @limit)
}

pub fn Gauging.largest_share(self) -> F64? {
  @strips.filter_map(strip => @share_of(strip)?.abs()).max()
}

pub fn Gauging.mean_speed(self) -> F64? {
  if @area == 0 { none } else { F64(try @total) / F64(@area) }
}

pub fn Gauging.vertical_count(self) -> Int { @strips.count(strip => strip.reading.depth > 0) }

// A strip that the page marks as heavy has a suggestion on each side that has 10 cm of water.
pub proof fn heavy_strips_get_suggestions(visit: Visit, limit: ShareLimit, index: Int, gap: Int) {
  require 0 <= index < visit.section.readings.size, gap == index - 1 or gap == index
  require visit.section.water_in(gap) >= 0.1

  spec gauging = Gauging(visit, limit)
  claim if gauging.is_heavy(gauging.strips[index]) {
    any found in gauging.suggestions { found.gap == gap }
  }
}
