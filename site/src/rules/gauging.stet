// Everything that the page shows about one visit's measurement, worked out in one place.
import ./advice {
  Doubt, Omission, ShareLimit, Suggestion, doubts, is_heavy, omissions, suggestions,
}
import ./flow { flow_so_far, is_lone_edge, total_flow, upstream_flow }
import ./logbook { Visit }
import ./strips { Strip, strips_of }
import ./units { Area, Flow, Meters }
import ./wording { rated_flow_as_shown }

pub data Gauging {
  strips: List<Strip>,
  total: Flow?,
  so_far: Flow,
  upstream: Flow,
  wetted_width: Meters,
  dry_width: Meters,
  area: Area,
  limit: ShareLimit,
  omissions: List<Omission>,
  doubts: List<Doubt>,
  // The flow that the limit is a share of. It's only for advice, since it may not be a measured
  // one.
  reference: Flow?,
  // There are none without a reference.
  suggestions: List<Suggestion>,
}

pub fn Gauging.new(visit: Visit, limit: ShareLimit, rated: F64? = none) -> Gauging {
  // These are the proved ones, for this visit's readings and its own meter.
  claim result.strips == strips_of(visit.section, visit.meter)
  claim result.total == total_flow(visit.section, visit.meter)
  claim result.omissions == omissions(visit.section, visit.meter)
  claim result.doubts == doubts(visit.section, visit.meter)
  claim result.limit == limit
  claim if result.reference is some(flow) {
    result.suggestions == suggestions(visit.section, visit.meter, flow, limit)
  } else {
    result.suggestions.is_empty()
  }

  // The rated flow stands in until there's a total, unless an island may be counted as water.
  claim if result.total is not none {
    result.reference == result.total
  } else if rated is some(flow) and not any it in result.omissions { it is :lone_edge(_) } {
    result.reference == rated_flow_as_shown(flow)
  } else {
    result.reference is none
  }

  // The figures that are shown together agree with each other.
  claim result.so_far == flow_so_far(result.strips)
  claim result.total is none or result.total == result.so_far
  claim result.upstream == upstream_flow(result.strips)
  claim result.area == result.strips.sum(strip => strip.area())
  claim result.wetted_width.units * 10 == result.strips.sum(strip => strip.width().units)
  claim result.wetted_width + result.dry_width == visit.section.overall_width()

  (section, meter) = (visit.section, visit.meter)
  strips = strips_of(section, meter)
  total = total_flow(section, meter)
  missing = omissions(section, meter)
  reference = if total is none { stand_in(rated, missing) } else { total }
  Gauging {
    strips,
    total,
    so_far: flow_so_far(strips),
    upstream: upstream_flow(strips),
    wetted_width: section.wetted_width(),
    dry_width: section.dry_width(),
    area: strips.sum(strip => strip.area()),
    limit,
    omissions: missing,
    doubts: doubts(section, meter),
    reference,
    suggestions: reference.map(flow => suggestions(section, meter, flow, limit)) else [],
  }
}

// An island that lacks an edge would count as water, so a suggestion could be on dry ground.
fn stand_in(rated: F64?, missing: [Omission]) -> Flow? {
  if has_lone_edge(missing) { none } else { rated_flow_as_shown(try rated) }
}

fn has_lone_edge(missing: [Omission]) -> Bool { missing.any(omission => omission is :lone_edge(_)) }

// What an unfinished sheet can say of its flow. An island that lacks an edge would count as water.
pub fn Gauging.partial_flow(self) -> Flow? {
  claim result is none or result == @so_far
  claim (result is none)
    == ((any omission in @omissions { omission is :lone_edge(_) })
      or (every strip in @strips { strip.speed is none }))

  if has_lone_edge(@omissions) { return none }
  if @strips.any(strip => strip.speed is not none) { @so_far } else { none }
}

// A strip's fraction of the total, which is negative if it runs against the rest.
pub fn Gauging.share_of(self, strip: Strip) -> F64? {
  total = try @total
  if total == 0 { none } else { F64(try strip.flow()) / F64(total) }
}

pub fn Gauging.is_heavy(self, strip: Strip) -> Bool {
  claim result
    == (@reference is some(whole)
      and strip.flow() is some(flow)
      and flow.units.abs() * 100 > whole.units.abs() * @limit)

  @reference is some(whole) and is_heavy(strip, whole, @limit)
}

pub fn Gauging.heavy_count(self) -> Int { @strips.count(strip => @is_heavy(strip)) }

pub fn Gauging.largest_share(self) -> F64? {
  @strips.filter_map(strip => @share_of(strip)?.abs()).max()
}

pub fn Gauging.mean_speed(self) -> F64? {
  if @area == 0 { none } else { F64(try @total) / F64(@area) }
}

pub fn Gauging.vertical_count(self) -> Int { @strips.count(strip => strip.reading.depth > 0) }

// A strip that the page marks as heavy has a suggestion on each side that has 10 cm of water.
pub proof fn heavy_strips_get_suggestions(
  visit: Visit,
  limit: ShareLimit,
  rated: F64?,
  index: Int,
  gap: Int,
) {
  require 0 <= index < visit.section.readings.size, gap == index - 1 or gap == index
  require visit.section.water_in(gap) >= 0.1

  spec gauging = Gauging(visit, limit, rated: rated)
  claim if gauging.is_heavy(gauging.strips[index]) {
    any found in gauging.suggestions { found.gap == gap }
  }
}

// A rated flow changes nothing on a sheet that has a total, and only the advice on one that hasn't.
// So it's never the total, the flow so far, or what a strip has a share of.
pub proof fn a_rated_flow_only_gives_advice(visit: Visit, limit: ShareLimit, rated: F64) {
  spec unrated = Gauging(visit, limit)
  spec gauging = Gauging(visit, limit, rated: rated)
  claim if unrated.total is not none { gauging == unrated }
  claim gauging
    == Gauging { ..unrated, reference: gauging.reference, suggestions: gauging.suggestions }

  claim if gauging.total is none {
    every strip in gauging.strips { gauging.share_of(strip) is none }
  }
}

// Wherever a reading says that the water ends and the sheet has water on both sides of it, one side
// is really dry. Nobody is sent anywhere until that's settled, whatever the rated flow.
pub proof fn no_advice_beside_half_an_island(
  visit: Visit,
  limit: ShareLimit,
  rated: F64?,
  index: Int,
) {
  require 0 <= index < visit.section.readings.size
  require visit.section.readings[index].depth == 0 or visit.section.readings[index].is_wall
  require visit.section.water_in(index - 1) > 0 and visit.section.water_in(index) > 0

  spec gauging = Gauging(visit, limit, rated: rated)
  claim gauging.suggestions.is_empty()
  claim every strip in gauging.strips { not gauging.is_heavy(strip) }

  // Such a reading is listed as a lone edge, which keeps the rated flow from standing in.
  prove is_lone_edge(visit.section, index)
}
