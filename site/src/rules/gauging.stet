// Everything that the page shows about one visit's measurement, worked out in one place.
import ./advice {
  Doubt, Omission, ShareLimit, Suggestion, doubts, is_heavy, omissions, suggestions,
}
import ./flow { flow_so_far, total_flow, upstream_flow }
import ./logbook { Visit }
import ./strips { Strip, strips_of }
import ./units { Area, Flow, Meters }

pub data Gauging {
  strips: List<Strip>,
  total: Flow?,
  so_far: Flow,
  upstream: Flow,
  wetted_width: Meters,
  dry_width: Meters,
  area: Area,
  limit: ShareLimit,
  omissions: List<Omission>,
  doubts: List<Doubt>,
  // There are none until there's a total for the strips to be a share of.
  suggestions: List<Suggestion>,
}

pub fn Gauging.new(visit: Visit, limit: ShareLimit) -> Gauging {
  (section, meter) = (visit.section, visit.meter)
  strips = strips_of(section, meter)
  total = total_flow(section, meter)
  Gauging {
    strips,
    total,
    so_far: flow_so_far(strips),
    upstream: upstream_flow(strips),
    wetted_width: section.wetted_width(),
    dry_width: section.dry_width(),
    area: strips.sum(strip => strip.area()),
    limit,
    omissions: omissions(section, meter),
    doubts: doubts(section, meter),
    suggestions: total.map(known => suggestions(section, meter, known, limit)) else [],
  }
}

// A strip's fraction of the total, which is negative if it runs against the rest.
pub fn Gauging.share_of(self, strip: Strip) -> F64? {
  total = try @total
  if total == 0 { none } else { F64(try strip.flow()) / F64(total) }
}

pub fn Gauging.is_heavy(self, strip: Strip) -> Bool {
  @total is some(total) and is_heavy(strip, total, @limit)
}

pub fn Gauging.largest_share(self) -> F64? {
  @strips.filter_map(strip => @share_of(strip)?.abs()).max()
}

pub fn Gauging.mean_speed(self) -> F64? {
  if @area == 0 { none } else { F64(try @total) / F64(@area) }
}

pub fn Gauging.vertical_count(self) -> Int { @strips.count(strip => strip.reading.depth > 0) }
