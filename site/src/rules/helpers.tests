import time
import ./gauged { Gauged }
import ./logbook { Logbook, Site, Visit }
import ./meter { Current, Estimate, price_aa }
import ./section { Reading, Section }
import ./units { Depth, FineMeters, Level, Meters, Speed, Tape }

pub fn edge(tape: Tape) -> Reading { Reading { tape, depth: 0 } }

pub fn vertical(tape: Tape, depth: Depth, speed: Estimate) -> Reading {
  Reading { tape, depth, current: :estimated(speed) }
}

pub fn wall(tape: Tape, depth: Depth, speed: Estimate?) -> Reading {
  Reading {
    tape,
    depth,
    is_wall: true,
    current: speed.map(it => Current.estimated(it)) else :unmeasured,
  }
}

pub fn section_of(readings: [Reading]) -> Section {
  var section = Section()
  for reading in readings { section.add(reading) }
  section
}

// Two channels, with an island from 7 m to 9 m, uneven spacing, and an eddy by the far bank.
pub fn braided() -> Section {
  section_of([
    edge(1), vertical(2, 0.5, 0.4), vertical(4, 1, 0.8), vertical(5, 0.6, 0.5), edge(7),
    edge(9), vertical(10, 0.4, 0.5), vertical(11, 0.2, -0.25), edge(11.5),
  ])
}

// Generated tapes and depths are far apart and seldom dry, so rivers are built from these.
pub type Small = Int where 0 <= it <= 40
pub type Point = dry | wall(Small, i8) | open(Small, i8) | sounded(Small)

pub fn river_of(points: [(Small, Point)]) -> Section {
  var section = Section(), tape: Meters = 0
  for (step, point) in points {
    tape += Meters.units(step * 3 + 1)
    section.add(match point {
      :dry => edge(tape)
      :wall(depth, speed) => Reading { ..flowing(tape, depth, speed), is_wall: true }
      :open(depth, speed) => flowing(tape, depth, speed)
      :sounded(depth) => Reading { tape, depth: Meters.units(depth) }
    })
  }

  section
}

// Gives each edge that has water on both sides a twin 1 cm on, so that more rivers are finished.
pub fn with_edges_paired(points: [(Small, Point)]) -> List<(Small, Point)> {
  section = river_of(points)
  var paired = List<(Small, Point)>()
  for i, (step, point) in points {
    paired.push((step, point))
    if section.readings[i].is_edge() and section.is_wet(i - 1) and section.is_wet(i) {
      paired.push((0, point))
    }
  }

  paired
}

fn flowing(tape: Tape, depth: Small, speed: i8) -> Reading {
  vertical(tape, Meters.units(depth), Speed.units(Int(speed) * 7))
}

pub fn visit_on(date: Str, section: Section, level: Level? = 1, id: Int = 0) -> Visit {
  day = time.Date.parse(date) else panic("a test's dates are valid")
  Visit { id, date: day, level, meter: price_aa, tape_from: :left, section }
}

pub fn gauged(section: Section, level: Level = 1, date: Str = "2026-06-01", id: Int = 0) -> Gauged {
  Gauged.of(visit_on(date, section, level: level, id: id)) else panic("the section is finished")
}

// A channel with walls at 1 m and 11 m, whose bed slopes evenly from one to the other.
pub fn flume(left_depth: Depth, right_depth: Depth, speed: Estimate) -> Section {
  section_of([
    wall(1, left_depth, speed),
    vertical(6, (left_depth + right_depth).div(2, :down), speed),
    wall(11, right_depth, speed),
  ])
}

// A visit in 2026 to a flume that's 1 m wide and as deep as the level, so its flow is level ×
// speed.
pub fn flume_visit(month: Int, depth: Depth, speed: Estimate) -> Visit {
  section = section_of([wall(0, depth, speed), vertical(0.5, depth, speed), wall(1, depth, speed)])
  visit_on(
    "2026-{month.zero_pad(2)}-01",
    section,
    level: FineMeters.units(depth.units * 10),
    id: month,
  )
}

// Their flows are exactly 4 × (level − 0.3)².
pub fn four_months() -> List<Visit> {
  [
    flume_visit(1, 0.4, 0.1), flume_visit(2, 1, 1.96), flume_visit(3, 0.8, 1.25),
    flume_visit(4, 0.5, 0.32),
  ]
}

// The same levels, with flows that fall as the level rises.
pub fn four_falling_months() -> List<Visit> {
  [
    flume_visit(1, 0.4, 2), flume_visit(2, 1, 0.4), flume_visit(3, 0.8, 0.7),
    flume_visit(4, 0.5, 1.4),
  ]
}

pub fn without_a_speed(visit: Visit) -> Visit {
  var readings = copy visit.section.readings
  readings[1].current = :unmeasured
  Visit { ..visit, section: section_of(readings) }
}

// A channel from 2 m to 6 m, with a flat bed from 3 m to 5 m.
pub fn channel(depth: Depth) -> Section {
  section_of([
    edge(2),
    vertical(3, depth, 0.5),
    vertical(4, depth, 0.5),
    vertical(5, depth, 0.5),
    edge(6),
  ])
}

// A visit to that channel on the first of each month, from January on.
pub fn monthly(depths: [Depth]) -> List<Visit> {
  List.filled_by(
    depths.size,
    i => visit_on("2026-{(i + 1).zero_pad(2)}-01", channel(depths[i]), id: i),
  )
}

pub fn site_with(name: Str, dates: [Str]) -> Site {
  Site { id: 0, name, visits: dates.map(date => visit_on(date, braided())) }
}

pub fn contents(book: Logbook) -> List<Text> {
  book.sites.map(site => {
    visits = site.newest_first().map(visit => "{visit.date} #{visit.id}")
    "{site.name}: {visits.join(", ")}"
  })
}
