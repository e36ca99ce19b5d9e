import ./helpers { Point, Small, edge, river_of, section_of, vertical, visit_on, wall }
import ./section { Reading, Section }
import ./units { FineMeters }

fn bed_of(section: Section, level: Level) -> Bed { Bed.of(visit_on("2026-06-01", section), level) }

// How deep the water is at a place that has no reading.
fn depth_at(readings: [Reading], tape: F64) -> F64 {
  for i in 1..readings.size {
    (near, far) = (readings[i - 1], readings[i])
    if not F64(near.tape) < tape < F64(far.tape) { continue }
    if (near.depth == 0 or near.is_wall) and (far.depth == 0 or far.is_wall) { return 0.0 }
    share = (tape - F64(near.tape)) / F64(far.tape - near.tape)
    return F64(near.depth) + F64(far.depth - near.depth) * share
  }

  0.0
}

type Points = List<(Small, Point)> where it.size <= 4
type Rise = Int where -150 <= it <= 150

// This walks across both rivers a fifth of a millimeter at a time.
test "the fill and the scour match a walk across the river" (
  earlier: Points,
  later: Points,
  rise: Rise,
) {
  before = river_of([(3, :dry), (9, :open(40, 9))] + earlier + [(9, :dry)])
  after = river_of([(0, :wall(30, 1)), (20, :open(25, 9))] + later + [(5, :dry)])
  higher_by = F64(rise) / 1000.0
  var fill = 0.0, scour = 0.0, wet_steps = 0.0
  for step in 0..max(before.overall_width(), after.overall_width()).units * 50 + 500 {
    tape = (F64(step) + 0.5) / 5000.0
    was = max(depth_at(before.readings, tape) - max(-higher_by, 0.0), 0.0)
    now = max(depth_at(after.readings, tape) - max(higher_by, 0.0), 0.0)
    fill += max(was - now, 0.0)
    scour += max(now - was, 0.0)
    if was > 0.0 or now > 0.0 { wet_steps += 1.0 }
  }

  change = BedChange.between(bed_of(before, 1), bed_of(after, FineMeters.units(1000 + rise)))
  expect F64(change.fill).is_near(fill / wet_steps, 0.0002)
  expect F64(change.scour).is_near(scour / wet_steps, 0.0002)
}

test "a shelf that's just level with the lower water isn't part of the width" {
  pool = [wall(0, 1, 1), vertical(1, 1, 1)]
  before = section_of(pool.list() + [edge(2)])
  after = section_of(pool.list() + [vertical(2, 0.1, 1), vertical(4, 0.1, 1), edge(5)])

  // 0.1 m² has filled under the first meter and 0.05 m² under the second, over 2 m and not 4.
  expect BedChange.between(bed_of(before, 1), bed_of(after, 1.1)).fill == 0.075
}

test "the widest and deepest beds don't overflow, however far apart their levels are" {
  gorge = section_of([edge(0), vertical(0.01, 100, 1), vertical(4999.99, 100, 1), edge(5000)])
  ditch = section_of([edge(0), vertical(2500, 0.01, 1), edge(5000)])
  expect BedChange.between(bed_of(gorge, -500), bed_of(ditch, 9000)).fill == 99.9998
  expect BedChange.between(bed_of(ditch, 9000), bed_of(gorge, 9000)).scour == 99.9948
}

test "a pier is drawn up to the surface" {
  section = section_of([
    edge(0), vertical(1, 1, 1), wall(2, 1, 1), wall(3, 1, 1), vertical(4, 1, 1), edge(5),
  ])
  expect bed_of(section, 1).outline()[2..6] == [(2.0, 0.0), (2.0, 1.0), (3.0, 1.0), (3.0, 0.0)]
}
