import ./helpers {
  Point, Small, braided, edge, flume, flume_visit, four_months, gauged, river_of, section_of,
  vertical, visit_on, wall, with_edges_paired,
}
import ./logbook { Site, Visit }
import ./rating { Rating }
import ./renumbering { turn_tape_around }
import ./section { Section }
import ./units { Depth, FineMeters, Meters, Speed }

fn against_flat_bed(section: Section, level: Level = 1) -> Comparison {
  compare(gauged(flume(1, 1, 1)), gauged(section, level: level), none)
}

fn from_right_bank(gauged: Gauged, span: Tape) -> Gauged {
  var visit = copy gauged.visit
  site = Site { id: 0, name: "Mill Brook", span }
  turn_tape_around(edit visit, site, false) catch _ { panic("the span is wider than the river") }
  Gauged.of(visit) else panic("it's still finished")
}

test "higher water over the same bed isn't a shift" {
  found = against_flat_bed(flume(1.2, 1.2, 1.129), level: 1.2)
  expect F64(found.expected_flow).is_near(13.551, 0.001)  // 10 × 1.2 to the power of 5/3
  expect found.bed.mean_rise() == 0 and found.verdict == :steady
}

test "water that has spread up sloping banks isn't a shift" {
  low = section_of([edge(1), vertical(3, 1, 1), edge(5)])
  high = section_of([edge(0), vertical(3, 1.5, 1), edge(6)])
  change = compare(gauged(low), gauged(high, level: 1.5), none).bed
  expect change.fill == 0 and change.scour == 0
}

test "a bed that has risen or fallen is told apart from a change of level" {
  filled = against_flat_bed(flume(1, 1, 1), level: 1.1)
  expect filled.bed.mean_rise() == 0.1 and filled.verdict == :filled
  scoured = against_flat_bed(flume(1.2, 1.2, 1))
  expect scoured.bed.mean_rise() == -0.2 and scoured.verdict == :scoured
  expect (scoured.flow_change else 0.0).is_near(0.2, 0.0001)
  expect against_flat_bed(flume(0.96, 0.96, 1)).verdict == :steady
}

test "a bed that has tilted is reshaped, though its mean is the same" {
  found = against_flat_bed(flume(0.6, 1.4, 1))
  expect found.bed.fill == 0.1 and found.bed.scour == 0.1
  expect found.verdict == :reshaped
}

test "a flow can change over a steady bed" {
  expect against_flat_bed(flume(1, 1, 0.91)).verdict == :flow_changed
  expect against_flat_bed(flume(1, 1, 0.93)).verdict == :steady
}

test "a visit from the opposite bank lines up, with or without the markers' distance" {
  span: Tape? = each(some(15), none)
  turned = from_right_bank(gauged(braided()), 15)
  found = compare(turned, gauged(braided()), span)
  expect found.bed.fill == 0 and found.bed.scour == 0
  expect (found.alignment is :by_water(_)) == (span is none)
}

test "a changed flow isn't put down to a steady bed that can't be lined up" {
  (earlier, now) = (from_right_bank(gauged(flume(1, 1, 1)), 12), gauged(flume(1, 1, 0.5)))
  expect compare(earlier, now, none).verdict == :not_lined_up
  expect compare(earlier, now, 12).verdict == :flow_changed
}

test "a channel that stood still has no percentage, but its change is noticed" {
  found = compare(gauged(flume(1, 1, 0)), gauged(flume(1, 1, 1)), none)
  expect found.flow_change is none and found.verdict == :flow_changed
}

test "slack shallows don't change how a flow is scaled" {
  marshy = section_of([edge(0), vertical(9, 0.1, 0), vertical(10, 1, 1), edge(11)])
  expect gauged(marshy).manning().flow_at(1.2).is_near(1.355, 0.001)
}

// The finding for still water of this depth, whose flat bed has risen by `rise`.
fn after_rising(depth: Depth, rise: FineMeters, level: Level) -> Verdict {
  section = flume(depth, depth, 0)
  compare(gauged(section, level: level - rise), gauged(section, level: level), none).verdict
}

test "a shallow bed has shifted once it has moved by over 3 cm" {
  level: Level = each(0.1, 1, 1.24, 312.457)
  expect after_rising(0.4, 0.03, level) == :steady and after_rising(0.4, 0.031, level) == :filled
  expect after_rising(0.4, -0.03, level) == :steady and after_rising(0.4, -0.031, level) == :scoured
}

test "a deep bed has shifted once it has moved by over a twentieth of its mean depth" {
  level: Level = each(0.1, 1, 1.24, 312.457)
  expect after_rising(2, 0.1, level) == :steady and after_rising(2, 0.101, level) == :filled
  expect after_rising(2, -0.1, level) == :steady and after_rising(2, -0.101, level) == :scoured
}

test "a bed has moved sideways once its fill and its scour are both over the limit" {
  // Each is a triangle over half of the width, so it comes to a quarter of the tilt.
  expect against_flat_bed(flume(0.8, 1.2, 1)).verdict == :steady
  expect against_flat_bed(flume(0.79, 1.21, 1)).verdict == :reshaped
}

test "a flow has changed once it's off by over 8%, in either direction" {
  speeds: List<Speed> = [0.919, 0.92, 1.08, 1.081]
  verdicts = speeds.map(speed => against_flat_bed(flume(1, 1, speed)).verdict)
  expect verdicts == [:flow_changed, :steady, :steady, :flow_changed]
}

test "a flow may also be off by a quarter of what Manning's formula changed" {
  // 10 m³/s is scaled to 13.5509, so the flow can be off by 1.0841 + 0.8877. That's from 11.579 to
  // 15.523 m³/s, in 12 m² of water.
  speeds: List<Speed> = [0.964, 0.965, 1.293, 1.294]
  verdicts = speeds.map(speed => against_flat_bed(flume(1.2, 1.2, speed), level: 1.2).verdict)
  expect verdicts == [:flow_changed, :steady, :steady, :flow_changed]
}

fn compare_on_rating(earlier: Visit, now: Visit, rated: List<Visit> = four_months()) -> Comparison {
  (some(before), some(after)) = (Gauged.of(earlier), Gauged.of(now)) else panic("they're finished")
  compare(
    before,
    after,
    none,
    rating: Rating.of(Site { id: 0, name: "", visits: rated }).fit.curve(),
  )
}

test "no quarter is added to a flow that the rating scaled" {
  speeds: List<Speed> = [0.551, 0.552, 0.648, 0.649]
  expect speeds.map(
    speed => compare_on_rating(four_months()[3], flume_visit(5, 0.6, speed)).verdict
  ) == [:flow_changed, :steady, :steady, :flow_changed]
}

test "the rating scales the earlier visit's own flow, even if that was off the rating" {
  expect compare_on_rating(flume_visit(4, 0.5, 0.16), flume_visit(5, 0.6, 0.3)).expected_flow
    == 0.18
  expect compare_on_rating(flume_visit(4, 0.5, -0.16), flume_visit(5, 0.6, 0.3)).expected_flow
    == -0.18
}

test "the rating isn't used if it leaves out either level" {
  (inside, outside) = (flume_visit(5, 1, 1.96), flume_visit(5, 1.01, 1.96))
  expect compare_on_rating(inside, inside).scaled_by is not none
  expect compare_on_rating(inside, outside).scaled_by is none
  expect compare_on_rating(outside, inside).scaled_by is none
}

test "a huge flow that a steep rating scales past all reason has still changed" {
  // These flows are 10,000 × (level − 0.99)⁴, so 30 cm multiplies a flow by 923,521.
  rows: List<(Level, Depth, Speed)> = [
    (1, 0.01, 0.001), (1.09, 0.1, 1), (1.19, 1, 1.6), (1.39, 4, 6.4),
  ]
  rated = rows.map(
    ((level, depth, speed)) => visit_on("2026-01-01", flume(depth, depth, speed), level: level)
  )
  wide = section_of([edge(0), vertical(2500, 100, 10), edge(5000)])
  slower = section_of([edge(0), vertical(2500, 100, 9), edge(5000)])
  found = compare_on_rating(
    visit_on("2026-02-01", wide),
    visit_on("2026-03-01", slower, level: 1.3),
    rated: rated,
  )
  expect found.expected_flow == 500_000_000 and found.verdict == :flow_changed
}

test "narrow channels are compared, however much dry ground lies between them" {
  section = section_of([
    edge(0), vertical(0.4, 1, 0), edge(0.8), edge(999.2), vertical(999.6, 1, 0), edge(1000),
  ])
  expect compare(gauged(section), gauged(section, level: 1.1), none).verdict == :filled
}

test "a pier isn't taken for a change when the tape comes from the other bank" {
  for centimeters in 1..200 {
    face = Meters.units(centimeters)
    now = gauged(section_of([
      edge(0),
      vertical(0.01, 0.5, 1),
      wall(0.01 + face, 0.5, 1),
      wall(119.9, 0.5, 1),
      vertical(119.95, 0.5, 1),
      edge(120),
    ]))
    turned = from_right_bank(now, 123.45)
    expect (face, compare(turned, now, 123.45).verdict) == (face, :steady)
  }
}

type Points = List<(Small, Point)> where it.size <= 8

// A finished river, with as many of these points in the middle as keep it so.
fn gauged_river(points: [(Small, Point)], level: Level) -> Gauged {
  section = river_of(
    with_edges_paired(
      [(2, :wall(20, 5)), (9, :open(9, 9))] + points + [(9, :open(9, 9)), (9, :dry)]
    )
  )
  Gauged.of(visit_on("2026-06-01", section, level: level)) else gauged_river(points[1..], level)
}

test "any two rivers give the same finding from either bank, and it's drawn on the later tape" (
  earlier_points: Points,
  later_points: Points,
  rise: i8,
) {
  earlier = gauged_river(earlier_points, 1)
  now = gauged_river(later_points, FineMeters.units(1000 + Int(rise)))
  from_left = compare(earlier, now, 23.45)
  for other_earlier in [earlier, from_right_bank(earlier, 23.45)] {
    expect compare(other_earlier, now, 23.45).bed == from_left.bed
    from_right = compare(other_earlier, from_right_bank(now, 23.45), 23.45)
    expect from_right.verdict == from_left.verdict
    expect from_right.before == from_left.before.turned(23.45)
    expect from_right.bed.points.reversed().map(it => (23.45 - it.tape, it.before, it.after))
      == from_left.bed.points.map(it => (it.tape, it.before, it.after))
  }
}

test "any river that's measured again unchanged is steady, if it can be lined up" (
  points: Points,
  level: Level,
) {
  earlier = gauged_river(points, level)
  turned = from_right_bank(earlier, 23.45)
  for now in [earlier, turned] { expect compare(earlier, now, 23.45).verdict == :steady }
  expect compare(earlier, earlier, none).verdict == :steady
  expect compare(earlier, turned, none).verdict == :not_lined_up
}
