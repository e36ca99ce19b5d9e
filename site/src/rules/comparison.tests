import ./example { example_logbook }
import ./helpers { braided, edge, flume, section_of, vertical, visit_on }
import ./section { Reading, Section }

fn gauged(section: Section, level: Level = 1, date: Str = "2026-06-01", id: Int = 0) -> Gauged {
  Gauged.of(visit_on(date, section, level: level, id: id)) else panic("the section is finished")
}

fn against_flat_bed(section: Section, level: Level = 1) -> Comparison {
  compare(gauged(flume(1, 1, 1)), gauged(section, level: level), none)
}

test "only earlier visits within the tolerance are similar" {
  now = gauged(braided(), id: 5)
  all = [
    gauged(braided(), date: "2026-06-02", id: 1),
    gauged(braided(), id: 6),
    now,
    gauged(braided(), id: 4),
    gauged(braided(), level: 1.101, date: "2026-05-01", id: 7),
    gauged(braided(), level: 0.9, date: "2026-04-01", id: 8),
  ]
  expect similar_and_earlier(all, now, 0.1).map(found => found.visit.id) == [4, 8]
}

test "a visit with a missing speed or no level is never compared" {
  var unfinished = braided()
  unfinished.add(Reading { tape: 3, depth: 1 })
  expect Gauged.of(visit_on("2026-06-01", unfinished)) is none
  expect Gauged.of(visit_on("2026-06-01", braided(), level: none)) is none
}

test "higher water over the same bed isn't a shift" {
  found = against_flat_bed(flume(1.2, 1.2, 1.129), level: 1.2)
  expect found.expected_flow.is_near(13.551, 0.001)  // 10 × 1.2 to the power of 5/3
  expect found.bed.mean_rise().is_near(0.0, 0.0001) and found.verdict == :steady
}

test "nor is water that has spread up sloping banks" {
  low = section_of([edge(1), vertical(3, 1, 1), edge(5)])
  high = section_of([edge(0), vertical(3, 1.5, 1), edge(6)])
  change = compare(gauged(low), gauged(high, level: 1.5), none).bed
  expect change.fill < 0.0001 and change.scour < 0.0001
}

test "a bed that has risen or fallen is told apart from a change of level" {
  filled = against_flat_bed(flume(1, 1, 1), level: 1.1)
  expect filled.bed.mean_rise().is_near(0.1, 0.0001) and filled.verdict == :filled
  scoured = against_flat_bed(flume(1.2, 1.2, 1))
  expect scoured.bed.mean_rise().is_near(-0.2, 0.0001) and scoured.verdict == :scoured
  expect (scoured.flow_change else 0.0).is_near(0.2, 0.0001)
  expect against_flat_bed(flume(0.96, 0.96, 1)).verdict == :steady
}

test "a bed that has tilted is reshaped, though its mean is the same" {
  found = against_flat_bed(flume(0.6, 1.4, 1))
  expect found.bed.fill.is_near(0.1, 0.001) and found.bed.scour.is_near(0.1, 0.001)
  expect found.verdict == :reshaped
}

test "a flow can change over a steady bed" {
  expect against_flat_bed(flume(1, 1, 0.91)).verdict == :flow_changed
  expect against_flat_bed(flume(1, 1, 0.93)).verdict == :steady
}

test "a visit from the opposite bank lines up, with or without the markers' distance" {
  span: Tape? = each(some(15), none)
  var turned = gauged(braided())
  turned.visit.turn_tape_around(15)
  found = compare(turned, gauged(braided()), span)
  expect found.bed.fill < 0.0001 and found.bed.scour < 0.0001
  expect found.is_roughly_aligned == (span is none)
}

test "a channel that stood still has no percentage, but its change is noticed" {
  found = compare(gauged(flume(1, 1, 0)), gauged(flume(1, 1, 1)), none)
  expect found.flow_change is none and found.verdict == :flow_changed
}

test "slack shallows don't change how a flow is scaled" {
  marshy = section_of([edge(0), vertical(9, 0.1, 0), vertical(10, 1, 1), edge(11)])
  expect gauged(marshy).flow_at(1.2).is_near(1.355, 0.001)
}

test "the example's flood is found, and nothing before it, even at the widest tolerance" {
  site = example_logbook().sites[0]
  verdicts =
    gauged_visits(site).map(now => compare_with_earlier(site, now, 0.3).map(it => it.verdict))
  expect verdicts == [[:filled, :filled, :filled], [:steady], [:steady], [:steady], []]
}
