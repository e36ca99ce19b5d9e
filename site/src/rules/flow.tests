import ./helpers { Point, Small, braided, edge, river_of, section_of, vertical, with_edges_paired }
import ./meter { price_aa }
import ./section { Reading }

test "the total takes away an eddy, and has nothing from an island" {
  // 0.3 + 1.2 + 0.45 + 0.2 - 0.0375
  expect total_flow(braided(), price_aa) == 2.1125
  expect upstream_flow(strips_of(braided(), price_aa)) == 0.0375
}

test "a river that runs backward has a flow below zero" {
  expect total_flow(section_of([edge(0), vertical(1, 2, -0.5), edge(2)]), price_aa) == -1
}

test "there's no total while a speed is missing" {
  var section = braided()
  section.add(Reading { tape: 3, depth: 0.8 })
  expect total_flow(section, price_aa) is none
}

test "there's no total until both banks are in" {
  expect total_flow(Section(), price_aa) is none
  expect total_flow(section_of([edge(0), vertical(1, 1, 1)]), price_aa) is none
  expect total_flow(section_of([vertical(1, 1, 1), edge(2)]), price_aa) is none
}

test "a channel with edges and no verticals isn't taken for dry ground" {
  expect total_flow(section_of([edge(0), edge(5)]), price_aa) is none
  var section = braided()
  section.add(edge(13))
  section.add(edge(15))
  expect total_flow(section, price_aa) is none
}

// Whether someone who wades across gets in or out of the water at each edge, is in it at every
// other reading, has a vertical in each channel, and ends on dry ground.
fn can_be_waded(readings: [Reading]) -> Bool {
  var is_in_water = false, verticals = 0
  for reading in readings {
    if reading.depth > 0 and not reading.is_wall {
      if not is_in_water { return false }
      verticals += 1
    } else {
      if is_in_water and verticals == 0 { return false }
      (is_in_water, verticals) = (not is_in_water, 0)
    }
  }

  not is_in_water
}

// This walks the river a half centimeter at a time, and gives each step to the nearest reading.
fn flow_by_walking(readings: [Reading]) -> Int? {
  var total = 0
  for i in 1..readings.size {
    (before, after) = (readings[i - 1], readings[i])
    if (before.depth == 0 or before.is_wall) and (after.depth == 0 or after.is_wall) { continue }
    for step in before.tape.units * 2..after.tape.units * 2 {
      nearest = if step < before.tape.units + after.tape.units { before } else { after }
      if nearest.depth == 0 { continue }
      :estimated(speed) = nearest.current else return none
      total += 5 * nearest.depth.units * speed.units
    }
  }

  total
}

test "the total matches a walk across the river" (points: [(Small, Point)]) {
  across: List<(Small, Point)> =
    [(0, :dry), (9, :open(9, 9))] + points + [(9, :open(9, 9)), (9, :dry)]
  for section in [river_of(across), river_of(with_edges_paired(across))] {
    walked = if can_be_waded(section.readings) { flow_by_walking(section.readings) } else { none }
    expect total_flow(section, price_aa)?.units == walked
  }
}
