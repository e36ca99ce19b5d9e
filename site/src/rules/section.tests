import json
import ./helpers { braided, edge, section_of, vertical, wall }

test "readings are kept in order along the tape" {
  section = section_of([edge(5), edge(1), vertical(3, 1, 1)])
  expect section.readings.map(reading => "{reading.tape}") == ["1.00", "3.00", "5.00"]
}

test "a second reading at the same place is refused" {
  var section = section_of([vertical(3, 1, 1)])
  expect not section.add(edge(3))
  expect section.readings == [vertical(3, 1, 1)]
}

test "the wetted width leaves out an island" {
  expect braided().overall_width() == 10.5
  expect braided().dry_width() == 2
  expect braided().wetted_width() == 8.5
  expect Section().wetted_width() == 0
}

test "a pier is dry ground between two walls" {
  section = section_of([
    edge(0), vertical(2, 1, 1), wall(4, 1, none), wall(5, 1, none), vertical(6, 1, 1), edge(8),
  ])
  expect section.wetted_width() == 7
}

test "saved readings that are out of order aren't read" {
  expect json.try_decode<Section>(`{"readings":[{"tape":1,"depth":0},{"tape":2,"depth":0}]}`)
    is not none
  expect json.try_decode<Section>(`{"readings":[{"tape":2,"depth":0},{"tape":1,"depth":0}]}`)
    is none
}
