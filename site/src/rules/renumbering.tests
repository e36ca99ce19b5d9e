import ./helpers { braided, visit_on }

test "turning the tape around renumbers the readings and keeps the flow" {
  var visit = visit_on("2026-03-01", braided())
  site = Site { id: 0, name: "Mill", span: 12, visits: [visit] }
  expect turn_tape_around(edit visit, Site { ..site, span: 11 }, false) fails Refusal.past_marker(
    11.5,
    11,
  )
  turn_tape_around(edit visit, site, false)
  expect visit.tape_from == :right
  expect visit.section.readings[..2].map(reading => "{reading.tape}") == ["0.50", "1.00"]
  expect visit.flow() == 2.1125
}
