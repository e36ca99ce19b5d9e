import ./helpers { braided, visit_on }
import ./section { Reading }

test "a visit with a missing speed or no level is never compared" {
  var unfinished = braided()
  unfinished.add(Reading { tape: 3, depth: 1 })
  expect Gauged.of(visit_on("2026-06-01", unfinished)) is none
  expect Gauged.of(visit_on("2026-06-01", braided(), level: none)) is none
}
