import ./example { example_logbook }
import ./helpers { flume, flume_visit, four_months, visit_on, without_a_speed }
import ./logbook { Role }
import ./section { Section }
import ./units { Speed }

fn site_of(visits: List<Visit>) -> Site { Site { id: 0, name: "Flume", visits } }

// The rated flow, the departure, the shift and the badge, after the four months and these others.
fn figures(visit: Visit, others: List<Visit> = []) -> Text {
  site = site_of(four_months() + others + [visit])
  found = assess(visit, Rating.on(site, visit.date).fit.curve())
  [
    found.rated?.to_fixed(3),
    found.departure.map(it => (it + 0.0).to_fixed(1)),
    found.shift.map(it => (it + 0.0).to_fixed(0)),
    found.standing.map(it => Text(it.label)),
  ]
    .map(part => part else "-")
    .join(" ")
}

test "an unfinished visit has a rated flow, and nothing else" {
  may = flume_visit(5, 0.6, 0.6)
  expect figures(Visit { ..may, section: Section() }) == "0.360 - - -"
  expect figures(without_a_speed(may)) == "0.360 - - -"
  expect figures(Visit { ..may, level: none }) == "- - - -"
}

test "a visit is off the rating once its departure is over 8.0%" {
  speeds: List<Speed> = [0.6, 0.5, 0.648, 0.649, 0.552, 0.551, 0, -0.6]
  expect speeds.map(speed => figures(flume_visit(5, 0.6, speed))) == [
    "0.360 0.0 0 On the rating",
    "0.360 -16.7 -26 Off the rating",
    "0.360 8.0 12 On the rating",
    "0.360 8.2 12 Off the rating",
    "0.360 -8.0 -12 On the rating",
    "0.360 -8.2 -13 Off the rating",
    "0.360 -100.0 - Off the rating",
    "0.360 -200.0 - Off the rating",
  ]
}

test "on or off the rating goes by the departure as it's shown" {
  // The rated flow at 0.8 m is 1 m³/s, and these carry 1.0804, 1.0805 and 0.9195 m³/s.
  visits = [flume(0.04, 0.04, 2.701), flume(0.05, 0.05, 2.161), flume(0.05, 0.05, 1.839)].map(
    section => visit_on("2026-05-01", section, level: 0.8)
  )
  expect visits.map(visit => figures(visit)) == [
    "1.000 8.0 20 On the rating",
    "1.000 8.1 20 Off the rating",
    "1.000 -8.1 -21 Off the rating",
  ]
}

test "a level that isn't covered has no figures, though a shift may reach past the range" {
  expect figures(flume_visit(5, 1, 1.96)) == "1.960 0.0 0 On the rating"
  expect figures(flume_visit(5, 1, 4)) == "1.960 104.1 300 Off the rating"
  expect figures(flume_visit(5, each(1.01, 0.39), 1.96)) == "- - - Outside the rating"
  expect figures(without_a_speed(flume_visit(5, 1.01, 1.96))) == "- - - Outside the rating"
}

test "a visit's role changes the ratings of later days, and not its own day's" {
  (role, in_june): (Role, Str) = each(
    (:in_rating, "0.331 8.7 13 Off the rating"),
    (:left_out, "0.360 0.0 0 On the rating"),
    (:new_start, "- - - -"),
  )
  (may, june) = (Visit { ..flume_visit(5, 0.6, 0.5), role }, flume_visit(6, 0.6, 0.6))
  expect figures(june, others: [may]) == in_june
  expect figures(may, others: [june]) == "0.360 -16.7 -26 Off the rating"
  expect figures(Visit { ..flume_visit(5, 0.6, 0.5), id: 7 }, others: [may, june])
    == "0.360 -16.7 -26 Off the rating"
}

fn rated_ids(visits: List<Visit>) -> List<Int> {
  Rating.of(site_of(visits)).visits.map(it => it.visit.id)
}

test "a visit with no level, no total or no forward flow isn't in a rating" {
  may = flume_visit(5, 0.6, 0.5)
  other = each(
    Visit { ..may, level: none },
    without_a_speed(may),
    flume_visit(5, 0.6, 0),
    flume_visit(5, 0.6, -0.5),
  )
  expect rated_ids([other].list() + four_months()) == [4, 3, 2, 1]
}

test "the latest start ends the rating before it, even if it's unfinished" {
  var visits = four_months()
  visits[0].role = :new_start
  visits[2].role = :new_start
  expect rated_ids(visits) == [4, 3]
  visits[2] = without_a_speed(visits[2])
  expect rated_ids(visits) == [4]
}

test "on the day of a start, only the visits that were begun before it are ignored" {
  may = flume_visit(5, 0.6, 0.5)
  day = [Visit { ..may, id: 7 }, Visit { ..may, id: 6, role: :new_start }, may]
  expect rated_ids(four_months() + day) == [5, 6]
}

type Month = Int where 5 <= it <= 12

test "nothing from a visit's own day or later changes its rating" (later: List<(Month, Role, i8)>) {
  others = later.map(((month, role, speed)) => Visit {
    ..flume_visit(month, 1.2, Speed.units(Int(speed))),
    role,
  })

  day = flume_visit(5, 0.6, 0.5).date
  expect Rating.on(site_of(others + four_months()), day) == Rating.of(site_of(four_months()))
}

test "the example's flood has put it off the rating" {
  site = example_logbook().sites[0]
  october = site.newest_first()[0]
  found = assess(october, Rating.on(site, october.date).fit.curve())
  expect found.rated?.to_fixed(2) == "7.86" and found.shift == -94.0
  expect found.standing == :off_rating
}
