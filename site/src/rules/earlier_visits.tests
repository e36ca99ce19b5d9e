import ./comparison { Verdict }
import ./example { example_logbook }
import ./helpers { braided, channel, flume, gauged, monthly, visit_on }
import ./logbook { Visit }
import ./rating { Rating }

test "only earlier visits within the tolerance are similar" {
  now = gauged(braided(), id: 5)
  all = [
    gauged(braided(), date: "2026-06-02", id: 1),
    gauged(braided(), id: 6),
    now,
    gauged(braided(), id: 4),
    gauged(braided(), level: 1.101, date: "2026-05-01", id: 7),
    gauged(braided(), level: 0.9, date: "2026-04-01", id: 8),
  ]
  site = Site { id: 0, name: "Mill Brook", visits: all.map(it => it.visit) }
  expect similar_and_earlier(site, now, 0.1).map(found => found.visit.id) == [6, 8]
}

test "the example's flood is found, and nothing before it, even at the widest tolerance" {
  site = example_logbook().sites[0]
  verdicts = gauged_visits(site).map(now => {
    rating = Rating.on(site, now.visit.date).fit.curve()
    compare_with_earlier(site, now, 0.3, rating).map(it => it.verdict)
  })

  expect verdicts == [[:filled, :filled, :filled], [:steady], [:steady], [:steady], []]
}

// The month of the visit that leads for the last of these, and what was found since.
fn lead_of(visits: List<Visit>) -> (Int, Verdict) {
  site = Site { id: 0, name: "Mill Brook", visits }
  now = gauged_visits(site)[0]
  lead = leading(compare_with_earlier(site, now, 0.1, none), now, none) else panic("one is similar")
  (lead.earlier.visit.date.month, lead.verdict)
}

test "a bed that rises 3 cm a month is found from its third visit on" {
  visits = monthly([1, 0.97, 0.94, 0.91, 0.88, 0.85])
  expect List.filled_by(5, i => lead_of(visits[..i + 2]))
    == [(1, :steady), (1, :filled), (2, :filled), (3, :filled), (4, :filled)]
}

test "a shift since the previous visit leads, whatever came before" {
  expect lead_of(monthly([0.8, 1, 0.9])) == (2, :filled)
}

test "a bed that tilts a little at a time has moved, though the flow changed in the last step" {
  visits = [
    visit_on("2026-01-01", flume(1, 1, 1)),
    visit_on("2026-02-01", flume(0.85, 1.15, 1)),
    visit_on("2026-03-01", flume(0.7, 1.3, 0.8)),
  ]
  expect lead_of(visits[1..]) == (2, :flow_changed) and lead_of(visits) == (1, :reshaped)
}

test "a shift is old news even if its visit's level is far from the previous one's" {
  // The bed was at 0 m on the gauge in January, and has been at 0.2 m since.
  visits = [
    visit_on("2026-01-01", flume(1.1, 1.1, 0), level: 1.1),
    visit_on("2026-02-01", flume(0.7, 0.7, 0), level: 0.9),
    visit_on("2026-03-01", flume(0.8, 0.8, 0), level: 1),
  ]
  expect lead_of(visits) == (2, :steady)
}

test "only the newest visit with a shift is asked whether that's old news" {
  expect lead_of(monthly([1, 1.2, 0.96, 0.92])) == (3, :steady)
}

test "a shift since a visit on the same day doesn't take the lead" {
  again = visit_on("2026-02-01", channel(0.92), id: 2)
  expect lead_of(monthly([0.96, 1]) + [again]) == (1, :steady)
}

test "beds that can't be lined up show no shift, so they hide none since an older visit" {
  var visits = monthly([1, 0.96, 0.92])
  visits[1].tape_from = :right
  expect lead_of(visits[1..]) == (2, :not_lined_up) and lead_of(visits) == (1, :filled)
}
