// A site's rating, and how a visit stands against it.
import time
import ./curve { Curve, Fit, Sample, fit_curve }
import ./gauged { Gauged, gauged_visits, is_newest_first }
import ./logbook { Site, Visit }

// The visits are newest first. `started` is the day of the latest start, if there's been one.
pub data Rating { started: time.Date?, visits: List<Gauged>, fit: Fit }

spec fn begun_at(visit: Visit, all: [Visit]) -> Int {
  all.find_where(it => it.id == visit.id) else all.size
}

// This shares no helper with the code that picks the visits, so that a slip shows.
spec fn is_rated(visit: Visit, all: [Visit]) -> Bool {
  visit.role != :left_out
    and visit.level is not none
    and visit.flow() is some(total)
    and total > 0
    and every start in all {
      start.role != :new_start
        or start.date < visit.date
        or (start.date == visit.date and begun_at(start, all) <= begun_at(visit, all))
    }
}

// The rating that a visit after all of these would have.
pub fn Rating.of(site: Site) -> Rating {
  claim every it in result.visits {
    site.visits.has(it.visit) and is_rated(it.visit, site.visits) and Gauged.of(it.visit) == it
  }

  claim every visit in site.visits {
    if is_rated(visit, site.visits) {
      any it in result.visits { it.visit == visit }
    }
  }

  claim is_newest_first(result.visits, site)
  claim identical(result.fit, fit_curve(samples(result.visits)))

  newest_first = site.newest_first()
  start: read Visit? = newest_first.first_where(visit => visit.role == :new_start)
  visits = gauged_visits(site).filter(it => {
    is_superseded = start is some(latest) and site.is_before(it.visit, latest)
    it.flow > 0 and it.visit.role != :left_out and not is_superseded
  })

  Rating { started: start?.date, fit: fit_curve(samples(visits)), visits }
}

fn samples(visits: [Gauged]) -> List<Sample> {
  claim result.size == visits.size
  claim every i, it in visits { result[i].level == it.level and result[i].flow == it.flow }

  visits.map(it => Sample { level: it.level, flow: it.flow })
}

// The rating that judges a visit on this day.
pub fn Rating.on(site: Site, day: time.Date) -> Rating {
  // A curve is only bent by finished measurements, from earlier days.
  claim every it in result.visits { it.visit.date < day and it.visit.flow() == it.flow }

  // And it has just the visits that count among those.
  spec earlier = site.visits.filter(visit => visit.date < day)
  claim every it in result.visits { earlier.has(it.visit) and is_rated(it.visit, earlier) }
  claim every visit in earlier {
    if is_rated(visit, earlier) {
      any it in result.visits { it.visit == visit }
    }
  }

  Rating.of(site.before(day))
}

// Whatever is added, changed or deleted on a day or after it, that day's rating stays the same.
pub proof fn later_visits_change_no_rating(site: Site, changed: List<Visit>, day: time.Date) {
  require changed.filter(it => it.date < day) == site.visits.filter(it => it.date < day)

  claim if Rating.on(site, day) returns one
      and Rating.on(Site { ..site, visits: changed }, day) returns other {
    identical(one, other)
  }
}

pub table Standing | label: Str {
  on_rating        | "On the rating"
  off_rating       | "Off the rating"
  outside          | "Outside the rating"
}

// The rated flow is in m³/s. The departure, in percent, and the shift, in millimeters, are rounded
// as they're shown.
pub data Assessment {
  rated: F64? = none,
  departure: F64? = none,
  shift: F64? = none,
  standing: Standing? = none,
}

pub fn assess(visit: Visit, curve: Curve?) -> Assessment {
  spec is_covered = curve is some(it) and visit.level is some(at) and it.lowest <= at <= it.highest
  claim (result.rated is not none) == is_covered
  claim (result.departure is not none) == (is_covered and visit.flow() is not none)
  claim (result.shift is not none) == (is_covered and visit.flow() is some(total) and total > 0)
  claim (result.standing == :outside)
    == (curve is not none and visit.level is not none and not is_covered)
  claim (result.standing == :off_rating) == (result.departure is some(it) and it.abs() > 8.0)
  claim (result.standing == :on_rating) == (result.departure is some(it) and not it.abs() > 8.0)

  // An unfinished measurement is never called on or off the rating.
  claim if visit.flow() is none { result.standing is none | some(:outside) }

  (some(known), some(level)) = (curve, visit.level) else return Assessment {}
  rated = known.flow_at(level) else return Assessment { standing: :outside }
  total = visit.flow() else return Assessment { rated }
  departure = nearest_whole((F64(total) - rated) / rated * 1000.0) / 10.0
  Assessment {
    rated,
    departure,
    shift: known.rise_to(total, level).map(meters => nearest_whole(meters * 1000.0)),
    standing: if departure.abs() > 8.0 { :off_rating } else { :on_rating },
  }
}

// A half goes away from zero, even if the fit's own rounding has left it a hair short.
fn nearest_whole(number: F64) -> F64 { number.round_to(6).round() }
