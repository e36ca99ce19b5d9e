// Which earlier visits a visit is compared with, and which of those comparisons leads.
import ./comparison { Comparison, compare, shows_shift }
import ./curve { Curve }
import ./gauged { Gauged, gauged_visits, is_newest_first }
import ./logbook { Site }
import ./units { FineMeters, Tape }

pub fn similar_and_earlier(site: Site, now: Gauged, tolerance: FineMeters) -> List<Gauged> {
  spec all = gauged_visits(site)
  claim every found in result {
    all.has(found)
      and found.visit.date <= now.visit.date
      and found.visit != now.visit
      and now.level - tolerance <= found.level <= now.level + tolerance
  }

  claim every other in all {
    if other.visit.date < now.visit.date
        and now.level - tolerance <= other.level <= now.level + tolerance {
      result.has(other)
    }
  }

  claim is_newest_first(result, site)

  gauged_visits(site).filter(
    other => site.is_before(other.visit, now.visit) and (other.level - now.level).abs() <= tolerance
  )
}

// Compares a visit with each similar one before it, newest first.
pub fn compare_with_earlier(
  site: Site,
  now: Gauged,
  tolerance: FineMeters,
  rating: Curve?,
) -> List<Comparison> {
  spec similar = similar_and_earlier(site, now, tolerance)
  claim result.size == similar.size and is_newest_first(similar, site)
  claim every i, earlier in similar {
    result[i].verdict == compare(earlier, now, site.span, rating: rating).verdict
      and result[i].earlier == earlier
  }

  similar_and_earlier(site, now, tolerance)
    .map(earlier => compare(earlier, now, site.span, rating: rating))
}

// Of comparisons that are newest first, the one with the previous visit.
fn since_previous(comparisons: [Comparison], now: Gauged) -> Comparison? {
  claim (result is none) == comparisons.is_empty()
  claim if comparisons.all(it => it.earlier.visit.date >= now.visit.date) {
    identical(result, comparisons.first())
  }

  // A visit on the same day may be a check or a copy of this one, so it never stands in for the
  // latest from an earlier day.
  claim every i, it in comparisons {
    if it.earlier.visit.date < now.visit.date {
      any j in 0..=i {
        comparisons[j].earlier.visit.date < now.visit.date
          and identical(result, some(comparisons[j]))
      }
    }
  }

  comparisons.first_where(it => it.earlier.visit.date < now.visit.date) else comparisons.first()
}

spec fn is_shift_since_earlier_day(found: Comparison, now: Gauged) -> Bool {
  found.earlier.visit.date < now.visit.date and shows_shift(found)
}

// Of comparisons that are newest first, the one that's shown until another is chosen.
pub fn leading(comparisons: [Comparison], now: Gauged, span: Tape?) -> Comparison? {
  claim (result is none) == comparisons.is_empty()

  // The previous visit leads, unless the bed has shifted since an older one and not since it. The
  // newest of those then leads, if the bed hadn't shifted from it by the previous visit.
  claim if since_previous(comparisons, now) is some(previous) {
    if shows_shift(previous) or not comparisons.any(it => is_shift_since_earlier_day(it, now)) {
      identical(result, some(previous))
    } else {
      every i, older in comparisons {
        if is_shift_since_earlier_day(older, now)
            and (every j in 0..i { not is_shift_since_earlier_day(comparisons[j], now) })
            and compare(older.earlier, previous.earlier, span) returns by_then {
          identical(result, some(if shows_shift(by_then) { previous } else { older }))
        }
      }
    }
  }

  // The page never leads with no shift above a table that has one, unless the bed had already
  // shifted by the visit that leads.
  claim if result is some(lead) and not shows_shift(lead) {
    every i, row in comparisons {
      if is_shift_since_earlier_day(row, now) {
        any j in 0..=i {
          is_shift_since_earlier_day(comparisons[j], now)
            and if compare(comparisons[j].earlier, lead.earlier, span) returns by_then {
              shows_shift(by_then)
            }
        }
      }
    }
  }

  // A visit on the same day never leads in place of one from an earlier day.
  claim if result is some(lead) and comparisons.any(it => it.earlier.visit.date < now.visit.date) {
    lead.earlier.visit.date < now.visit.date
  }

  previous = try since_previous(comparisons, now)
  if previous.verdict.is_shift() { return previous }
  older = comparisons.first_where(
    it => it.earlier.visit.date < now.visit.date and it.verdict.is_shift()
  ) else return previous
  is_old_news = compare(older.earlier, previous.earlier, span).verdict.is_shift()
  if is_old_news { previous } else { older }
}
