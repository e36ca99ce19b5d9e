// What Undo and Redo need to go from one version of the logbook to another.
import ./logbook { Logbook }

// An id is never given out twice, or a new visit could get an undone one's half-typed reading.
pub fn going_back_to(version: Logbook, now: Logbook) -> Logbook {
  claim result.sites == version.sites and result.next_id >= now.next_id

  var book = copy version
  book.skip_to_id(now.next_id)
  book
}

// A visit to open that shows how the logbook differs from another version. If several would, it's
// the preferred one. There's none if the only difference is that something has gone.
pub fn visit_changed_since(book: Logbook, other: Logbook, preferred: Int?) -> Int? {
  // If any visit is new or has changed, it's one of those.
  claim every site in book.sites {
    every visit in site.visits {
      other.visit(visit.id) == visit
        or (result is some(id) and book.visit(id) is some(shown) and other.visit(id) != shown)
    }
  }

  var changed = book.sites.flat_map(site => site.visits.filter(it => other.visit(it.id) != it))
  if changed.is_empty() {
    changed = book.sites
      .filter(
        site => other.sites.any(
          it => it.id == site.id and (it.name, it.span) != (site.name, site.span)
        )
      )
      .flat_map(site => site.visits)
  }

  if changed.any(it => it.id == preferred) { preferred } else { changed.last()?.id }
}
