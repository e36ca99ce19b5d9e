// The page's state: the saved logbook, and which of its visits is open.
import storage
import ./rules/example { example_logbook }
import ./rules/logbook { Logbook, Site, Visit }

// A measurement can't be taken again, so it's kept where it outlasts a crash of the browser.
live saved = storage.slot("logbook", example_logbook(), area: :unsent)

pub live book: Logbook = @saved.value

var chosen_id: Int? = @saved.value.last_changed

// If the chosen visit has gone, another one is open in its place.
pub live open: (Site, Visit)? = find(@book, @chosen_id)

fn find(logbook: Logbook, visit_id: Int?) -> (Site, Visit)? {
  if visit_id is some(id) and logbook.site_of(id) is some(site) {
    return (site, try logbook.visit(id))
  }

  site = try logbook.sites.last()
  (site, try site.newest_first().first())
}

pub fn change_open_visit<R: Owned, E>(make_change: pure fn(edit Visit) -> R fails E) -> R? fails E {
  id = (try @open).1.id
  @saved.change(it => {
    outcome = make_change(edit try it.visit(id))
    it.last_changed = id
    some(outcome)
  })
}
