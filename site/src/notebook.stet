// The page's state: the saved logbook, and which of its visits is open.
import storage
import ./rules/example { example_logbook }
import ./rules/logbook { Logbook, Site, Visit }

// A measurement can't be taken again, so it's kept where it outlasts a crash of the browser.
live saved = storage.slot("logbook", example_logbook(), area: :unsent)

pub live book: Logbook = @saved.value

var chosen_id: Int? = @saved.value.last_changed

// If the chosen visit has gone, another one is open in its place.
pub live open: (Site, Visit)? =
  find(@book, @chosen_id) else find(@book, @book.last_changed) else newest(@book)

fn find(logbook: Logbook, visit_id: Int?) -> (Site, Visit)? {
  id = try visit_id
  (try logbook.site_of(id), try logbook.visit(id))
}

fn newest(logbook: Logbook) -> (Site, Visit)? {
  site = try logbook.sites.last()
  (site, try site.newest_first().first())
}

pub fn open_visit(id: Int) { @chosen_id = id }

pub fn open_site(site: Site) { @chosen_id = site.newest_first().first()?.id }

// The closure returns the id of the visit that it added or changed, and that one is opened.
pub fn change<E>(make_change: pure fn(edit Logbook) -> Int? fails E) fails E {
  @chosen_id = @saved.change(it => {
    it.last_changed = make_change(edit it) else it.last_changed
    it.last_changed
  })
}

pub fn change_open_visit<E>(make_change: pure fn(edit Visit) fails E) fails E {
  id = @open?.1.id else return
  change(it => {
    make_change(edit try it.visit(id))
    id
  })
}
