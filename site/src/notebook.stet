// The page's state: the saved logbook, and which of its visits is open.
import storage
import extra/undo { History }
import widgets/toasts
import ./rules/logbook { Logbook, Site, Visit }
import ./rules/versions { going_back_to, visit_changed_since }
import ./stored_logbook { stored_logbook }

var history = History<Logbook>.new(max_steps: 100)

pub live can_undo = @history.can_undo()
pub live can_redo = @history.can_redo()

// Once another tab has saved, undoing would erase its work.
live saved = stored_logbook(on.outside_change: @history.clear())

pub live book = @saved.book
pub live has_save_failed = @saved.has_failed

pub var was_unreadable_at_opening = @saved.is_unreadable

pub fn unreadable_text() -> Text? { @saved.unreadable_text() }

// A tab comes back to its own visit after a reload, and a new tab opens the one last changed.
live remembered_id = storage.slot<Int?>("open-visit", none, area: :tab, shows_notice: false)

var chosen_id: Int? = @remembered_id.value

// If the chosen visit has gone, another one is open in its place.
pub live open: (Site, Visit)? =
  find(@book, @chosen_id) else find(@book, @book.last_changed) else newest(@book)

pub live open_id: Int? = @open?.1.id

// Whichever visit is open counts as chosen, so that it doesn't follow another tab's changes.
task stay_on_open_visit {
  restart on @open_id

  @chosen_id = @open_id
  @remembered_id.set(@open_id)
}

fn find(logbook: Logbook, visit_id: Int?) -> (Site, Visit)? {
  id = try visit_id
  (try logbook.site_of(id), try logbook.visit(id))
}

fn newest(logbook: Logbook) -> (Site, Visit)? {
  site = try logbook.sites.last()
  (site, try site.newest_first().first())
}

pub fn open_visit(id: Int) { @chosen_id = id }

pub fn open_site(site: Site) { @chosen_id = site.newest_first().first()?.id }

// The closure returns the id of the visit that it worked in, if any. That one is noted as the last
// changed, and is opened unless it has been deleted.
pub fn change<E>(make_change: pure fn(edit Logbook) -> Int? fails E) fails E {
  @saved.catch_up()
  before = copy @book
  changed_id = @saved.change(it => {
    id = make_change(edit it)
    if it.sites != before.sites { it.last_changed = id else it.last_changed }
    id
  })

  @chosen_id = changed_id else @chosen_id
  if @book.sites != before.sites { @history.record(before) }
}

pub fn undo() {
  @saved.catch_up()
  var earlier = copy @book
  if @history.undo(edit earlier) { go_to_version(earlier, @book.last_changed) }
}

pub fn redo() {
  @saved.catch_up()
  var later = copy @book
  if @history.redo(edit later) { go_to_version(later, later.last_changed) }
}

// `worked_in` is the visit in which the step was first taken.
fn go_to_version(version: Logbook, worked_in: Int?) {
  @chosen_id = visit_changed_since(version, @book, worked_in) else worked_in
  @saved.change(it => it = going_back_to(version, it))
}

// If the visit has gone, this says so and returns false. Another visit is then the open one.
pub fn change_open_visit<E>(make_change: pure fn(edit Visit) fails E) -> Bool fails E {
  id = @open_id else return false
  change(it => {
    var visit = copy try it.visit(id)
    make_change(edit visit)
    it.replace_visit(visit)
    id
  })

  if @book.visit(id) is not none { return true }
  toasts.show("That visit has been deleted in another tab.", kind: :warning)
  false
}
