// The page's state: the saved logbook, and which of its visits is open.
import storage
import extra/undo { History }
import widgets/toasts
import ./rules/example { example_logbook }
import ./rules/logbook { Logbook, Site, Visit, read_logbook }
import ./rules/versions { going_back_to, visit_changed_since }

// This is cleared when another tab saves, since undoing would then erase that tab's work.
var history = History<Logbook>.new(max_steps: 100)

pub live can_undo = @history.can_undo()
pub live can_redo = @history.can_redo()

// A measurement can't be taken again, so it's kept where it outlasts a crash of the browser.
live saved = storage.slot(
  "logbook",
  example_logbook(),
  from_text: read_logbook,
  area: :unsent,
  shows_notice: false,
  on.outside_change: @history.clear(),
)

// After a failed save the slot keeps its own value, and no longer reports other tabs' saves.
live other_tabs = storage.watch("logbook", on.outside_change: catch_up())

// What was stored when this tab last looked or saved.
var seen_text = stored_text()

fn stored_text() -> Text? { Storage.get(:unsent, "logbook") }

pub live book: Logbook = @saved.value
pub live has_save_failed = @saved.has_failed

pub var was_unreadable_at_opening = @saved.is_unreadable

// The latest logbook that couldn't be read. The slot moves it aside when it next saves.
pub fn unreadable_text() -> Text? {
  Storage.get(:unsent, if @saved.is_unreadable { "logbook" } else { "logbook.unread" })
}

// A tab comes back to its own visit after a reload, and a new tab opens the one last changed.
live remembered_id = storage.slot<Int?>("open-visit", none, area: :tab, shows_notice: false)

var chosen_id: Int? = @remembered_id.value

// If the chosen visit has gone, another one is open in its place.
pub live open: (Site, Visit)? =
  find(@book, @chosen_id) else find(@book, @book.last_changed) else newest(@book)

pub live open_id: Int? = @open?.1.id

// Whichever visit is open counts as chosen, so that it doesn't follow another tab's changes.
task stay_on_open_visit {
  restart on @open_id

  @chosen_id = @open_id
  @remembered_id.set(@open_id)
}

fn find(logbook: Logbook, visit_id: Int?) -> (Site, Visit)? {
  id = try visit_id
  (try logbook.site_of(id), try logbook.visit(id))
}

fn newest(logbook: Logbook) -> (Site, Visit)? {
  site = try logbook.sites.last()
  (site, try site.newest_first().first())
}

pub fn open_visit(id: Int) { @chosen_id = id }

pub fn open_site(site: Site) { @chosen_id = site.newest_first().first()?.id }

// A tab that was frozen may not have heard what another one saved. A backup would then lack that,
// and Undo would erase it.
fn catch_up() {
  @saved.read_again()
  if replace(edit @seen_text, stored_text()) != @seen_text { @history.clear() }
}

task catch_up_on_waking {
  loop {
    await Window.wait_for(["visibilitychange", "pageshow", "focus"])
    catch_up()
  }
}

// The closure returns the id of the visit that it added or changed, and that one is opened.
pub fn change<E>(make_change: pure fn(edit Logbook) -> Int? fails E) fails E {
  catch_up()
  before = copy @book
  changed_id = @saved.change(it => {
    id = make_change(edit it)
    if it.sites != before.sites { it.last_changed = id else it.last_changed }
    id
  })

  @seen_text = stored_text()
  @chosen_id = changed_id else @chosen_id
  if @book.sites != before.sites { @history.record(before) }
}

pub fn undo() {
  catch_up()
  var earlier = copy @book
  if @history.undo(edit earlier) { restore(earlier, @book.last_changed) }
}

pub fn redo() {
  catch_up()
  var later = copy @book
  if @history.redo(edit later) { restore(later, later.last_changed) }
}

// `worked_in` is the visit in which the step was first taken.
fn restore(version: Logbook, worked_in: Int?) {
  @chosen_id = visit_changed_since(version, @book, worked_in) else worked_in

  // Unlike `set`, this won't write over a save that the slot hasn't taken in.
  @saved.change(it => it = going_back_to(version, it))
  @seen_text = stored_text()
}

// If the visit has gone, this says so and returns false. Another visit is then the open one.
pub fn change_open_visit<E>(make_change: pure fn(edit Visit) fails E) -> Bool fails E {
  id = @open_id else return false
  change(it => {
    var visit = copy try it.visit(id)
    make_change(edit visit)
    it.replace_visit(visit)
    id
  })

  if @book.visit(id) is not none { return true }
  toasts.show("That visit has been deleted in another tab.", kind: :warning)
  false
}
