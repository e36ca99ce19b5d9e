// The logbook as the browser keeps it, where every tab can change it.
import storage
import ./rules/example { example_logbook }
import ./rules/logbook { Logbook, read_logbook }

fn stored_text() -> Text? { Storage.get(:unsent, "logbook") }

// `on.outside_change` runs when what's stored is found to be other than this tab left it. The
// slot's own handler won't do, since after a failed save it no longer reports other tabs' saves.
pub helper stored_logbook(on.outside_change) {
  // A measurement can't be taken again, so it's kept where it outlasts a crash of the browser.
  live slot = storage.slot(
    "logbook",
    example_logbook(),
    from_text: read_logbook,
    area: :unsent,
    shows_notice: false,
  )

  live other_tabs = storage.watch("logbook", on.outside_change: catch_up())

  // What was stored when this tab last looked or saved.
  var seen_text = stored_text()

  pub live book: Logbook = @slot.value
  pub live has_failed = @slot.has_failed
  pub live is_unreadable = @slot.is_unreadable

  // This is the only way to write. Unlike the slot's `set`, it won't write over a save that the
  // slot hasn't taken in.
  pub fn change<R: Owned, E>(make_change: pure fn(edit Logbook) -> R fails E) -> R fails E {
    answer = @slot.change(make_change)
    @seen_text = stored_text()
    answer
  }

  // A tab that was frozen may not have heard what another one saved. A backup would then lack that,
  // and Undo would erase it.
  pub fn catch_up() {
    @slot.read_again()
    text = stored_text()
    if text == @seen_text { return }
    @seen_text = text
    on.outside_change()
  }

  task catch_up_on_waking {
    loop {
      await Window.wait_for(["visibilitychange", "pageshow", "focus"])
      catch_up()
    }
  }

  // The latest logbook that couldn't be read. The slot moves it aside when it next saves.
  pub fn unreadable_text() -> Text? {
    Storage.get(:unsent, if @slot.is_unreadable { "logbook" } else { "logbook.unread" })
  }
}
