import json
import random
import test_tabs { BrowserTab, css, open_tab }
import ../pages {
  add_edge, add_site, add_vertical, back_up, change_detail, choose_site, column_shown,
  delete_open_visit, detail_shown, open_site, open_visit, restore, site_shown, stored_book,
  visit_shown,
}
import ../rules/helpers { monthly }
import ../rules/logbook { Site }

with test_tabs

fn save_untouched(tab: BrowserTab, is_details: Bool) {
  tab.click(if is_details { "Edit details" } else { "Edit the reading at 4.00 m" })
  tab.click(if is_details { "Save details" } else { "Save" })
}

test "Undo and Redo open the visit that they change, though another was saved untouched" {
  is_details = each(true, false)
  tab = open_site(monthly([1, 1]))
  add_vertical(tab, "3.5", "1", "30")
  for (button, has_vertical) in [("Undo", false), ("Redo", true)] {
    open_visit(tab, "Jan 1, 2026")
    save_untouched(tab, is_details)
    tab.click(button)
    expect visit_shown(tab) == "Feb 1, 2026"
    expect column_shown(tab, "tape").has("3.50") == has_vertical
  }
}

type Work = add_reading | write_note | save_details | save_reading | delete | undo | redo

const month_names: List<Text> = ["Jan", "Feb", "Mar"]

fn undo_state(tab: BrowserTab) -> (Bool, Bool, Text?) {
  (tab.is_enabled("Undo"), tab.is_enabled("Redo"), tab.stored(:unsent, "logbook"))
}

// Presses Undo or Redo, if it's enabled, and expects whatever visit that changed to be open.
fn step_in_sight(tab: BrowserTab, button: Str) {
  if tab.is_disabled(button) { return }
  before = stored_book(tab)
  tab.click(button)
  for visit in stored_book(tab).sites[0].visits.filter(it => before.visit(it.id) != it) {
    expect visit_shown(tab) == "{month_names[visit.date.month - 1]} 1, 2026"
  }
}

test "whatever was done before, Undo and Redo change no visit out of sight" {
  set_time_limit(2m)
  tab = open_site(monthly([1, 1, 1]))
  var generator = random.new(each(0..8))
  for i in 0..12 {
    work = Work.all[generator.below(Work.all.size)]
    visits = stored_book(tab).sites[0].visits
    open_visit(tab, "{month_names[visits[generator.below(visits.size)].date.month - 1]} 1, 2026")
    match work {
      :add_reading => add_vertical(tab, "3.{i + 11}", "1", "30")
      :write_note => change_detail(tab, "Note", "Step {i}")
      :save_details | :save_reading => {
        before = undo_state(tab)
        save_untouched(tab, work == :save_details)
        expect undo_state(tab) == before
      }
      :delete => if visits.size > 1 { delete_open_visit(tab) }
      :undo => step_in_sight(tab, "Undo")
      :redo => step_in_sight(tab, "Redo")
    }
  }

  for button in ["Undo", "Redo"] {
    while tab.is_enabled(button) { step_in_sight(tab, button) }
  }
}

test "an untouched save in another tab doesn't end Undo's history" {
  tab = open_site(monthly([1, 1]))
  add_vertical(tab, "3.5", "1", "30")
  other = open_tab("/")
  open_visit(other, "Jan 1, 2026")
  save_untouched(other, each(true, false))
  expect tab.is_enabled("Undo")
}

test "Undo and Redo open a site whose distance they change, when a restore brought only that" {
  tab = open_site(monthly([1]))
  var backup = stored_book(tab)
  backup.describe_site(1, "Mill Brook", 8)
  add_site(tab, "Ford")
  restore(tab, json.encode(backup).bytes)
  for (button, span) in [("Undo", ""), ("Redo", "8.00")] {
    choose_site(tab, "Ford")
    tab.click(button)
    expect site_shown(tab) == "Mill Brook"
    expect detail_shown(tab, "Marker to marker, m") == span
  }
}

test "after a failed save, Undo's history ends when another tab saves, and the readings stay" {
  tab = open_site(monthly([1]))
  tab.set_storage_full(true)
  add_vertical(tab, "3.5", "1", "30")
  tab.set_storage_full(false)
  other = open_tab("/")
  add_site(other, "Birch")
  add_edge(other, "0")
  add_vertical(other, "1", "1", "30")

  expect tab.is_disabled("Undo") and tab.is_disabled("Redo")
  for keys in ["ctrl+z", "ctrl+shift+z"] {
    tab.press_in("Edit details", keys)
    expect column_shown(tab, "tape").has("3.50") and tab.count(css(".alert.danger")) == 1
  }

  expect back_up(tab).contains(`"tape":3.50`)
  fresh = open_tab("/")
  expect site_shown(fresh) == "Birch" and column_shown(fresh, "tape") == ["0.00", "1.00"]
}

test "whatever a tab did before and does afterward, it never erases another tab's work" {
  set_time_limit(2m)
  tab = open_site(monthly([1]))
  add_vertical(tab, "3.1", "1", "30")
  tab.set_storage_full(true)
  match each("nothing", "a reading", "Undo") {
    "nothing" => {}
    "a reading" => add_vertical(tab, "3.2", "1", "30")
    else => tab.click("Undo")
  }

  tab.set_storage_full(false)
  var book = stored_book(tab)
  _ = book.add_site(Site { id: 0, name: "Birch", visits: monthly([2]) })
  is_heard = each(true, false)
  tab.store(:unsent, "logbook", json.encode(book), is_heard: is_heard)
  if is_heard { expect tab.is_disabled("Undo") and tab.is_disabled("Redo") }

  // A frozen tab only finds out when it next acts, and any of these may come first.
  first = each("ctrl+z", "ctrl+shift+z", "add")
  for i, step in [first, "ctrl+z", "add", "ctrl+z", "ctrl+z", "ctrl+shift+z"] {
    from_before = column_shown(tab, "tape").filter(tape => tape.starts_with("3."))
    if step == "add" {
      add_vertical(tab, "4.{i + 1}", "1", "30")
    } else {
      tab.press_in("Edit details", step)
    }

    expect stored_book(tab).sites.get(1) == book.sites[1]
    expect column_shown(tab, "tape").filter(tape => tape.starts_with("3.")) == from_before
  }
}

test "with no other tab, a change that couldn't be saved can still be undone and redone" {
  tab = open_site(monthly([1]))
  tab.set_storage_full(true)
  add_vertical(tab, "3.5", "1", "30")
  tab.click("Undo")
  expect not column_shown(tab, "tape").has("3.50")
  tab.set_storage_full(false)
  tab.click("Redo")
  expect tab.count(css(".alert.danger")) == 0
  expect column_shown(open_tab("/"), "tape").has("3.50")
}

test "an untouched save doesn't pass off an unsaved reading as saved, or drop it" {
  tab = open_site(monthly([1]))
  tab.set_storage_full(true)
  add_vertical(tab, "3.5", "1", "30")
  has_other_saved = each(false, true)
  if has_other_saved {
    tab.set_storage_full(false)
    add_site(open_tab("/"), "Birch")
  }

  for is_details in [true, false] { save_untouched(tab, is_details) }
  expect column_shown(tab, "tape").has("3.50") and tab.count(css(".alert.danger")) == 1
  expect tab.is_disabled("Undo") == has_other_saved
  expect stored_book(tab).sites.size == 1 + Int(has_other_saved)
}
