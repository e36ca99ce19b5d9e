// Undo and Redo in one tab. What another tab's saves do to them is in two_tabs.tests.
import json
import random
import test_tabs { BrowserTab, css, open_tab }
import ./pages {
  add_site, add_vertical, change_detail, choose_command, choose_site, column_shown,
  delete_open_visit, detail_shown, flow_shown, open_screen, open_section, open_site, open_visit,
  renumber, restore, save_untouched, site_shown, start_visit, stored_book, visit_shown,
}
import ./rules/helpers { braided, flume, monthly, visit_on }
import ./rules/logbook { Logbook, Site }

with test_tabs

test "a change can be undone and redone, but a refused one is no step" {
  tab = open_section(braided())
  add_vertical(tab, "4", "1", "60")
  expect tab.is_disabled("Undo")
  add_vertical(tab, "3", "1", "60")
  expect flow_shown(tab) == "2.626 m³/s"
  tab.click("Undo")
  expect flow_shown(tab) == "2.113 m³/s"
  tab.press_in("Redo", "ctrl+shift+z")
  expect flow_shown(tab) == "2.626 m³/s"
}

test "visits are deleted until none is left, and Undo brings back the last one" {
  tab = open_site([visit_on("2026-05-01", flume(1, 1, 1)), visit_on("2026-06-01", braided())])
  choose_command(tab, "Delete this visit")
  tab.click("Cancel")
  expect flow_shown(tab) == "2.113 m³/s"
  delete_open_visit(tab)
  expect flow_shown(tab) == "10.000 m³/s"
  delete_open_visit(tab)
  expect tab.is_visible("The logbook is empty")
  tab.click("Undo")
  expect flow_shown(tab) == "10.000 m³/s"
  tab.click("Redo")
  tab.click("Load the example")
  expect site_shown(tab) == "Alder Creek (example)"
}

test "with no other tab, a change that couldn't be saved can still be undone and redone" {
  tab = open_site(monthly([1]))
  tab.set_storage_full(true)
  add_vertical(tab, "3.5", "1", "30")
  tab.click("Undo")
  expect not column_shown(tab, "tape").has("3.50")
  tab.set_storage_full(false)
  tab.click("Redo")
  expect tab.count(css(".alert.danger")) == 0
  expect column_shown(open_tab("/"), "tape").has("3.50")
}

test "a visit that's started after an Undo doesn't get the undone one's half-typed reading" {
  tab = open_section(braided())
  start_visit(tab)
  tab.type("Tape, m", "7.7")
  tab.click("Undo")
  start_visit(tab)
  expect tab.is_visible("No readings yet.") and tab.value("Tape, m") == ""
}

test "an edit that was opened before an Undo can't land in the wrong place" {
  tab = open_site([visit_on("2026-06-01", flume(1, 2, 1))], span: 15)
  renumber(tab)
  tab.click("Edit the reading at 9.00 m")
  tab.click("Undo")
  tab.click("Save")
  expect tab.has_text(css("#reading-problem"), "This reading has changed")
  expect column_shown(tab, "tape") == ["1.00", "6.00", "11.00"]
}

test "an edit that was opened before an Undo can't delete the reading that's in its place now" {
  tab = open_site([visit_on("2026-06-01", flume(1, 2, 1))], span: 12)
  renumber(tab)
  tab.click("Edit the reading at 1.00 m")
  tab.click("Undo")
  tab.click("Delete")
  expect column_shown(tab, "tape") == ["1.00", "6.00", "11.00"]
}

test "Undo and Redo open the visit that they change, though another was saved untouched" {
  is_details = each(true, false)
  tab = open_site(monthly([1, 1]))
  add_vertical(tab, "3.5", "1", "30")
  for (button, has_vertical) in [("Undo", false), ("Redo", true)] {
    open_visit(tab, "Jan 1, 2026")
    save_untouched(tab, is_details)
    tab.click(button)
    expect visit_shown(tab) == "Feb 1, 2026"
    expect column_shown(tab, "tape").has("3.50") == has_vertical
  }
}

test "Undo and Redo open a site whose distance they change, when a restore brought only that" {
  tab = open_site(monthly([1]))
  var backup = stored_book(tab)
  backup.describe_site(1, "Mill Brook", 8)
  add_site(tab, "Ford")
  restore(tab, json.encode(backup).bytes)
  for (button, span) in [("Undo", ""), ("Redo", "8.00")] {
    choose_site(tab, "Ford")
    tab.click(button)
    expect site_shown(tab) == "Mill Brook"
    expect detail_shown(tab, "Marker to marker, m") == span
  }
}

test "a restore opens the last visit that it adds, and Redo opens that again" {
  tab = open_site(monthly([1, 1]))
  var backup = Logbook()
  _ = backup.add_site(Site { id: 0, name: "Birch", visits: monthly([1, 1, 1, 1])[2..] })
  restore(tab, json.encode(backup).bytes)
  expect (site_shown(tab), visit_shown(tab)) == ("Birch", "Apr 1, 2026")
  tab.click("Undo")
  expect (site_shown(tab), visit_shown(tab)) == ("Mill Brook", "Feb 1, 2026")
  expect stored_book(tab).sites.size == 1
  tab.click("Redo")
  expect (site_shown(tab), visit_shown(tab)) == ("Birch", "Apr 1, 2026")
}

test "deleting a site's only visit opens the newest one left, and not the one last changed" {
  tab = open_site(monthly([1, 1]))
  add_site(tab, "Ford")
  choose_site(tab, "Mill Brook")
  open_visit(tab, "Jan 1, 2026")
  add_vertical(tab, "3.5", "1", "30")
  choose_site(tab, "Ford")
  delete_open_visit(tab)
  expect visit_shown(tab) == "Feb 1, 2026"
  tab.click("Undo")
  expect site_shown(tab) == "Ford"
  tab.click("Redo")
  expect visit_shown(tab) == "Feb 1, 2026" and visit_shown(open_tab("/")) == "Feb 1, 2026"
}

test "the strip limit and the tolerance are no steps of Undo, and outlast a reload" {
  tab = open_site(monthly([1, 1]))
  tab.type("Strip limit", "20%")
  open_screen(tab, :compare)
  tab.type("Within", "5 cm")
  expect tab.is_disabled("Undo")
  tab.reload()
  expect tab.value("Strip limit") == "20"
  open_screen(tab, :compare)
  expect tab.value("Within") == "5"
}

type Work = add_reading | write_note | save_details | save_reading | delete | undo | redo

const month_names: List<Text> = ["Jan", "Feb", "Mar"]

fn undo_state(tab: BrowserTab) -> (Bool, Bool, Text?) {
  (tab.is_enabled("Undo"), tab.is_enabled("Redo"), tab.stored(:unsent, "logbook"))
}

// Presses Undo or Redo, if it's enabled, and expects whatever visit that changed to be open.
fn step_in_sight(tab: BrowserTab, button: Str) {
  if tab.is_disabled(button) { return }
  before = stored_book(tab)
  tab.click(button)
  for visit in stored_book(tab).sites[0].visits.filter(it => before.visit(it.id) != it) {
    expect visit_shown(tab) == "{month_names[visit.date.month - 1]} 1, 2026"
  }
}

test "whatever was done before, Undo and Redo change no visit out of sight" {
  set_time_limit(2m)
  tab = open_site(monthly([1, 1, 1]))
  var generator = random.new(each(0..8))
  for i in 0..12 {
    work = Work.all[generator.below(Work.all.size)]
    visits = stored_book(tab).sites[0].visits
    open_visit(tab, "{month_names[visits[generator.below(visits.size)].date.month - 1]} 1, 2026")
    match work {
      :add_reading => add_vertical(tab, "3.{i + 11}", "1", "30")
      :write_note => change_detail(tab, "Note", "Step {i}")
      :save_details | :save_reading => {
        before = undo_state(tab)
        save_untouched(tab, work == :save_details)
        expect undo_state(tab) == before
      }
      :delete => if visits.size > 1 { delete_open_visit(tab) }
      :undo => step_in_sight(tab, "Undo")
      :redo => step_in_sight(tab, "Redo")
    }
  }

  for button in ["Undo", "Redo"] {
    while tab.is_enabled(button) { step_in_sight(tab, button) }
  }
}
