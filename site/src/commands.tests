import csv
import json
import test_tabs { BrowserTab, css, open_tab }
import ./pages {
  add_vertical, back_up, choose_command, column_shown, delete_open_visit, download, flow_shown,
  open_section, open_site, open_visit, renumber, site_shown, start_visit, stored_book,
  type_vertical, visits_listed,
}
import ./rules/helpers {
  braided, edge, flume, flume_visit, four_falling_months, four_months, section_of, vertical,
  visit_on,
}
import ./rules/logbook { Bank, Logbook, Visit }
import ./rules/section { Reading }
import ./rules/units { Speed, Tape }

with test_tabs

test "a change can be undone and redone, but a refused one is no step" {
  tab = open_section(braided())
  add_vertical(tab, "4", "1", "60")
  expect tab.is_disabled("Undo")
  add_vertical(tab, "3", "1", "60")
  expect flow_shown(tab) == "2.626 m³/s"
  tab.click("Undo")
  expect flow_shown(tab) == "2.113 m³/s"
  tab.press_in("Redo", "ctrl+shift+z")
  expect flow_shown(tab) == "2.626 m³/s"
}

test "Undo can't erase another tab's reading" {
  first = open_section(braided())
  add_vertical(first, "3", "1", "60")
  expect first.is_enabled("Undo")
  add_vertical(open_tab("/"), "6", "0.3", "0")
  expect first.is_disabled("Undo")
}

// This tab is frozen, as a phone's often is, so it doesn't hear of what the other one saves.
fn store_unheard(tab: BrowserTab, book: Logbook) {
  tab.store(:unsent, "logbook", json.encode(book), is_heard: false)
}

fn add_reading_unheard(tab: BrowserTab) {
  var book = stored_book(tab)
  var visit = copy book.sites[0].visits[0]
  visit.section.add(vertical(6, 0.3, 0))
  book.replace_visit(visit)
  store_unheard(tab, book)
}

test "Undo can't erase another tab's reading that this tab hasn't heard of" {
  is_saved_first = each(true, false)
  tab = open_section(braided())
  if is_saved_first { add_reading_unheard(tab) }
  add_vertical(tab, "3", "1", "60")
  if not is_saved_first { add_reading_unheard(tab) }
  tab.click("Undo")
  tab.reload()
  expect column_shown(tab, "tape").has("6.00")
  expect column_shown(tab, "tape").has("3.00") == not is_saved_first
}

test "Redo can't erase another tab's reading that this tab hasn't heard of" {
  tab = open_section(braided())
  add_vertical(tab, "3", "1", "60")
  tab.click("Undo")
  add_reading_unheard(tab)
  tab.click("Redo")
  tab.reload()
  expect column_shown(tab, "tape").has("6.00")
}

test "a backup from a tab that was frozen has what another one saved meanwhile" {
  tab = open_section(braided())
  tab.hide()
  add_reading_unheard(tab)
  tab.show()
  expect back_up(tab).contains(`"tape":6.00`)
}

test "a tab that comes back into sight shows just what a new one would" {
  tab = open_site([visit_on("2026-05-01", flume(1, 2, 1)), visit_on("2026-06-01", braided())])
  tab.hide()
  var book = stored_book(tab)
  match each("reading", "site", "earlier visit", "this visit") {
    "reading" => book.replace_visit(Visit { ..book.sites[0].visits[1], section: flume(1, 1, 1) })
    "site" => book.describe_site(1, "Old Mill", 15)
    "earlier visit" => book.remove_visit(2)
    else => book.remove_visit(3)
  }

  before = tab.screen()
  store_unheard(tab, book)
  tab.show()
  expect tab.screen() != before and tab.screen() == open_tab("/").screen()
}

test "renumbering from the other bank changes the tapes and not the flow" {
  tab = open_site([visit_on("2026-06-01", flume(1, 2, 1))], span: 15)
  renumber(tab)
  expect column_shown(tab, "tape") == ["4.00", "9.00", "14.00"]
  expect column_shown(tab, "depth") == ["2.00", "1.50", "1.00"]
  expect flow_shown(tab) == "15.000 m³/s" and tab.is_visible("Tape from the right bank")
}

test "an edit that was opened before an Undo can't land in the wrong place" {
  tab = open_site([visit_on("2026-06-01", flume(1, 2, 1))], span: 15)
  renumber(tab)
  tab.click("Edit the reading at 9.00 m")
  tab.click("Undo")
  tab.click("Save")
  expect tab.has_text(css("#reading-problem"), "This reading has changed")
  expect column_shown(tab, "tape") == ["1.00", "6.00", "11.00"]
}

test "an edit that was opened before an Undo can't delete the reading that's in its place now" {
  tab = open_site([visit_on("2026-06-01", flume(1, 2, 1))], span: 12)
  renumber(tab)
  tab.click("Edit the reading at 1.00 m")
  tab.click("Undo")
  tab.click("Delete")
  expect column_shown(tab, "tape") == ["1.00", "6.00", "11.00"]
}

test "renumbering waits for a half-typed reading, and then leaves no place from the old tape" {
  tab = open_site([visit_on("2026-06-01", flume(1, 2, 1))], span: 15)
  tab.type("Tape, m", "3")
  tab.type("Depth, m", "1.2")
  renumber(tab)
  expect tab.is_visible("Finish the reading that you're typing first.")
  expect tab.is_visible("Tape from the left bank") and tab.value("Depth, m") == "1.2"
  tab.type("Depth, m", "")
  renumber(tab)
  expect tab.is_visible("Tape from the right bank") and tab.value("Tape, m") == ""
}

test "a reading that was half typed when the tape was renumbered can't land across the river" {
  tab = open_site([visit_on("2026-06-01", flume(1, 2, 1))], span: 12)
  match each("another tab", "Undo", "Redo") {
    "another tab" => {
      type_vertical(tab, "3", "1.2", "60")
      renumber(open_tab("/"))
    }
    step => {
      renumber(tab)
      if step == "Redo" { tab.click("Undo") }
      type_vertical(tab, "3", "1.2", "60")
      tab.click(step)
    }
  }

  tab.type("Turns", "61")
  tab.click("Add reading")
  expect column_shown(tab, "tape") == ["1.00", "6.00", "11.00"]
  expect tab.has_text(css("#reading-problem"), "The tape now starts on the")
  tab.type("Tape, m", "9")
  tab.click("Add reading")
  expect column_shown(tab, "tape") == ["1.00", "6.00", "9.00", "11.00"]
}

test "renumbering needs a far marker that's beyond every reading" {
  (span, message): (Tape?, Str) = each(
    (none, "Enter the distance from marker to marker in the details first."),
    (some(11), "The reading at 11.50 m is past the far marker, at 11.00 m."),
  )
  tab = open_site([visit_on("2026-06-01", braided())], span: span)
  renumber(tab)
  expect tab.is_visible(message) and tab.is_visible("Tape from the left bank")
}

test "a visit isn't renumbered onto the tape of another that has a reading past the far marker" {
  (other_bank, is_refused): (Bank, Bool) = each((:right, true), (:left, false))
  other = Visit { ..visit_on("2026-05-01", braided()), tape_from: other_bank }
  tab = open_site([other, visit_on("2026-06-01", flume(1, 1, 1))], span: 11)
  renumber(tab)
  expect tab.is_visible("Tape from the left bank") == is_refused
  expect tab.is_visible("The reading at 11.50 m on May 1, 2026 is past the far marker, at 11.00 m.")
    == is_refused
}

test "visits are deleted until none is left, and Undo brings back the last one" {
  tab = open_site([visit_on("2026-05-01", flume(1, 1, 1)), visit_on("2026-06-01", braided())])
  choose_command(tab, "Delete this visit")
  tab.click("Cancel")
  expect flow_shown(tab) == "2.113 m³/s"
  delete_open_visit(tab)
  expect flow_shown(tab) == "10.000 m³/s"
  delete_open_visit(tab)
  expect tab.is_visible("The logbook is empty")
  tab.click("Undo")
  expect flow_shown(tab) == "10.000 m³/s"
  tab.click("Redo")
  tab.click("Load the example")
  expect site_shown(tab) == "Alder Creek (example)"
}

test "the CSV has the sheet, and says where a speed is missing" {
  tab = open_section(section_of([
    edge(0),
    vertical(1, 1, -0.5),
    Reading { tape: 2, depth: 1 },
    edge(3),
  ]))
  file = download(tab, "Download this sheet as CSV")
  expect file.name == "Mill Brook 2026-06-01.csv"
  expect file.text().lines()[..10] == [
    "Site,Mill Brook", "Date,2026-06-01", "Water level (m),1.000", "Tape from,left bank",
    "Meter pitch (m),0.6720", "Meter offset (m/s),0.0054", "Note,",
    "Rated flow (m3/s),unknown", "Departure,unknown", "Shift (mm),unknown",
  ]
  expect csv.rows(file.text(), ',')[11..].map(cells => cells.join(",")) == [
    "0.00,0.00,Water's edge,,0.500,0.000,0.000,",
    "1.00,1.00,Estimate,-0.500,1.000,1.000,-0.500,",
    "2.00,1.00,,missing,1.000,1.000,unknown,",
    "3.00,0.00,Water's edge,,0.500,0.000,0.000,",
    "Total,,,,3.000,2.000,unknown,",
  ]
}

fn download_rows(tab: BrowserTab, command: Str) -> List<Text> {
  csv.rows(download(tab, command).text(), ',').map(cells => cells.join(","))
}

test "the CSV has the rated flow, the departure and the shift" {
  (speed, departure, shift): (Speed, Str, Str) =
    each((0.5, "-16.7%", "-26"), (0.648, "+8.0%", "+12"), (0, "-100.0%", "unknown"))
  tab = open_site(four_months() + [flume_visit(5, 0.6, speed)])
  expect download_rows(tab, "Download this sheet as CSV")[7..10]
    == ["Rated flow (m3/s),0.360", "Departure,{departure}", "Shift (mm),{shift}"]
}

test "the rating table takes in every visit, whichever is open" {
  tab = open_site(four_months())
  open_visit(tab, each("Jan 1, 2026", "Apr 1, 2026"))
  rows = download_rows(tab, "Download the rating table")
  expect tab.downloads()[0].name == "Mill Brook rating.csv"
  expect rows[..9] == [
    "Site,Mill Brook",
    "Equation,flow = 4.00 × (level − 0.300)^2.00",
    "Visit,2026-04-01",
    "Visit,2026-03-01",
    "Visit,2026-02-01",
    "Visit,2026-01-01",
    "Water level (m),Flow (m3/s)",
    "0.40,0.0400",
    "0.41,0.0484",
  ]
  expect rows[7..].size == 61 and rows[42] == "0.75,0.810" and rows.last() == "1.00,1.960"
}

test "the rating table has only the whole centimeters that are covered, even below zero" {
  lowered = four_months().map(visit => Visit { ..visit, level: visit.level.map(it => it - 1.005) })
  rows = download_rows(open_site(lowered), "Download the rating table")
  expect rows[7] == "-0.60,0.0441" and rows.last() == "-0.01,1.932"
}

test "there's no rating table without a rating" {
  restarted = four_months() + [Visit { ..flume_visit(5, 0.6, 0.6), role: :new_start }]
  tab = open_site(each(four_falling_months(), four_months()[..3].list(), restarted))
  tab.click("More")
  expect tab.is_disabled("Download the rating table")
}

test "a visit that's started after an Undo doesn't get the undone one's half-typed reading" {
  tab = open_section(braided())
  start_visit(tab)
  tab.type("Tape, m", "7.7")
  tab.click("Undo")
  start_visit(tab)
  expect tab.is_visible("No readings yet.") and tab.value("Tape, m") == ""
}

test "a reading goes into the open visit, and leaves the site's other ones alone" {
  tab = open_site([visit_on("2026-05-01", braided()), visit_on("2026-06-01", braided())])
  add_vertical(tab, "3", "1", "60")
  tab.reload()
  expect visits_listed(tab) == ["Jun 1, 2026", "2.626 m³/s", "May 1, 2026", "2.113 m³/s"]
}

test "a reading for a visit that has just been deleted isn't passed off as added" {
  tab = open_site([visit_on("2026-05-01", braided()), visit_on("2026-06-01", braided())])
  var book = stored_book(tab)
  book.remove_visit(3)
  store_unheard(tab, book)
  add_vertical(tab, "3", "1", "60")
  expect tab.is_visible("That visit has been deleted in another tab.")
}

test "a change that finds nothing to change says so, and leaves the other visit's draft alone" {
  (command, is_visit_gone) = each(
    ("Save", true),
    ("Delete", true),
    ("Renumber from the other bank", true),
    ("Save", false),
    ("Delete", false),
  )
  tab = open_site([visit_on("2026-05-01", braided()), visit_on("2026-06-01", braided())], span: 12)
  tab.type("Depth, m", "0.77")
  open_visit(tab, "May 1, 2026")
  tab.click("Edit the reading at 4.00 m")

  var book = stored_book(tab)
  book.replace_visit(Visit { ..book.sites[0].visits[0], section: flume(1, 1, 1) })
  if is_visit_gone { book.remove_visit(2) }
  store_unheard(tab, book)
  if command is "Save" | "Delete" { tab.click(command) } else { choose_command(tab, command) }
  expect stored_book(tab).sites == book.sites
  if is_visit_gone {
    expect tab.is_visible("That visit has been deleted in another tab.")
    expect tab.value("Depth, m") == "0.77"
  } else {
    expect tab.has_text(css("#reading-problem"), "This reading has changed")
  }
}
