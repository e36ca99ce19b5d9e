import csv
import test_tabs { BrowserTab, css, open_tab }
import ./pages {
  column_shown, download, flow_shown, open_section, open_site, open_visit, renumber, type_vertical,
}
import ./rules/helpers {
  braided, channel, edge, flume, flume_visit, four_falling_months, four_months, monthly, section_of,
  vertical, visit_on,
}
import ./rules/logbook { Bank, Visit }
import ./rules/section { Reading }
import ./rules/units { Speed, Tape }

with test_tabs

test "renumbering from the other bank changes the tapes and not the flow" {
  tab = open_site([visit_on("2026-06-01", flume(1, 2, 1))], span: 15)
  renumber(tab)
  expect column_shown(tab, "tape") == ["4.00", "9.00", "14.00"]
  expect column_shown(tab, "depth") == ["2.00", "1.50", "1.00"]
  expect flow_shown(tab) == "15.000 m³/s" and tab.is_visible("Tape from the right bank")
}

test "renumbering waits for a half-typed reading, and then leaves no place from the old tape" {
  tab = open_site([visit_on("2026-06-01", flume(1, 2, 1))], span: 15)
  tab.type("Tape, m", "3")
  tab.type("Depth, m", "1.2")
  renumber(tab)
  expect tab.is_visible("Finish the reading that you're typing first.")
  expect tab.is_visible("Tape from the left bank") and tab.value("Depth, m") == "1.2"
  tab.type("Depth, m", "")
  renumber(tab)
  expect tab.is_visible("Tape from the right bank") and tab.value("Tape, m") == ""
}

test "a reading that was half typed when the tape was renumbered can't land across the river" {
  tab = open_site([visit_on("2026-06-01", flume(1, 2, 1))], span: 12)
  match each("another tab", "Undo", "Redo") {
    "another tab" => {
      type_vertical(tab, "3", "1.2", "60")
      renumber(open_tab("/"))
    }
    step => {
      renumber(tab)
      if step == "Redo" { tab.click("Undo") }
      type_vertical(tab, "3", "1.2", "60")
      tab.click(step)
    }
  }

  tab.type("Turns", "61")
  tab.click("Add reading")
  expect column_shown(tab, "tape") == ["1.00", "6.00", "11.00"]
  expect tab.has_text(css("#reading-problem"), "The tape now starts on the")
  tab.type("Tape, m", "9")
  tab.click("Add reading")
  expect column_shown(tab, "tape") == ["1.00", "6.00", "9.00", "11.00"]
}

test "renumbering needs a far marker that's beyond every reading" {
  (span, message): (Tape?, Str) = each(
    (none, "Enter the distance from marker to marker in the details first."),
    (some(11), "The reading at 11.50 m is past the far marker, at 11.00 m."),
  )
  tab = open_site([visit_on("2026-06-01", braided())], span: span)
  renumber(tab)
  expect tab.is_visible(message) and tab.is_visible("Tape from the left bank")
}

test "a visit isn't renumbered onto the tape of another that has a reading past the far marker" {
  (other_bank, is_refused): (Bank, Bool) = each((:right, true), (:left, false))
  other = Visit { ..visit_on("2026-05-01", braided()), tape_from: other_bank }
  tab = open_site([other, visit_on("2026-06-01", flume(1, 1, 1))], span: 11)
  renumber(tab)
  expect tab.is_visible("Tape from the left bank") == is_refused
  expect tab.is_visible("The reading at 11.50 m on May 1, 2026 is past the far marker, at 11.00 m.")
    == is_refused
}

// January's channel is read from the right bank. February's is from the left, this much further on.
fn open_from_opposite_banks(further: Tape, span: Tape?) -> BrowserTab {
  var visits = monthly([1, 1])
  visits[0].tape_from = :right
  visits[1].section =
    section_of(channel(1).readings.map(it => Reading { ..it, tape: it.tape + further }))
  open_site(visits, span: span)
}

test "renumbering asks for the distance, then for the typed reading, then about its own readings" {
  (span, depth, message): (Tape?, Str, Str) = each(
    (none, "1.2", "Enter the distance from marker to marker in the details first."),
    (some(5), "1.2", "Finish the reading that you're typing first."),
    (some(5), "", "The reading at 7.00 m is past the far marker, at 5.00 m."),
  )
  tab = open_from_opposite_banks(1, span)
  tab.type("Depth, m", depth)
  renumber(tab)
  expect tab.is_visible(message)
  expect column_shown(tab, "tape") == ["3.00", "4.00", "5.00", "6.00", "7.00"]
}

test "a reading right at the far marker doesn't stop renumbering, in either visit" {
  tab = open_from_opposite_banks(0, 6)
  renumber(tab)
  expect column_shown(tab, "tape") == ["0.00", "1.00", "2.00", "3.00", "4.00"]
}

test "the CSV has the sheet, and says where a speed is missing" {
  tab = open_section(section_of([
    edge(0),
    vertical(1, 1, -0.5),
    Reading { tape: 2, depth: 1 },
    edge(3),
  ]))
  file = download(tab, "Download this sheet as CSV")
  expect file.name == "Mill Brook 2026-06-01.csv"
  expect file.text().lines()[..10] == [
    "Site,Mill Brook", "Date,2026-06-01", "Water level (m),1.000", "Tape from,left bank",
    "Meter pitch (m),0.6720", "Meter offset (m/s),0.0054", "Note,",
    "Rated flow (m3/s),unknown", "Departure,unknown", "Shift (mm),unknown",
  ]
  expect csv.rows(file.text(), ',')[11..].map(cells => cells.join(",")) == [
    "0.00,0.00,Water's edge,,0.500,0.000,0.000,",
    "1.00,1.00,Estimate,-0.500,1.000,1.000,-0.500,",
    "2.00,1.00,,missing,1.000,1.000,unknown,",
    "3.00,0.00,Water's edge,,0.500,0.000,0.000,",
    "Total,,,,3.000,2.000,unknown,",
  ]
}

fn download_rows(tab: BrowserTab, command: Str) -> List<Text> {
  csv.rows(download(tab, command).text(), ',').map(cells => cells.join(","))
}

test "the CSV has the rated flow, the departure and the shift" {
  (speed, departure, shift): (Speed, Str, Str) =
    each((0.5, "-16.7%", "-26"), (0.648, "+8.0%", "+12"), (0, "-100.0%", "unknown"))
  tab = open_site(four_months() + [flume_visit(5, 0.6, speed)])
  expect download_rows(tab, "Download this sheet as CSV")[7..10]
    == ["Rated flow (m3/s),0.360", "Departure,{departure}", "Shift (mm),{shift}"]
}

test "the rating table takes in every visit, whichever is open" {
  tab = open_site(four_months())
  open_visit(tab, each("Jan 1, 2026", "Apr 1, 2026"))
  rows = download_rows(tab, "Download the rating table")
  expect tab.downloads()[0].name == "Mill Brook rating.csv"
  expect rows[..9] == [
    "Site,Mill Brook",
    "Equation,flow = 4.00 × (level − 0.300)^2.00",
    "Visit,2026-04-01",
    "Visit,2026-03-01",
    "Visit,2026-02-01",
    "Visit,2026-01-01",
    "Water level (m),Flow (m3/s)",
    "0.40,0.0400",
    "0.41,0.0484",
  ]
  expect rows[7..].size == 61 and rows[42] == "0.75,0.810" and rows.last() == "1.00,1.960"
}

test "the rating table has only the whole centimeters that are covered, even below zero" {
  lowered = four_months().map(visit => Visit { ..visit, level: visit.level.map(it => it - 1.005) })
  rows = download_rows(open_site(lowered), "Download the rating table")
  expect rows[7] == "-0.60,0.0441" and rows.last() == "-0.01,1.932"
}

test "there's no rating table without a rating" {
  restarted = four_months() + [Visit { ..flume_visit(5, 0.6, 0.6), role: :new_start }]
  tab = open_site(each(four_falling_months(), four_months()[..3].list(), restarted))
  tab.click("More")
  expect tab.is_disabled("Download the rating table")
}
