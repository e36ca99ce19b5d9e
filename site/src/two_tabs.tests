// Two tabs that share one logbook, and that mustn't lose each other's work.
import json
import test_tabs { BrowserTab, css, open_tab }
import ./pages {
  add_edge, add_site, add_vertical, back_up, change_detail, choose_command, choose_site,
  column_shown, delete_open_visit, flow_shown, open_section, open_site, open_visit, save_untouched,
  site_shown, stored_book,
}
import ./rules/helpers { braided, flume, monthly, vertical, visit_on }
import ./rules/logbook { Logbook, Site, Visit }

with test_tabs

// This tab is frozen, as a phone's often is, so it doesn't hear of what the other one saves.
fn store_unheard(tab: BrowserTab, book: Logbook) {
  tab.store(:unsent, "logbook", json.encode(book), is_heard: false)
}

fn add_reading_unheard(tab: BrowserTab) {
  var book = stored_book(tab)
  var visit = copy book.sites[0].visits[0]
  visit.section.add(vertical(6, 0.3, 0))
  book.replace_visit(visit)
  store_unheard(tab, book)
}

test "two tabs add readings to one sheet, and neither loses the other's" {
  first = open_section(braided())
  second = open_tab("/")
  first.type("Tape, m", "6")
  add_vertical(second, "3", "1", "60")
  expect first.value("Tape, m") == "6"
  add_vertical(first, "6", "0.3", "0")
  expect flow_shown(first) == "2.476 m³/s"  // 1.6125 + 1.013 - 0.15
  expect flow_shown(second) == "2.476 m³/s"
}

test "details that were open meanwhile don't erase a level that another tab saved" {
  first = open_section(braided())
  second = open_tab("/")
  first.click("Edit details")
  change_detail(second, "Water level, m", "1.5")
  first.type("Note", "Weed on the gauge.")
  first.click("Save details")
  expect second.texts(css(".fact"))[0] == "Water level 1.500 m"
  expect first.has_text(css("dialog .danger"), "changed in another tab")
  expect first.value("Note") == "Weed on the gauge."
}

test "a tab stays on its visit, however it came to it and whatever another tab changes" {
  tab = open_site(["2026-04-01", "2026-05-01", "2026-06-01"].map(date => visit_on(date, braided())))
  match each("opening", "choosing", "adding", "undoing", "deleting") {
    "opening" => {}
    "choosing" => open_visit(tab, "May 1, 2026")
    way => {
      add_site(tab, "Ford")
      if way == "undoing" { tab.click("Undo") }
      if way == "deleting" { delete_open_visit(tab) }
    }
  }

  shown = tab.texts(css("#sites, #visits"))
  other = open_tab("/")
  choose_site(other, "Mill Brook")
  open_visit(other, "Apr 1, 2026")
  add_vertical(other, "3", "1", "60")
  expect tab.texts(css("#sites, #visits")) == shown
  tab.reload()
  expect tab.texts(css("#sites, #visits")) == shown
}

test "a tab that comes back into sight shows just what a new one would" {
  tab = open_site([visit_on("2026-05-01", flume(1, 2, 1)), visit_on("2026-06-01", braided())])
  tab.hide()
  var book = stored_book(tab)
  match each("reading", "site", "earlier visit", "this visit") {
    "reading" => book.replace_visit(Visit { ..book.sites[0].visits[1], section: flume(1, 1, 1) })
    "site" => book.describe_site(1, "Old Mill", 15)
    "earlier visit" => book.remove_visit(2)
    else => book.remove_visit(3)
  }

  before = tab.screen()
  store_unheard(tab, book)
  tab.show()
  expect tab.screen() != before and tab.screen() == open_tab("/").screen()
}

test "a backup from a tab that was frozen has what another one saved meanwhile" {
  tab = open_section(braided())
  tab.hide()
  add_reading_unheard(tab)
  tab.show()
  expect back_up(tab).contains(`"tape":6.00`)
}

test "a reading for a visit that has just been deleted isn't passed off as added" {
  tab = open_site([visit_on("2026-05-01", braided()), visit_on("2026-06-01", braided())])
  var book = stored_book(tab)
  book.remove_visit(3)
  store_unheard(tab, book)
  add_vertical(tab, "3", "1", "60")
  expect tab.is_visible("That visit has been deleted in another tab.")
}

test "a change that finds nothing to change says so, and leaves the other visit's draft alone" {
  (command, is_visit_gone) = each(
    ("Save", true),
    ("Delete", true),
    ("Renumber from the other bank", true),
    ("Save", false),
    ("Delete", false),
  )
  tab = open_site([visit_on("2026-05-01", braided()), visit_on("2026-06-01", braided())], span: 12)
  tab.type("Depth, m", "0.77")
  open_visit(tab, "May 1, 2026")
  tab.click("Edit the reading at 4.00 m")

  var book = stored_book(tab)
  book.replace_visit(Visit { ..book.sites[0].visits[0], section: flume(1, 1, 1) })
  if is_visit_gone { book.remove_visit(2) }
  store_unheard(tab, book)
  if command is "Save" | "Delete" { tab.click(command) } else { choose_command(tab, command) }
  expect stored_book(tab).sites == book.sites
  if is_visit_gone {
    expect tab.is_visible("That visit has been deleted in another tab.")
    expect tab.value("Depth, m") == "0.77"
  } else {
    expect tab.has_text(css("#reading-problem"), "This reading has changed")
  }
}

test "Undo can't erase another tab's reading" {
  first = open_section(braided())
  add_vertical(first, "3", "1", "60")
  expect first.is_enabled("Undo")
  add_vertical(open_tab("/"), "6", "0.3", "0")
  expect first.is_disabled("Undo")
}

test "Undo can't erase another tab's reading that this tab hasn't heard of" {
  is_saved_first = each(true, false)
  tab = open_section(braided())
  if is_saved_first { add_reading_unheard(tab) }
  add_vertical(tab, "3", "1", "60")
  if not is_saved_first { add_reading_unheard(tab) }
  tab.click("Undo")
  tab.reload()
  expect column_shown(tab, "tape").has("6.00")
  expect column_shown(tab, "tape").has("3.00") == not is_saved_first
}

test "Redo can't erase another tab's reading that this tab hasn't heard of" {
  tab = open_section(braided())
  add_vertical(tab, "3", "1", "60")
  tab.click("Undo")
  add_reading_unheard(tab)
  tab.click("Redo")
  tab.reload()
  expect column_shown(tab, "tape").has("6.00")
}

test "an untouched save in another tab doesn't end Undo's history" {
  tab = open_site(monthly([1, 1]))
  add_vertical(tab, "3.5", "1", "30")
  other = open_tab("/")
  open_visit(other, "Jan 1, 2026")
  save_untouched(other, each(true, false))
  expect tab.is_enabled("Undo")
}

test "after a failed save, Undo's history ends when another tab saves, and the readings stay" {
  tab = open_site(monthly([1]))
  tab.set_storage_full(true)
  add_vertical(tab, "3.5", "1", "30")
  tab.set_storage_full(false)
  other = open_tab("/")
  add_site(other, "Birch")
  add_edge(other, "0")
  add_vertical(other, "1", "1", "30")

  expect tab.is_disabled("Undo") and tab.is_disabled("Redo")
  for keys in ["ctrl+z", "ctrl+shift+z"] {
    tab.press_in("Edit details", keys)
    expect column_shown(tab, "tape").has("3.50") and tab.count(css(".alert.danger")) == 1
  }

  expect back_up(tab).contains(`"tape":3.50`)
  fresh = open_tab("/")
  expect site_shown(fresh) == "Birch" and column_shown(fresh, "tape") == ["0.00", "1.00"]
}

test "whatever a tab did before and does afterward, it never erases another tab's work" {
  set_time_limit(2m)
  tab = open_site(monthly([1]))
  add_vertical(tab, "3.1", "1", "30")
  tab.set_storage_full(true)
  match each("nothing", "a reading", "Undo") {
    "nothing" => {}
    "a reading" => add_vertical(tab, "3.2", "1", "30")
    else => tab.click("Undo")
  }

  tab.set_storage_full(false)
  var book = stored_book(tab)
  _ = book.add_site(Site { id: 0, name: "Birch", visits: monthly([2]) })
  is_heard = each(true, false)
  tab.store(:unsent, "logbook", json.encode(book), is_heard: is_heard)
  if is_heard { expect tab.is_disabled("Undo") and tab.is_disabled("Redo") }

  // A frozen tab only finds out when it next acts, and any of these may come first.
  first = each("ctrl+z", "ctrl+shift+z", "add")
  for i, step in [first, "ctrl+z", "add", "ctrl+z", "ctrl+z", "ctrl+shift+z"] {
    from_before = column_shown(tab, "tape").filter(tape => tape.starts_with("3."))
    if step == "add" {
      add_vertical(tab, "4.{i + 1}", "1", "30")
    } else {
      tab.press_in("Edit details", step)
    }

    expect stored_book(tab).sites.get(1) == book.sites[1]
    expect column_shown(tab, "tape").filter(tape => tape.starts_with("3.")) == from_before
  }
}

test "an untouched save doesn't pass off an unsaved reading as saved, or drop it" {
  tab = open_site(monthly([1]))
  tab.set_storage_full(true)
  add_vertical(tab, "3.5", "1", "30")
  has_other_saved = each(false, true)
  if has_other_saved {
    tab.set_storage_full(false)
    add_site(open_tab("/"), "Birch")
  }

  for is_details in [true, false] { save_untouched(tab, is_details) }
  expect column_shown(tab, "tape").has("3.50") and tab.count(css(".alert.danger")) == 1
  expect tab.is_disabled("Undo") == has_other_saved
  expect stored_book(tab).sites.size == 1 + Int(has_other_saved)
}
