import test_tabs { BrowserTab, css, open_tab }
import ../pages {
  add_edge, add_vertical, back_up, choose_command, choose_role, column_shown, flow_shown,
  open_section,
}
import ../rules/helpers { braided }
import ../rules/section { Section }

with test_tabs

test "when the browser's storage is full, the work goes on and can be backed up" {
  tab = open_section(braided())
  tab.set_storage_full(true)
  add_vertical(tab, "3", "1", "60")
  add_vertical(tab, "6", "0.3", "0")
  expect flow_shown(tab) == "2.476 m³/s"
  expect tab.has_text(css(".alert"), "couldn't save your last change")
  expect back_up(tab).contains(`"turns":60`)
}

test "a logbook that can't be read is offered as a file" {
  tab = open_tab("/")
  tab.store(:unsent, "logbook", `{"sites": [broken`)
  tab.reload()
  tab.click("Download what was saved")
  expect tab.downloads()[0].text() == `{"sites": [broken`
}

fn download_unreadable(tab: BrowserTab) -> Text {
  choose_command(tab, "Back up or restore")
  tab.click(css("dialog button", text: "Download what was saved"))
  tab.downloads()[0].text()
}

test "a logbook that can't be read is still offered once the example is saved in its place" {
  tab = open_tab("/")
  tab.store(:unsent, "logbook", `{"sites": [broken`)
  tab.reload()
  add_vertical(tab, "3", "1", "60")
  tab.reload()
  expect download_unreadable(tab) == `{"sites": [broken`
}

test "whenever a logbook was damaged, and whatever is done next, Backups offers it" {
  set_time_limit(2m)
  (is_reopened, readings_added) = (each(false, true), each(0..=2))
  tab = open_section(braided())
  choose_command(tab, "Back up or restore")
  expect not tab.is_visible("Download what was saved")
  tab.click("Close")

  damaged = (tab.stored(:unsent, "logbook") else "").replace(`"depth":1.00`, `"depth":-1`)
  tab.store(:unsent, "logbook", damaged)
  if is_reopened { tab.reload() }
  for i in 0..readings_added {
    add_vertical(tab, "3.{i + 1}", "1", "60")
    tab.reload()
  }

  expect download_unreadable(tab) == damaged
}

test "a logbook whose ids clash still opens, with its readings" {
  tab = open_section(braided())
  saved = tab.stored(:unsent, "logbook") else ""
  expect saved.contains(`"next_id":3`)
  tab.store(:unsent, "logbook", saved.replace(`"next_id":3`, `"next_id":1`))
  tab.reload()
  expect flow_shown(tab) == "2.113 m³/s" and tab.count(css(".alert")) == 0
}

test "the page isn't left without asking while its last change is unsaved" {
  tab = open_section(braided())
  tab.set_storage_full(true)
  add_vertical(tab, "3", "1", "60")
  tab.reload()
  expect tab.browser_messages() == ["Leave site?"]
}

// Whether the whole warning is on a screen of this height.
fn shows_warning(tab: BrowserTab, height: Int) -> Bool {
  warning = tab.bounding_box(css(".alert.danger"))
  warning.y >= 0.0 and warning.y + warning.height <= F64(height)
}

// Whether all of the control that has the focus is on that screen, and clear of the warning.
fn shows_focus(tab: BrowserTab, height: Int) -> Bool {
  control = tab.bounding_box(css(":focus"))
  control.y >= 0.0
    and control.y + control.height <= F64(height)
    and not control.overlaps(tab.bounding_box(css(".alert.danger")))
}

test "on a phone, the warning is in sight until the readings have been saved" {
  tab = open_section(Section())
  tab.resize(390, 800)
  add_edge(tab, "0")
  tab.set_storage_full(true)
  for tape in ["1", "2"] {
    add_vertical(tab, tape, "1", "40")
    expect shows_warning(tab, 800) and shows_focus(tab, 800)
  }

  tab.scroll_by(css("html"), 0.0, 9000.0)
  expect shows_warning(tab, 800)
  tab.set_storage_full(false)
  add_vertical(tab, "3", "1", "40")
  expect tab.count(css(".alert.danger")) == 0
  tab.reload()
  expect column_shown(tab, "tape") == ["0.00", "1.00", "2.00", "3.00"]
}

test "whatever went unsaved, the warning is in sight at any scroll and covers no control in use" {
  set_time_limit(2m)
  (width, height) = each((320, 400), (390, 800), (1280, 500))
  tab = open_section(braided())
  tab.resize(width, height)
  change = each("reading", "correction", "details")
  if change == "correction" {
    tab.click("Edit the reading at 4.00 m")
    tab.type("Depth, m", "1.1")
  }

  tab.set_storage_full(true)
  match change {
    "reading" => add_vertical(tab, "3", "1", "60")
    "correction" => tab.press("enter")
    else => choose_role(tab, "Left out")
  }

  expect shows_warning(tab, height) and shows_focus(tab, height)
  for distance in [9000.0, -300.0, -300.0, -9000.0] {
    tab.scroll_by(css(".alert.danger"), 0.0, distance)
    expect shows_warning(tab, height)
  }

  // Going backward from the foot of the page brings each control in under the top of the screen.
  tab.scroll_by(css(".alert.danger"), 0.0, 9000.0)
  tab.focus("Add reading")
  while not tab.is_focused(css("button", text: "Vertical")) {
    tab.press("shift+tab")
    expect shows_warning(tab, height) and shows_focus(tab, height)
  }
}

test "the warning of a failed save doesn't land on a field at the very top of the screen" {
  tab = open_section(braided())
  tab.resize(each(320, 390), 400)
  tab.click(css("button", text: "Water's edge"))
  tab.type("Tape, m", "14")
  tab.scroll_by("Tape, m", 0.0, tab.bounding_box("Tape, m").y - 2.0)
  tab.set_storage_full(true)
  tab.press("enter")
  expect tab.is_focused("Tape, m") and shows_warning(tab, 400) and shows_focus(tab, 400)
}
