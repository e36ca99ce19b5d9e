import test_tabs { css, open_tab }
import ../pages { add_vertical, choose_command, flow_shown, open_section }
import ../rules/helpers { braided }

with test_tabs

test "when the browser's storage is full, the work goes on and can be backed up" {
  tab = open_section(braided())
  tab.set_storage_full(true)
  add_vertical(tab, "3", "1", "60")
  add_vertical(tab, "6", "0.3", "0")
  expect flow_shown(tab) == "2.476 m³/s"
  expect tab.has_text(css(".alert"), "couldn't save your last change")
  choose_command(tab, "Back up or restore")
  tab.click("Download a backup")
  expect tab.downloads()[0].text().contains(`"turns":60`)
}

test "a logbook that can't be read is offered as a file" {
  tab = open_tab("/")
  tab.store(:unsent, "logbook", `{"sites": [broken`)
  tab.reload()
  tab.click("Download what was saved")
  expect tab.downloads()[0].text() == `{"sites": [broken`
}

test "it can still be had once the example has been saved in its place" {
  tab = open_tab("/")
  tab.store(:unsent, "logbook", `{"sites": [broken`)
  tab.reload()
  add_vertical(tab, "3", "1", "60")
  tab.reload()
  choose_command(tab, "Back up or restore")
  tab.click(css("dialog button", text: "Download what was saved"))
  expect tab.downloads()[0].text() == `{"sites": [broken`
}

test "whenever a logbook was damaged, and whatever is done next, Backups offers it" {
  set_time_limit(2m)
  (is_reopened, readings_added) = (each(false, true), each(0..=2))
  tab = open_section(braided())
  choose_command(tab, "Back up or restore")
  expect not tab.is_visible("Download what was saved")
  tab.click("Close")

  damaged = (tab.stored(:unsent, "logbook") else "").replace(`"depth":1.00`, `"depth":-1`)
  tab.store(:unsent, "logbook", damaged)
  if is_reopened { tab.reload() }
  for i in 0..readings_added {
    add_vertical(tab, "3.{i + 1}", "1", "60")
    tab.reload()
  }

  choose_command(tab, "Back up or restore")
  tab.click(css("dialog button", text: "Download what was saved"))
  expect tab.downloads()[0].text() == damaged
}

test "a logbook whose ids clash still opens, with its readings" {
  tab = open_section(braided())
  saved = tab.stored(:unsent, "logbook") else ""
  expect saved.contains(`"next_id":3`)
  tab.store(:unsent, "logbook", saved.replace(`"next_id":3`, `"next_id":1`))
  tab.reload()
  expect flow_shown(tab) == "2.113 m³/s" and tab.count(css(".alert")) == 0
}

test "the page isn't left without asking while its last change is unsaved" {
  tab = open_section(braided())
  tab.set_storage_full(true)
  add_vertical(tab, "3", "1", "60")
  tab.reload()
  expect tab.browser_messages() == ["Leave site?"]
}
