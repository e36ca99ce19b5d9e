import test_tabs { BrowserTab, css, open_tab }
import ../pages { choose_command, flow_shown, open_section }
import ../rules/helpers { braided }

with test_tabs

fn restore(tab: BrowserTab, contents: [u8]) {
  choose_command(tab, "Back up or restore")
  tab.add_file("backup.json", "application/json", contents)
  tab.drop_files(css("dialog h2"), ["backup.json"])
}

test "a backup carries a visit to another device, once" {
  phone = open_section(braided())
  choose_command(phone, "Back up or restore")
  phone.click("Download a backup")

  office = open_tab("/", browser: "office")
  restore(office, phone.downloads()[0].body)
  expect office.is_visible("Added 1 visit.") and flow_shown(office) == "2.113 m³/s"
  restore(office, phone.downloads()[0].body)
  expect office.is_visible("All of those visits are already here.")
  office.click(css("#sites"))
  expect office.texts(css("[role=menuitemradio]")) == ["Alder Creek (example)", "Mill Brook"]
}

test "a file that isn't a backup changes nothing" {
  tab = open_section(braided())
  restore(tab, each("tape,depth", `{"name": "x"}`).bytes)
  expect tab.is_visible("backup.json isn't a backup with any visits in it.")
  expect flow_shown(tab) == "2.113 m³/s"
}
