import test_tabs { css, open_tab }
import ../pages {
  back_up, choose_command, choose_role, flow_shown, open_section, open_site, open_visit, restore,
  role_shown,
}
import ../rules/helpers { braided, flume_visit, four_months }

with test_tabs

test "a backup carries a visit to another device, once" {
  phone = open_section(braided())
  choose_command(phone, "Back up or restore")
  phone.click("Download a backup")

  office = open_tab("/", browser: "office")
  restore(office, phone.downloads()[0].body)
  expect office.is_visible("Added 1 visit.") and flow_shown(office) == "2.113 m³/s"
  restore(office, phone.downloads()[0].body)
  expect office.is_visible("All of those visits are already here.")
  office.click(css("#sites"))
  expect office.texts(css("[role=menuitemradio]")) == ["Alder Creek (example)", "Mill Brook"]
}

test "a file that isn't a backup changes nothing" {
  tab = open_section(braided())
  restore(tab, each("tape,depth", `{"name": "x"}`).bytes)
  expect tab.is_visible("backup.json isn't a backup with any visits in it.")
  expect flow_shown(tab) == "2.113 m³/s"
}

test "a visit that's left out stays so after a restore, and a new backup carries that" {
  phone = open_site(four_months() + [flume_visit(5, 0.6, 0.5), flume_visit(6, 0.6, 0.6)])
  earlier_backup = back_up(phone)
  open_visit(phone, "May 1, 2026")
  choose_role(phone, "Left out")
  restore(phone, earlier_backup)
  expect phone.is_visible("All of those visits are already here.")
  expect role_shown(phone) == "left_out"

  office = open_tab("/", browser: "office")
  restore(office, back_up(phone))
  expect office.is_visible("Added 6 visits.") and role_shown(office) == "in_rating"
  open_visit(office, "May 1, 2026")
  expect role_shown(office) == "left_out"
}
