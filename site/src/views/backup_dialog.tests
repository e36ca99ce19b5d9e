import test_tabs { BrowserTab, css, open_tab }
import ../pages {
  Badges, back_up, badges, change_detail, choose_role, delete_open_visit, flow_shown, open_screen,
  open_section, open_site, open_visit, open_visit_in_row, restore, role_shown, visits_listed,
}
import ../rules/helpers { braided, channel, flume_visit, four_months, visit_on }
import ../rules/logbook { Visit }

with test_tabs

test "a backup carries a visit to another device, once" {
  phone = open_section(braided())
  backup = back_up(phone)

  office = open_tab("/", browser: "office")
  restore(office, backup)
  expect office.is_visible("Added 1 visit.") and flow_shown(office) == "2.113 m³/s"
  restore(office, backup)
  expect office.is_visible("All of those visits are already here.")
  office.click(css("#sites"))
  expect office.texts(css("[role=menuitemradio]")) == ["Alder Creek (example)", "Mill Brook"]
}

test "a file that isn't a backup changes nothing" {
  tab = open_section(braided())
  restore(tab, each("tape,depth", `{"name": "x"}`).bytes)
  expect tab.is_visible("backup.json isn't a backup with any visits in it.")
  expect flow_shown(tab) == "2.113 m³/s"
}

test "a visit that's left out stays so after a restore, and a new backup carries that" {
  phone = open_site(four_months() + [flume_visit(5, 0.6, 0.5), flume_visit(6, 0.6, 0.6)])
  earlier_backup = back_up(phone)
  open_visit(phone, "May 1, 2026")
  choose_role(phone, "Left out")
  restore(phone, earlier_backup)
  expect phone.is_visible("All of those visits are already here.")
  expect role_shown(phone) == "left_out"

  office = open_tab("/", browser: "office")
  restore(office, back_up(phone))
  expect office.is_visible("Added 6 visits.") and role_shown(office) == "in_rating"
  open_visit(office, "May 1, 2026")
  expect role_shown(office) == "left_out"
}

// The first two are on January 1, with a flood between them.
fn flooded_flume() -> List<Visit> {
  var visits = [flume_visit(1, 0.6, 0.3)].list() + four_months() + [flume_visit(5, 0.6, 0.6)]
  visits[1].role = :new_start
  visits
}

fn may_is_on_the_rating(tab: BrowserTab) -> Bool {
  open_visit(tab, "May 1, 2026")
  tab.is_visible("Rated flow 0.360 m³/s") and tab.is_visible("On the rating")
}

test "a visit from before a flood is restored before it, and a half-typed reading stays put" {
  tab = open_site(flooded_flume())
  backup = back_up(tab)
  open_visit_in_row(tab, 6)
  delete_open_visit(tab)
  open_visit_in_row(tab, 5)
  tab.type("Depth, m", "0.77")
  restore(tab, backup)
  tab.reload()
  open_visit_in_row(tab, 6)
  expect flow_shown(tab) == "0.180 m³/s" and tab.value("Depth, m") == ""
  open_visit_in_row(tab, 5)
  expect flow_shown(tab) == "0.0400 m³/s" and tab.value("Depth, m") == "0.77"
  expect may_is_on_the_rating(tab)
}

test "a visit from before a flood is restored before it, with a note from another device" {
  tab = open_site(flooded_flume())
  office = open_tab("/", browser: "office")
  restore(office, back_up(tab))
  open_visit_in_row(office, 6)
  change_detail(office, "Note", "Before the flood.")
  restore(tab, back_up(office))
  open_visit_in_row(tab, 7)
  expect flow_shown(tab) == "0.180 m³/s" and not tab.is_visible("Before the flood.")
  delete_open_visit(tab)
  expect may_is_on_the_rating(tab)
}

test "a start is restored before the visit that followed it that day" {
  var visits = flooded_flume()[1..].list()
  visits[1].date = visits[0].date
  tab = open_site(visits)
  backup = back_up(tab)
  open_visit_in_row(tab, 5)
  delete_open_visit(tab)
  restore(tab, backup)
  expect may_is_on_the_rating(tab)
}

test "a morning's visit is restored before the evening's, whose bed has still risen" {
  tab = open_site([visit_on("2026-01-01", channel(1)), visit_on("2026-01-01", channel(0.7))])
  backup = back_up(tab)
  open_visit_in_row(tab, 2)
  delete_open_visit(tab)
  restore(tab, backup)
  open_screen(tab, :compare)
  expect tab.is_visible("Nothing to compare with yet")
  open_visit_in_row(tab, 1)
  expect badges(tab) == Badges { compare: "Bed has risen" }
}

test "a visit that's been corrected since the backup doesn't place the restored ones" {
  tab = open_site([visit_on("2026-01-01", channel(1)), visit_on("2026-01-01", channel(0.7))])
  backup = back_up(tab)
  open_visit_in_row(tab, 2)
  delete_open_visit(tab)
  change_detail(tab, "Note", "Weed")
  restore(tab, backup)
  expect tab.is_visible("Added 2 visits.")
  expect visits_listed(tab)
    == ["Jan 1, 2026", "1.050 m³/s", "Jan 1, 2026", "1.500 m³/s", "Jan 1, 2026", "1.050 m³/s"]
  for row in 1..=3 {
    open_visit_in_row(tab, row)
    expect tab.is_visible("Weed") == (row == 3)
  }
}
