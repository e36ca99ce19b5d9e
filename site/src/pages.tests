// Helpers for the tests that open the page.
import json
import test_tabs { BrowserTab, TestFile, css, open_tab, role }
import ./rules/helpers { visit_on }
import ./rules/logbook { Logbook, Site, Visit, read_logbook }
import ./rules/section { Section }
import ./rules/units { Tape }
import ./views/screens { Screen }

// Opens the page on a site that has just these visits.
pub fn open_site(visits: List<Visit>, span: Tape? = none) -> BrowserTab {
  var book = Logbook()
  _ = book.add_site(Site { id: 0, name: "Mill Brook", span, visits })
  tab = open_tab("/")
  tab.store(:unsent, "logbook", json.encode(book))
  tab.close()
  open_tab("/")
}

pub fn open_section(section: Section) -> BrowserTab { open_site([visit_on("2026-06-01", section)]) }

pub fn open_screen(tab: BrowserTab, screen: Screen) {
  tab.click(css("[role=tab]", showing: screen.label))
}

// What each screen's tab says beside its name.
pub data Badges { measure: Text = "", compare: Text = "", rating: Text = "" }

pub fn badges(tab: BrowserTab) -> Badges {
  shown =
    Screen.all.map(it => tab.texts(css("[role=tab]:nth-child({Int(it) + 1}) .badge")).join("|"))
  Badges { measure: shown[0], compare: shown[1], rating: shown[2] }
}

pub fn flow_shown(tab: BrowserTab) -> Text { tab.texts(css(".total .amount")).join("|") }

pub fn add_edge(tab: BrowserTab, tape: Str) {
  tab.click(css("button", text: "Water's edge"))
  tab.type("Tape, m", tape)
  tab.click("Add reading")
}

pub fn type_vertical(tab: BrowserTab, tape: Str, depth: Str, turns: Str, seconds: Str = "40") {
  tab.type("Tape, m", tape)
  tab.type("Depth, m", depth)
  tab.type("Turns", turns)
  tab.type("Seconds", seconds)
}

pub fn add_vertical(tab: BrowserTab, tape: Str, depth: Str, turns: Str) {
  type_vertical(tab, tape, depth, turns)
  tab.click("Add reading")
}

pub fn column_shown(tab: BrowserTab, field: Str) -> List<Text> {
  tab.texts(css("[data-field={field}]"))
}

pub fn site_shown(tab: BrowserTab) -> Text { tab.texts(css("h1")).join("|") }

pub fn choose_site(tab: BrowserTab, name: Str) {
  tab.click(css("#sites"))
  tab.click(role(:menuitemradio, name))
}

pub fn add_site(tab: BrowserTab, name: Str) {
  tab.click("New site")
  tab.type("Site name", name)
  tab.click("Start measuring")
}

pub fn visit_shown(tab: BrowserTab) -> Text { tab.texts(css("#visits")).join("|") }

// Each visit's date and then its flow, from the menu of visits.
pub fn visits_listed(tab: BrowserTab) -> List<Text> {
  tab.click(css("#visits"))
  listed = tab.texts(css("[role=menuitemradio] span"))
  tab.press("escape")
  listed
}

pub fn open_visit(tab: BrowserTab, date: Str) {
  tab.click(css("#visits"))
  tab.click(css("[role=menuitemradio] .date", text: date))
}

// This is for visits that share a date. The menu is newest first, and counts from 1.
pub fn open_visit_in_row(tab: BrowserTab, row: Int) {
  tab.click(css("#visits"))
  tab.click(css("[role=menuitemradio]:nth-of-type({row})"))
}

pub fn start_visit(tab: BrowserTab) {
  tab.click("New visit")
  tab.click("Start measuring")
}

pub fn change_detail(tab: BrowserTab, field: Str, text: Str) {
  tab.click("Edit details")
  tab.type(field, text)
  tab.click("Save details")
}

pub fn detail_shown(tab: BrowserTab, field: Str) -> Text {
  tab.click("Edit details")
  shown = tab.value(field)
  tab.click("Cancel")
  shown
}

pub fn choose_role(tab: BrowserTab, label: Str) { change_detail(tab, "Use in the rating", label) }

pub fn role_shown(tab: BrowserTab) -> Text { detail_shown(tab, "Use in the rating") }

pub fn choose_command(tab: BrowserTab, label: Str) {
  tab.click("More")
  tab.click(label)
}

pub fn download(tab: BrowserTab, command: Str) -> TestFile {
  choose_command(tab, command)
  tab.downloads().last() else panic("the command downloads a file")
}

pub fn renumber(tab: BrowserTab) { choose_command(tab, "Renumber from the other bank") }

pub fn save_untouched(tab: BrowserTab, is_details: Bool) {
  tab.click(if is_details { "Edit details" } else { "Edit the reading at 4.00 m" })
  tab.click(if is_details { "Save details" } else { "Save" })
}

pub fn delete_open_visit(tab: BrowserTab) {
  choose_command(tab, "Delete this visit")
  tab.click("Delete visit")
}

pub fn stored_book(tab: BrowserTab) -> Logbook {
  read_logbook(tab.stored(:unsent, "logbook") else "") else panic("it was saved")
}

pub fn back_up(tab: BrowserTab) -> List<u8> {
  choose_command(tab, "Back up or restore")
  tab.click("Download a backup")
  tab.click("Close")
  tab.downloads().last()?.body else []
}

pub fn restore(tab: BrowserTab, contents: [u8]) {
  choose_command(tab, "Back up or restore")
  tab.add_file("backup.json", "application/json", contents)
  tab.drop_files(css("dialog h2"), ["backup.json"])
}
