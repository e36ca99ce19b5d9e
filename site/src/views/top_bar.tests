import test_tabs { BrowserTab, css }
import ../pages { add_vertical, column_shown, open_site, open_visit }
import ../rules/helpers { monthly }

with test_tabs

fn visit_shown(tab: BrowserTab) -> Text { tab.texts(css("#visits")).join("|") }

fn save_untouched(tab: BrowserTab, is_details: Bool) {
  tab.click(if is_details { "Edit details" } else { "Edit the reading at 4.00 m" })
  tab.click(if is_details { "Save details" } else { "Save" })
}

test "Undo and Redo open the visit that they change, though another was saved untouched" {
  is_details = each(true, false)
  tab = open_site(monthly([1, 1]))
  add_vertical(tab, "3.5", "1", "30")
  for (button, has_vertical) in [("Undo", false), ("Redo", true)] {
    open_visit(tab, "Jan 1, 2026")
    save_untouched(tab, is_details)
    tab.click(button)
    expect visit_shown(tab) == "Feb 1, 2026"
    expect column_shown(tab, "tape").has("3.50") == has_vertical
  }
}
