import test_tabs { BrowserTab, css }
import ../pages { change_detail, detail_shown, open_site, start_visit, stored_book }
import ../rules/helpers { monthly }
import ../rules/logbook { Visit }
import ../rules/meter { Meter, pygmy }

with test_tabs

test "a new visit keeps the open one's meter and bank, but not its level or its note" {
  tab = open_site([Visit { ..monthly([1])[0], meter: pygmy, tape_from: :right, note: "Weed" }])
  expect tab.is_visible("Weed")
  start_visit(tab)
  expect tab.texts(css(".fact")) == ["No water level", "Pygmy meter", "Tape from the right bank"]
  expect not tab.is_visible("Weed")
}

// The dialog only has a pitch and an offset for a meter that it doesn't know.
fn open_with_another_meter() -> BrowserTab {
  open_site([Visit { ..monthly([1])[0], meter: Meter { pitch: 0.25, offset: 0.01 } }])
}

test "each of the details' numbers is accepted at its limit" {
  tab = open_with_another_meter()
  for (field, text) in [
    ("Water level, m", "-500.000"),
    ("Water level, m", "9000.000"),
    ("Marker to marker, m", "5000.00"),
    ("Pitch, m a turn", "2.0000"),
    ("Offset, m/s", "0.5000"),
  ] {
    change_detail(tab, field, text)
    expect detail_shown(tab, field) == text
  }
}

test "each of the details' numbers is refused just past its limit, and nothing changes" {
  tab = open_with_another_meter()
  before = stored_book(tab)
  for (field, text, message) in [
    ("Water level, m", "-500.001", "The water level must be from -500 to 9000 m."),
    ("Water level, m", "9000.001", "The water level must be from -500 to 9000 m."),
    (
      "Marker to marker, m",
      "5000.01",
      "The distance between the markers must be from 0 to 5000 m.",
    ),
    ("Pitch, m a turn", "0", "The pitch must be above 0, and at most 2 m."),
    ("Pitch, m a turn", "2.0001", "The pitch must be above 0, and at most 2 m."),
    ("Offset, m/s", "0.5001", "The offset must be from 0 to 0.5 m/s."),
  ] {
    change_detail(tab, field, text)
    expect tab.texts(css("dialog .danger")) == [message] and stored_book(tab) == before
    tab.click("Cancel")
  }
}
