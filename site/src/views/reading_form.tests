import test_tabs { BrowserTab, css, role }
import ../pages { add_edge, add_vertical, column_shown, flow_shown, open_section, type_vertical }
import ../rules/helpers { braided }
import ../rules/section { Section }

with test_tabs

test "a river is measured from either bank, with the same flow" {
  is_from_far_bank = each(false, true)
  tab = open_section(Section())
  add_edge(tab, if is_from_far_bank { "6" } else { "1" })
  var verticals = [("2", "0.5", "60"), ("4", "1", "40")]
  if is_from_far_bank { verticals.reverse() }
  for (tape, depth, turns) in verticals { add_vertical(tab, tape, depth, turns) }
  expect flow_shown(tab) == "Not known yet"
  add_edge(tab, if is_from_far_bank { "1" } else { "6" })
  expect flow_shown(tab) == "2.114 m³/s"  // 1.5 × 0.5 × 1.013 + 2 × 1 × 0.677
  tab.reload()
  expect flow_shown(tab) == "2.114 m³/s"
}

test "the speed and the meter's depth are shown while typing" {
  tab = open_section(braided())
  type_vertical(tab, "3", "0,8", "20", seconds: "50")
  expect tab.is_visible("Meter at 0.6 of the depth, 0.48 m down")
  expect tab.texts(css("output")) == ["0.274 m/s"]
  tab.click(role(:checkbox, "Backward"))
  expect tab.texts(css("output")) == ["-0.274 m/s, backward"]
  tab.click("Add reading")
  expect flow_shown(tab) == "1.393 m³/s"  // 1.6125 - 0.8 × 0.274
  expect not tab.is_checked(role(:checkbox, "Backward"))
}

test "Enter goes to the next blank field, and even steps carry on" {
  tab = open_section(Section())
  add_edge(tab, "1")
  add_vertical(tab, "1.5", "0.3", "20")
  expect tab.is_focused("Tape, m")
  for (field, text) in [("Tape, m", "2"), ("Depth, m", "0.4"), ("Turns", "30")] {
    expect tab.is_focused(field)
    tab.type(field, text)
    tab.press("enter")
  }

  expect tab.is_focused("Seconds")
  tab.press("enter")
  expect column_shown(tab, "counts") == ["Water's edge", "20 in 40 s", "30 in 40 s"]
  expect tab.value("Tape, m") == "2.50" and tab.value("Turns") == "" and tab.is_focused("Depth, m")
}

test "Enter after the turns doesn't add a count with the last vertical's seconds" {
  tab = open_section(braided())
  add_vertical(tab, "3", "1", "60")
  tab.type("Tape, m", "6")
  tab.type("Depth, m", "0.5")
  tab.type("Turns", "30")
  tab.press("enter")
  expect not column_shown(tab, "tape").has("6.00") and tab.is_focused("Seconds")
  for key in ["5", "2", "enter"] { tab.press(key) }
  expect column_shown(tab, "counts").has("30 in 52 s")
}

// The form still has the 40 seconds of the vertical at 1 m.
fn after_one_vertical() -> BrowserTab {
  tab = open_section(Section())
  add_edge(tab, "0")
  add_vertical(tab, "1", "0.5", "40")
  tab
}

test "Enter in the tape, in the depth or on the tick stops at the last vertical's seconds" {
  tab = after_one_vertical()
  for (field, text) in [("Tape, m", "2"), ("Turns", "50"), ("Depth, m", "0.6")] {
    tab.type(field, text)
  }

  tab.press_in(each("Depth, m", "Tape, m", role(:checkbox, "Backward")), "enter")
  expect column_shown(tab, "tape") == ["0.00", "1.00"] and tab.is_focused("Seconds")
  for key in ["6", "0", "enter"] { tab.press(key) }
  expect column_shown(tab, "counts")[2] == "50 in 60 s" and column_shown(tab, "speed")[2] == "0.565"
}

test "with two points, Enter adds the reading only from the lower point's seconds" {
  tab = after_one_vertical()
  tab.click("Two points")
  type_vertical(tab, "2", "1", "50")
  tab.type("Turns at the lower point", "30")
  tab.type("Seconds at the lower point", "45")
  tab.press_in(each(css("#field-seconds"), "Backward at the lower point"), "enter")
  expect column_shown(tab, "tape").size == 2 and tab.is_focused("Seconds at the lower point")
  tab.press("enter")
  expect column_shown(tab, "counts")[2] == "50 in 40 s; 30 in 45 s"
}

test "from every control of a full form, Enter visits each Seconds that's left before it adds" {
  (kind, key) = each(("Vertical", "enter"), ("Wall", "shift+enter"))
  tab = after_one_vertical()
  tab.click("Two points")
  (upper, lower) = (css("#field-seconds"), css("#field-lower_seconds"))
  stops: List<(Text, List<Text>)> = [
    ("Tape, m", [upper, lower]),
    ("Depth, m", [upper, lower]),
    (css("#field-turns"), [upper, lower]),
    (css("fieldset:first-of-type [type=checkbox]"), [upper, lower]),
    (upper, [lower]),
    ("Turns at the lower point", [lower]),
    ("Backward at the lower point", [lower]),
    (lower, []),
  ]
  for i, (control, expected) in stops {
    tab.click(css("button", text: kind))
    type_vertical(tab, "{i + 2}", "1", "50")
    tab.type("Turns at the lower point", "30")
    tab.type("Seconds at the lower point", "45")
    tab.press_in(control, key)
    for seconds in expected {
      expect tab.is_focused(seconds) and column_shown(tab, "tape").size == i + 2
      tab.press(key)
    }

    expect column_shown(tab, "tape").size == i + 3
  }
}

test "in a correction or an estimate, Enter still saves from the depth or the tick" {
  tab = after_one_vertical()
  if each(true, false) {
    tab.click("Edit the reading at 1.00 m")
  } else {
    tab.click("Estimate")
    tab.type("Tape, m", "2")
    tab.type("Speed, m/s", "0.3")
  }

  tab.type("Depth, m", "0.6")
  tab.press_in(each("Depth, m", role(:checkbox, "Backward")), "enter")
  expect column_shown(tab, "depth").last() == "0.60"
}

test "in a correction, Enter goes from the turns to the seconds, and Shift+Enter saves at once" {
  tab = after_one_vertical()
  tab.click("Edit the reading at 1.00 m")
  tab.type("Turns", "50")
  tab.press("enter")
  expect tab.is_focused("Seconds") and column_shown(tab, "counts")[1] == "40 in 40 s"
  tab.press_in("Turns", "shift+enter")
  expect column_shown(tab, "counts")[1] == "50 in 40 s"
}

test "an old reading's seconds don't pass to the next vertical, however it's left" {
  tab = open_section(braided())
  type_vertical(tab, "3.2", "1", "60", seconds: "52")
  tab.click("Add reading")
  add_vertical(tab, "6.5", "0.3", "10")
  tab.click("Edit the reading at 3.20 m")
  tab.click(each("Save", "Cancel", "Delete", "Measure at 4.50 m"))
  expect tab.is_visible("Add a reading") and tab.value("Seconds") == ""
}

test "a mistake is pointed out, and nothing is saved or cleared" {
  tab = open_section(braided())
  add_vertical(tab, "4", "0.9", "30")
  expect tab.texts(css("#reading-problem")) == ["There's already a reading at 4.00 m."]
  expect tab.is_focused("Tape, m") and tab.value("Turns") == "30"
  expect flow_shown(tab) == "2.113 m³/s"
  tab.type("Tape, m", "3")
  expect tab.count(css("#reading-problem")) == 0
}

test "a depth can be sounded first, and its two counts added later" {
  tab = open_section(braided())
  add_vertical(tab, "3", "0.8", "")
  expect flow_shown(tab) == "Not known yet"
  tab.click("Edit the reading at 3.00 m")
  tab.click("Two points")
  type_vertical(tab, "3", "0.8", "60")
  expect tab.texts(css("legend"))
    == ["Meter at 0.2 of the depth, 0.16 m down", "Meter at 0.8 of the depth, 0.64 m down"]
  tab.type("Turns at the lower point", "20")
  tab.type("Seconds at the lower point", "50")
  tab.click("Backward at the lower point")
  tab.click("Save")
  expect flow_shown(tab) == "1.909 m³/s"  // 1.6125 + 0.8 × 0.370
}

test "an edit can be canceled, and a reading deleted from the drawing" {
  tab = open_section(braided())
  tab.click("Edit the reading at 4.00 m")
  tab.type("Speed, m/s", "3")
  tab.click("Cancel")
  expect flow_shown(tab) == "2.113 m³/s"
  tab.click(css(".strip.backward"))
  tab.click("Delete")
  expect flow_shown(tab) == "2.200 m³/s"  // The strip at 10 m is now 1.25 m wide.
}

test "a half-typed reading outlasts a reload, and isn't dropped without asking" {
  tab = open_section(braided())
  type_vertical(tab, "3", "0.8", "57")
  tab.reload()
  tab.click("Edit the reading at 4.00 m")
  tab.click("Keep it")
  expect tab.value("Turns") == "57"
  tab.click("Edit the reading at 4.00 m")
  tab.click("Discard")
  expect tab.value("Tape, m") == "4.00"
}

test "a correction that only changes the direction isn't dropped without asking" {
  tab = open_section(braided())
  tab.click("Edit the reading at 4.00 m")
  tab.click(role(:checkbox, "Backward"))
  tab.click("Edit the reading at 5.00 m")
  tab.click("Keep it")
  tab.click("Save")
  expect flow_shown(tab) == "-0.288 m³/s"  // 2.1125 - 2 × 1.2
}

test "a water's edge whose tape has been typed isn't dropped without asking" {
  tab = open_section(braided())
  tab.click(css("button", text: "Water's edge"))
  tab.type("Tape, m", "14")
  tab.click("Edit the reading at 4.00 m")
  expect tab.is_visible("Discard the reading that you're typing?")
  tab.click("Keep it")
  expect tab.value("Tape, m") == "14"
}

test "neither point's tick or turns pass to the next vertical" {
  tab = open_section(braided())
  tab.click("Two points")
  for tape in ["3", "6"] {
    type_vertical(tab, tape, "1", "60")
    tab.type("Turns at the lower point", "20")
    tab.type("Seconds at the lower point", "50")
    if tape == "3" {
      tab.click(css("fieldset:first-of-type [type=checkbox]"))
      tab.click("Backward at the lower point")
    }

    tab.click("Add reading")
    expect tab.value("Turns") == "" and tab.value("Turns at the lower point") == ""
  }

  expect column_shown(tab, "counts").filter(text => text.contains(";"))
    == ["60 in 40 s back; 20 in 50 s back", "60 in 40 s; 20 in 50 s"]
}
