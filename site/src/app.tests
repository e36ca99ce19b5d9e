import random
import test_tabs { BrowserTab, css, open_tab, role }
import ./pages {
  add_edge, add_vertical, change_detail, choose_role, choose_site, column_shown, delete_open_visit,
  flow_shown, open_screen, open_section, open_site, open_visit, role_shown, site_shown, start_visit,
  type_vertical, visit_shown, visits_listed,
}
import ./rules/helpers { Point, Small, braided, edge, river_of, section_of, visit_on }
import ./rules/logbook { Visit }
import ./rules/meter { Count, Meter }
import ./rules/section { Reading, Section }

with test_tabs

test "the README's example gives the flow, the figures and the suggestions that it shows" {
  tab = open_tab("/")
  tab.click("New site")
  tab.type("Site name", "Ford")
  tab.type("Water level, m", "0.600")
  tab.click("Start measuring")
  tab.type("Tape, m", "0")
  tab.click("Add reading")
  add_vertical(tab, "1", "0.50", "40")
  add_vertical(tab, "2", "0.80", "60")
  type_vertical(tab, "3", "0.40", "20", seconds: "50")
  tab.click(role(:checkbox, "Backward"))
  tab.click("Add reading")
  add_edge(tab, "4")
  expect flow_shown(tab) == "1.039 m³/s"
  expect tab.is_visible("after subtracting 0.110 that runs backward")
  expect column_shown(tab, "speed") == ["", "0.677", "1.013", "-0.274", ""]
  expect tab.texts(css(".figures .amount")) == ["4.00 m", "1.70 m²", "0.611 m/s", "78.0%"]
  expect tab.texts(css(".suggestions button")) == ["0.50 m", "1.50 m", "2.50 m", "3.50 m"]
}

test "a new site is measured with its own meter, and the old one is still there" {
  tab = open_section(braided())
  tab.click(css("#sites"))
  tab.click("Add a site")
  tab.type("Site name", "Ford")
  tab.type("Current meter", "Another meter")
  tab.type("Pitch, m a turn", "0.25")
  tab.type("Offset, m/s", "0.01")
  tab.click("Start measuring")
  expect tab.texts(css(".fact"))
    == ["No water level", "Meter 0.2500 n + 0.0100", "Tape from the left bank"]
  expect tab.is_focused("Tape, m")
  add_edge(tab, "0")
  add_vertical(tab, "1", "0.5", "80")
  add_edge(tab, "2")
  expect flow_shown(tab) == "0.255 m³/s"
  choose_site(tab, "Mill Brook")
  expect flow_shown(tab) == "2.113 m³/s"
}

test "a new visit starts empty, and each visit keeps its own half-typed reading" {
  tab = open_section(braided())
  tab.type("Depth, m", "0.77")
  tab.click("New visit")
  expect tab.value("Water level, m") == ""

  // A name typed here would rename the site, when a new one was meant.
  expect tab.count("Site name") == 0
  tab.type("Date", "2026-07-04")
  tab.click("Start measuring")
  expect tab.is_visible("No readings yet.")
  expect visits_listed(tab) == ["Jul 4, 2026", "unfinished", "Jun 1, 2026", "2.113 m³/s"]
  open_visit(tab, "Jun 1, 2026")
  expect tab.value("Depth, m") == "0.77"
}

test "a reading goes into the open visit, and leaves the site's other ones alone" {
  tab = open_site([visit_on("2026-05-01", braided()), visit_on("2026-06-01", braided())])
  add_vertical(tab, "3", "1", "60")
  tab.reload()
  expect visits_listed(tab) == ["Jun 1, 2026", "2.626 m³/s", "May 1, 2026", "2.113 m³/s"]
}

test "a reload comes back to the visit that was being typed in" {
  tab = open_site([visit_on("2026-05-01", braided()), visit_on("2026-06-01", braided())])
  open_visit(tab, "May 1, 2026")
  type_vertical(tab, "3", "1", "57")
  tab.reload()
  expect visit_shown(tab) == "May 1, 2026" and tab.value("Turns") == "57"
}

test "changing the meter works the speeds out again from the turns" {
  tab = open_section(braided())
  add_vertical(tab, "3", "1", "60")
  change_detail(tab, "Current meter", "Pygmy")
  expect flow_shown(tab) == "2.062 m³/s"  // 1.6125 + 0.449
}

test "details that are wrong are refused, and Cancel changes nothing" {
  tab = open_section(braided())
  tab.click("New site")
  for (field, text, message) in [
    ("Site name", " ", "Give the site a name."),
    ("Site name", "Mill Brook", "There's already a site with that name."),
    ("Site name", "Ford", "The water level must be a number."),
  ] {
    tab.type("Water level, m", "high")
    tab.type(field, text)
    tab.click("Start measuring")
    expect tab.texts(css("dialog .danger")) == [message]
  }

  tab.click("Cancel")
  expect site_shown(tab) == "Mill Brook"
}

type Work = reading | edge | correction | details | new_site

// Types something, and returns the button that saves it.
fn begin(tab: BrowserTab, work: Work) -> Text {
  match work {
    :reading => type_vertical(tab, "3", "1", "60")
    :edge => {
      tab.click(css("button", text: "Water's edge"))
      tab.type("Tape, m", "14")
    }
    :correction => {
      tab.click("Edit the reading at 4.00 m")
      tab.type("Depth, m", "1.1")
    }
    :details => {
      tab.click("Edit details")
      tab.type("Note", "Weed on the gauge.")
    }
    :new_site => {
      tab.click("New site")
      tab.type("Site name", "Ford")
    }
  }

  match work {
    :reading | :edge => "Add reading"
    :correction => "Save"
    :details => "Save details"
    :new_site => "Start measuring"
  }
}

test "the browser asks before the page is left, just when something would be lost with it" {
  set_time_limit(2m)
  (is_finished, is_full) = each((false, false), (true, false), (true, true))
  tab = open_section(braided())
  tab.set_storage_full(is_full)
  button = begin(tab, Work.all[each(0..Work.all.size)])
  if is_finished { tab.click(button) }
  tab.reload()
  expect tab.browser_messages() == if is_finished and not is_full { [] } else { ["Leave site?"] }
}

test "the browser asks about a half-typed reading in any visit that hasn't been deleted" {
  is_deleted = each(false, true)
  tab = open_site([visit_on("2026-05-01", braided()), visit_on("2026-06-01", braided())])
  tab.type("Depth, m", "0.77")
  if is_deleted { delete_open_visit(tab) } else { open_visit(tab, "May 1, 2026") }

  tab.reload()
  expect tab.browser_messages().size == if is_deleted { 0 } else { 1 }
}

test "a new visit is in the rating, whatever was chosen for the one that's open" {
  tab = open_section(braided())
  choose_role(tab, "Starts a new rating")
  expect role_shown(tab) == "new_start"
  start_visit(tab)
  expect tab.is_visible("No readings yet.") and role_shown(tab) == "in_rating"
}

test "the Measure and Compare screens fit a phone" {
  tab = open_tab("/")
  tab.resize(375, 700)
  tab.click("Two points")
  expect not tab.overflows_horizontally(css("html"))
    and not tab.overflows_horizontally(css(".sheet"))
  open_screen(tab, :compare)
  expect not tab.overflows_horizontally(css("html"))
}

test "the widest, deepest and fastest river that can be entered is added up exactly" {
  torrent = Reading {
    tape: 2500,
    depth: 100,
    current: :one_point(Count { turns: 9999, seconds: 200 }),
  }

  visit = visit_on("2026-06-01", section_of([edge(0), torrent, edge(5000)]))
  tab = open_site([Visit { ..visit, meter: Meter { pitch: 2, offset: 0.5 } }])
  expect flow_shown(tab) == "25122500.0 m³/s"  // 2500 × 100 × 100.49
  expect tab.texts(css(".suggestions button")) == ["1250.00 m", "3750.00 m"]
}

test "any river can be drawn and compared with any other" {
  set_time_limit(2m)
  seed = each(0..8)
  var generator = random.new(seed)
  visits = ["2026-01-01", "2026-02-01"].map(date => visit_on(date, random_river(edit generator)))
  tab = open_site(visits)
  expect tab.count(css("[data-field=tape]")) == visits[1].section.readings.size
  open_screen(tab, :compare)
  expect tab.count(css(".finding")) == 1 and not tab.screen().contains("NaN")
}

// A finished section with eddies, still water, islands and walls.
fn random_river(edit generator: random.Rng) -> Section {
  var points = List<(Small, Point)>()
  for _ in 0..=generator.below(3) {
    (depth, speed) = (generator.below(40) + 1, i8(generator.below(5) - 2))
    points.push(
      (generator.below(40), if generator.below(2) == 0 { :dry } else { :wall(depth, speed) })
    )
    points.push((generator.below(40), :open(depth, speed)))
    points.push((generator.below(40), :dry))
  }

  river_of(points)
}

test "clicking and typing at random breaks nothing" {
  set_time_limit(2m)
  open_tab("/").run_random_steps(150)
}
