import test_tabs { BrowserTab, css, open_tab }
import ../pages { Badges, badges, choose_role, open_screen, open_site, open_visit }
import ../rules/helpers { flume_visit, four_falling_months, four_months, without_a_speed }
import ../rules/section { Section }
import ../rules/units { Meters, Speed }

with test_tabs

fn open_rating(visits: List<Visit>) -> BrowserTab {
  tab = open_site(visits)
  open_screen(tab, :rating)
  tab
}

fn figures(tab: BrowserTab) -> List<Text> { tab.texts(css(".rating dd")) }

const advice = "Measure again, to tell a slip from a change in the river."

test "the rated flow is there before the first reading, and the rest waits for a total" {
  may = flume_visit(5, 0.6, 0.6)
  tab = open_rating(
    four_months() + [each(Visit { ..may, section: Section() }, without_a_speed(may))]
  )
  expect tab.texts(css(".equation > *")) == [
    "flow = 4.00 × (level − 0.300)^2.00",
    "C = 4.00, e = 0.300 m and b = 2.00. It covers 0.400 to 1.000 m.",
  ]
  expect figures(tab) == ["0.360 m³/s", "–", "–"] and badges(tab).rating == ""
  tab.click("See what's missing")
  expect tab.texts(css(".summary .rated")) == ["Rated flow 0.360 m³/s"]
}

test "a visit that's off the rating gets a warning, and the advice to measure again" {
  (speed, departure, shift, label): (Speed, Str, Str, Str) = each(
    (0.6, "0.0%", "0 mm", "On the rating"),
    (0.5, "-16.7%", "-26 mm", "Off the rating"),
    (0.648, "+8.0%", "+12 mm", "On the rating"),
    (0.649, "+8.2%", "+12 mm", "Off the rating"),
    (0, "-100.0%", "–", "Off the rating"),
  )
  tab = open_rating(four_months() + [flume_visit(5, 0.6, speed)])
  expect figures(tab) == ["0.360 m³/s", departure, shift] and badges(tab).rating == label
  is_off = label == "Off the rating"
  expect tab.texts(css("[role=tab] .warning")).has(label) == is_off
  expect tab.is_visible(advice) == is_off
}

test "a level that isn't covered is outside the rating, and has no figures on either tab" {
  expect badges(open_rating(four_months() + [flume_visit(5, 1, 1.96)])).rating == "On the rating"
  tab = open_rating(four_months() + [flume_visit(5, 1.01, 1.96)])
  expect badges(tab).rating == "Outside the rating" and figures(tab) == []
  open_screen(tab, :measure)
  expect tab.count(css(".summary .rated")) == 0
}

test "a visit with no level is asked for one" {
  tab = open_rating(four_months() + [Visit { ..flume_visit(5, 0.6, 0.6), level: none }])
  expect badges(tab).rating == "" and figures(tab) == []
  tab.click("Enter the water level")
  tab.type("Water level, m", "0.6")
  tab.click("Save details")
  expect badges(tab).rating == "On the rating"
}

test "when there's no rating, the page says why" {
  (visits, reason) = each(
    (four_months(), "A rating needs four visits from earlier days, and this one has only 3."),
    (
      List.filled_by(5, i => flume_visit(i + 1, if i < 2 { 0.4 } else { 0.6 }, 1)),
      "A rating needs three different water levels, and its 4 visits have fewer.",
    ),
    (
      List.filled_by(5, i => flume_visit(i + 1, Meters.units(40 + i * 3), 1)),
      "A rating needs water levels that span at least 10 cm, and its 4 visits' are closer.",
    ),
    (
      four_falling_months() + [flume_visit(5, 0.6, 0.6)],
      "No curve fits the 4 earlier visits, since their flows don't rise with the level as a river's do.",
    ),
  )
  tab = open_rating(visits)
  expect tab.is_visible(reason) and badges(tab).rating == ""
}

test "what's chosen for May changes June's rating, and not May's" {
  tab = open_rating(four_months() + [flume_visit(5, 0.6, 0.5), flume_visit(6, 0.6, 0.6)])
  expect tab.has_text(css(".equation"), "C = 4.01, e = 0.270 m and b = 2.25.")
  expect figures(tab) == ["0.331 m³/s", "+8.7%", "+13 mm"]
    and badges(tab).rating == "Off the rating"

  open_visit(tab, "May 1, 2026")
  choose_role(tab, "Left out")
  expect figures(tab) == ["0.360 m³/s", "-16.7%", "-26 mm"]
  open_visit(tab, "Jun 1, 2026")
  expect figures(tab) == ["0.360 m³/s", "0.0%", "0 mm"]

  open_visit(tab, "May 1, 2026")
  choose_role(tab, "Starts a new rating")
  expect figures(tab) == ["0.360 m³/s", "-16.7%", "-26 mm"]
  open_visit(tab, "Jun 1, 2026")
  expect badges(tab).rating == ""
  expect tab.is_visible(
    "A new rating was started on May 1, 2026, so the visits before that don't count."
  )
}

test "the example is off the rating, and its bed has risen" {
  tab = open_tab("/")
  expect badges(tab) == Badges { compare: "Bed has risen", rating: "Off the rating" }
  open_screen(tab, :rating)
  expect figures(tab)[0].starts_with("7.86") and figures(tab)[2] == "-94 mm"
}

test "the rating's visits are listed newest first, with their departures, and can be opened" {
  tab = open_rating(four_months() + [flume_visit(5, 0.6, 0.5), flume_visit(6, 0.6, 0.6)])
  expect tab.texts(css("tbody td")) == [
    "May 1, 2026", "0.600", "0.300", "-9.4%",
    "Apr 1, 2026", "0.500", "0.160", "+8.8%",
    "Mar 1, 2026", "0.800", "1.000", "+4.1%",
    "Feb 1, 2026", "1.000", "1.960", "-0.7%",
    "Jan 1, 2026", "0.400", "0.0400", "-1.8%",
  ]
  tab.click(css("tbody button", text: "May 1, 2026"))
  expect figures(tab) == ["0.360 m³/s", "-16.7%", "-26 mm"]
  expect tab.texts(css("tbody td:last-child")) == ["0.0%", "0.0%", "0.0%", "0.0%"]
}

test "the curve is drawn over just its range, with its own visits and this one" {
  left_out = Visit { ..flume_visit(5, 0.6, 0.5), role: :left_out }
  tab = open_rating(four_months() + [left_out, flume_visit(6, 1.4, 1)])
  expect tab.count(css(".dot")) == 5
  expect tab.attribute(css(".dot.now"), "aria-label") == "Jun 1, 2026: 1.400 m³/s at 1.400 m"

  // The chart runs from -0.196 to 2.156 m³/s, and from 1.5 m down to 0.3 m. At 0.7 m it's 0.64
  // m³/s.
  points = (tab.attribute(css(".chart polyline"), "points") else "").split(' ').list()
  expect [points[0], points[20], points[40]] == ["10.034,91.667", "35.544,66.667", "91.667,41.667"]
  expect points.size == 41
}

test "an unfinished visit is drawn as its level" {
  tab = open_rating(four_months() + [without_a_speed(flume_visit(5, 0.7, 1))])
  expect tab.count(css(".dot")) == 4 and tab.count(css(".dot.now")) == 0
  expect (tab.attribute(css(".band.level"), "style") else "").contains("top: 50%")
}

test "the Rating screen fits a phone, with the longest badges" {
  tab = open_rating(four_months() + [flume_visit(5, each(0.6, 1.01), 0.5)])
  tab.resize(320, 700)
  expect badges(tab).compare == "Flow has changed"
  for part in ["html", "[role=tablist]", ".visits"] {
    expect not tab.overflows_horizontally(css(part))
  }
}
