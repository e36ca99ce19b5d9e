import test_tabs { BrowserTab, css }
import ../pages { Badges, badges, change_detail, open_screen, open_site }
import ../rules/helpers {
  edge, flume, flume_visit, four_months, monthly, section_of, vertical, visit_on,
}
import ../rules/section { Reading }
import ../rules/units { Depth, FineMeters, Speed, Tape }

with test_tabs

fn open_comparison(visits: List<Visit>, span: Tape? = none) -> BrowserTab {
  tab = open_site(visits, span: span)
  open_screen(tab, :compare)
  tab
}

// The bed was flat at 0 m on the gauge, and now slopes from 0.5 m down to -0.1 m.
fn three_visits() -> List<Visit> {
  [
    visit_on("2026-01-01", flume(1.2, 1.2, 1), level: 1.2),
    visit_on("2026-02-01", flume(1, 1, 1), level: 1),
    visit_on("2026-03-01", flume(0.5, 1.1, 1), level: 1),
  ]
}

test "a risen bed is reported, with where it moved and what that did to the flow" {
  tab = open_comparison(three_visits())
  expect badges(tab) == Badges { compare: "Bed has risen" }
  expect tab.texts(css(".finding > *")) == [
    "The bed has risen",
    "Since Feb 1, 2026, the bed is 20 cm higher on average. It has filled by up to 50 cm near 1.0 m, and been scoured by up to 10 cm near 11.0 m.",
    "At this water level, the river as it was then would carry about 10.00 m³/s. This visit measured 8.000 m³/s, which is 20.0% less.",
    "The earlier flow was scaled by Manning's formula, since no rating covers both levels.",
  ]
}

test "an older copy of the same visit, or a check on the same day, doesn't hide a risen bed" {
  again = Visit { ..three_visits()[2], id: 1, note: "Corrected." }
  tab = open_comparison(three_visits() + [again])
  expect badges(tab) == Badges { compare: "Bed has risen" }
  expect tab.has_text(css(".finding"), "Since Feb 1, 2026")
  tab.click(css("tbody button", text: "Mar 1, 2026"))
  expect tab.texts(css(".finding h2")) == ["No sign of a shifting bed"]
}

test "a wider tolerance brings in another visit, whose flow is scaled to this level" {
  tab = open_comparison(three_visits())
  expect tab.count(css("tbody tr")) == 1
  tab.type("Within", "20 cm")

  // 12 × (1 / 1.2) to the power of 5/3 is 8.856.
  expect tab.texts(css("tbody tr:last-child td"))
    == ["Jan 1, 2026", "1.200", "12.000", "8.86", "-9.7%", "+20 cm", "Bed has risen"]
  tab.click("Jan 1, 2026")
  expect tab.has_text(css(".finding"), "Since Jan 1, 2026")
}

test "the overlay draws each bed, with the fill above the old one and the scour below" {
  tab = open_comparison(three_visits())

  // Its heights run from 1.154 m down to -0.254 m.
  expect (tab.attribute(css("polyline.before"), "points") else "").contains(
    "5.357,81.96 50,81.96 94.643,81.96"
  )
  expect (tab.attribute(css("polyline.after"), "points") else "").contains(
    "5.357,46.449 50,67.756 94.643,89.063"
  )
  drawing = tab.bounding_box(css(".compare .drawing"))
  for (shape, top, bottom) in [("polygon.fill", 0.464, 0.82), ("polygon.scour", 0.82, 0.891)] {
    box = tab.bounding_box(css(shape))
    expect ((box.y - drawing.y) / drawing.height).is_near(top, 0.005)
    expect ((box.y + box.height - drawing.y) / drawing.height).is_near(bottom, 0.005)
  }
}

test "beds that could only be lined up roughly say so, until the markers' distance is entered" {
  turned = Visit { ..visit_on("2026-01-01", flume(1.1, 0.5, 1)), tape_from: :right }
  tab = open_comparison([turned, visit_on("2026-03-01", flume(0.5, 1.1, 1))])
  expect tab.count(css(".compare .alert")) == 1
  change_detail(tab, "Marker to marker, m", "12")
  expect tab.count(css(".compare .alert")) == 0
  expect tab.is_visible("No sign of a shifting bed")
}

test "when there's nothing to compare, the page says why" {
  finished = visit_on("2026-03-01", flume(1, 1, 1))
  expect open_comparison([finished])
    .is_visible("This site has no earlier visit with both a flow and a water level.")
  expect open_comparison([visit_on("2026-01-01", flume(1, 1, 1), level: 1.45), finished])
    .is_visible("The nearest earlier water level is 0.450 m away from this one.")
  expect open_comparison([Visit { ..finished, level: none }])
    .is_visible("This visit has no water level")

  tab = open_comparison([Visit { ..finished, section: section_of([edge(0), vertical(1, 1, 1)]) }])
  tab.click("See what's missing")
  expect tab.is_visible("The water's edge beyond 1.00 m is missing.")
}

test "each visit is plotted at its flow and level, and the curve goes through the earlier one" {
  tab = open_comparison(three_visits())
  chart = tab.bounding_box(css(".chart"))

  // The chart runs from -1.2 to 13.2 m³/s, and from 1.23 m down to 0.87 m.
  places = tab.bounding_boxes(css(".dot")).map(dot => {
    flow = (dot.x + dot.width / 2.0 - chart.x) / chart.width * 14.4 - 1.2
    level = 1.23 - (dot.y + dot.height / 2.0 - chart.y) / chart.height * 0.36
    "{flow.to_fixed(0)} at {level.to_fixed(2)}"
  })

  expect places == ["12 at 1.20", "10 at 1.00", "8 at 1.00"]
  expect tab.attribute(css(".dot.now"), "aria-label") == "Mar 1, 2026: 8.000 m³/s at 1.000 m"
  expect (tab.attribute(css(".chart polyline"), "points") else "").contains(" 77.778,63.889 ")
}

test "the left bank stays on the left when the tape's zero is on the right" {
  tab = open_comparison(three_visits())
  change_detail(tab, "Tape's zero is on the", "Right bank")
  expect tab.is_visible("Tape from the right bank")
  expect (tab.attribute(css("polyline.after"), "points") else "").contains(
    "94.643,46.449 50,67.756 5.357,89.063"
  )
}

test "levels are similar within 10 cm at first, and then within just what's chosen" {
  gaps = [-301, -300, 201, 200, -101, -100, 51, 50, -21, -20]
  earlier =
    gaps.map(gap => visit_on("2026-01-01", flume(1, 1, 1), level: FineMeters.units(1000 + gap)))
  tab = open_comparison(earlier + [visit_on("2026-03-01", flume(1, 1, 1))])
  expect tab.count(css("tbody tr")) == 5
  choices = tab.texts(css(".visits option"))
  expect choices == ["2 cm", "5 cm", "10 cm", "20 cm", "30 cm"]
  for i, choice in choices {
    tab.type("Within", choice)
    expect tab.count(css("tbody tr")) == 2 * i + 1
  }
}

test "a change is placed on this visit's own tape, when that starts on the right" {
  now = Visit { ..visit_on("2026-03-01", flume(0.5, 1.1, 1)), tape_from: :right }
  tab = open_comparison([visit_on("2026-02-01", flume(1, 1, 1)), now], span: 12)
  expect tab.has_text(
    css(".finding"),
    "filled by up to 50 cm near 1.0 m, and been scoured by up to 10 cm near 11.0 m",
  )
}

test "a bed that creeps is found against the visit since which it has shifted" {
  expect badges(open_comparison(monthly([1, 0.96]))) == Badges { compare: "Steady" }
  expect badges(open_comparison(monthly([0.92, 0.96, 1]))) == Badges { compare: "Bed has dropped" }

  tab = open_comparison(monthly([1, 0.96, 0.92]))
  expect badges(tab) == Badges { compare: "Bed has risen" }
  expect tab.texts(css(".finding h2")) == ["The bed has risen"]
  expect tab.has_text(css(".finding"), "Since Jan 1, 2026, the bed is 6 cm higher on average.")
  expect tab.has_text(css(".finding"), "which is 8.0% less.")
  expect tab.texts(css(".compare figure:has(.drawing) .legend span"))[1] == "Jan 1, 2026"
  expect tab.texts(css("tbody td")) == [
    "Feb 1, 2026", "1.000", "1.440", "1.44", "-4.2%", "+3 cm", "Steady",
    "Jan 1, 2026", "1.000", "1.500", "1.50", "-8.0%", "+6 cm", "Bed has risen",
  ]
  expect tab.texts(css("tbody [aria-current]")) == ["Jan 1, 2026"]

  tab.click("Feb 1, 2026")
  expect tab.texts(css(".finding h2")) == ["No sign of a shifting bed"]
  expect badges(tab) == Badges { compare: "Bed has risen" }
}

test "a shift that was already there at the previous visit is old news, unless it goes on" {
  settled = open_comparison(monthly([1, 0.96, 0.92, 0.92]))
  expect badges(settled) == Badges { compare: "Steady" }
    and settled.has_text(css(".finding"), "Since Mar 1, 2026")

  rising = open_comparison(monthly([1, 0.96, 0.92, 0.88]))
  expect badges(rising) == Badges { compare: "Bed has risen" }
  expect rising.has_text(css(".finding"), "Since Feb 1, 2026, the bed is 6 cm higher on average.")
}

test "whether a shift is old news goes by the markers' distance too" {
  // On the left bank's tape, January's channel was from 6 m to 10 m.
  var visits = monthly([1, 1, 1])
  visits[0].tape_from = :right
  tab = open_comparison(visits, span: 12)
  expect tab.texts(css("tbody td:last-child")) == ["Steady", "Bed has moved"]
  expect badges(tab) == Badges { compare: "Steady" }
    and tab.has_text(css(".finding"), "Since Feb 1, 2026")
}

// January's channel is 1 m deep. February's has the same distances, on a tape from the right bank.
fn from_opposite_banks(later_depth: Depth) -> List<Visit> {
  var visits = monthly([1, later_depth])
  visits[1].tape_from = :right
  visits
}

test "beds from opposite banks aren't called steady until the markers' distance is entered" {
  (span, label, headline) = each(
    ("12", "Bed has moved", "The bed has moved sideways"),
    ("8", "Steady", "No sign of a shifting bed"),
  )
  tab = open_comparison(from_opposite_banks(1))
  expect tab.texts(css("[role=tab] .badge.warning")) == ["Not lined up"]
  expect tab.texts(css(".finding h2")) == ["The beds can't be lined up yet"]
  expect tab.texts(css("tbody td"))
    == ["Jan 1, 2026", "1.000", "1.500", "1.50", "0.0%", "0 cm", "Not lined up"]
  expect tab.texts(css("tbody .warning")) == ["Not lined up"]
  expect tab.count(css("polyline.before")) == 1 and tab.count(css(".compare .alert")) == 1

  tab.click("Enter the distance")
  tab.type("Marker to marker, m", span)
  tab.click("Save details")
  expect badges(tab) == Badges { compare: label }
    and tab.texts(css("tbody td:last-child")) == [label]
  expect tab.texts(css(".finding h2")) == [headline]
  expect not tab.is_visible("Enter the distance")
}

test "a shift is reported without the markers' distance, with a note on how it was lined up" {
  tab = open_comparison(from_opposite_banks(0.8))
  expect badges(tab) == Badges { compare: "Bed has risen" }
  expect tab.has_text(css(".finding"), "the bed is 15 cm higher on average.")
  expect tab.has_text(css(".compare .alert"), "the beds are only lined up by their water")
}

fn says_impossible(tab: BrowserTab, span: Tape) -> Bool {
  tab.has_text(
    css(".compare"),
    "The distance between the markers, {span} m, can't be right, since there's a reading at 6.00 m.",
  )
}

test "a distance that a reading is past lines up no beds, and the page says that it's wrong" {
  span: Tape = each(5.99, 3, 0)
  tab = open_comparison(from_opposite_banks(1), span: 8)
  expect badges(tab) == Badges { compare: "Steady" } and tab.count(css(".compare .alert")) == 0
  change_detail(tab, "Marker to marker, m", "{span}")
  expect badges(tab) == Badges { compare: "Not lined up" } and says_impossible(tab, span)
  tab.click("Enter the distance")
  expect tab.value("Marker to marker, m") == "{span}"
}

test "a shift is reported though a reading is past the markers' distance, with a note of that" {
  tab = open_comparison(from_opposite_banks(0.8), span: 3)
  expect badges(tab) == Badges { compare: "Bed has risen" } and says_impossible(tab, 3)
}

test "an earlier visit's reading can be past the far marker, but one right at it isn't" {
  var visits = from_opposite_banks(1)
  visits[1].section =
    section_of(visits[1].section.readings.map(it => Reading { ..it, tape: it.tape - 2 }))
  expect badges(open_comparison(visits, span: 6)) == Badges { compare: "Steady" }
  tab = open_comparison(visits, span: 5)
  expect badges(tab) == Badges { compare: "Not lined up" } and says_impossible(tab, 5)
}

test "beds from the same bank don't need the distance, so nothing is said of it" {
  tab = open_comparison(monthly([1, 1]), span: 3)
  expect badges(tab) == Badges { compare: "Steady" } and tab.count(css(".compare .alert")) == 0
}

test "where the rating covers both levels, it scales the earlier flow" {
  (speed, change, label): (Speed, Str, Str) =
    each((0.6, "0.0%", "Steady"), (0.5, "-16.7%", "Flow has changed"))
  tab = open_comparison(four_months() + [flume_visit(5, 0.6, speed)])
  expect badges(tab).compare == label
  expect tab.texts(css("tbody td"))
    == ["Apr 1, 2026", "0.500", "0.160", "0.36", change, "0 cm", label]
  expect tab.is_visible("The earlier flow was scaled by this visit's rating.")
}

test "outside the rating, Manning's formula scales the earlier flow" {
  tab = open_comparison(four_months() + [flume_visit(5, 1.01, 1.96)])
  expect tab.texts(css("tbody td"))
    == ["Feb 1, 2026", "1.000", "1.960", "1.99", "-0.7%", "0 cm", "Steady"]
  expect tab.has_text(css(".finding"), "scaled by Manning's formula")
}

test "the chart's curve follows the rating, and stops where that does" {
  tab = open_comparison(four_months() + [flume_visit(5, 0.95, 1.779)])

  // The chart runs from -0.196 to 2.156 m³/s, and from 1.115 m down to 0.335 m. The rating gives
  // 1.21 m³/s at 0.85 m, where Manning's formula would give 1.49, and ends at 1 m.
  points = (tab.attribute(css(".chart polyline"), "points") else "").split(' ').list()
  expect points.first() == "59.779,33.974" and points.last() == "91.667,14.744"
}
