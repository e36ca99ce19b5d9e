// The advice on an unfinished sheet, where the rated flow stands in for the total.
import test_tabs { BrowserTab, css }
import ../pages {
  add_edge, badges, change_detail, choose_role, column_shown, download, flow_shown, open_screen,
  open_site, open_visit, open_visit_in_row,
}
import ../rules/helpers { edge, flume_visit, four_months, section_of, vertical, visit_on }
import ../rules/meter { Estimate }
import ../rules/section { Reading }
import ../rules/units { Level, Tape }

with test_tabs

// At 0.600 m, the four months give it a rated flow of 0.360 m³/s.
fn may(readings: [Reading], level: Level = 0.6) -> Visit {
  visit_on("2026-05-01", section_of(readings), level: level, id: 6)
}

fn open_may(readings: [Reading], level: Level = 0.6) -> BrowserTab {
  open_site(four_months() + [may(readings, level: level)])
}

fn usual(tape: Tape) -> Reading { vertical(tape, 0.3, 0.5) }

// The strips are 0.2, 0.3 and 0.2 m wide. At first they carry 0.030, 0.045 and 0.030 m³/s.
fn part_way(middle_speed: Estimate = 0.5) -> List<Reading> {
  [edge(0), usual(0.2), vertical(0.4, 0.3, middle_speed), usual(0.8)]
}

fn add_usual(tab: BrowserTab, tape: Str?) {
  if tape is some(place) { tab.type("Tape, m", place) }
  tab.click("Estimate")
  tab.type("Depth, m", "0.30")
  tab.type("Speed, m/s", "0.500")
  tab.click("Add reading")
}

fn what_next(tab: BrowserTab) -> List<Text> { tab.texts(css(".next-steps li span, .next-steps p")) }

// The sheet's marked rows and the suggested places, which the drawing has to have as many of.
fn expect_advice(tab: BrowserTab, marked: List<Text>, places: List<Text>) {
  expect tab.texts(css("tr.heavy [data-field=tape]")) == marked
  expect tab.texts(css(".suggestions button")) == places.map(place => "{place} m")
  expect tab.count(css(".strip.heavy")) == marked.size and tab.count(css(".pin")) == places.size
  if marked.is_empty() { expect tab.count(css(".next-steps p")) == 0 }
}

const far_edge_missing = "The water's edge beyond 0.80 m is missing."
const one_strip_over = "1 strip carries more than 10% of the rated flow. Take another reading at:"

test "a strip is over the limit as soon as the next vertical widens it" {
  tab = open_may([])
  add_edge(tab, "0")
  add_usual(tab, "0.20")
  add_usual(tab, "0.40")
  expect_advice(tab, [], [])

  add_usual(tab, "0.80")
  expect tab.texts(css("tr.heavy [data-field=flow]")) == ["0.045"]
  expect_advice(tab, ["0.40"], ["0.30", "0.60"])
  expect what_next(tab) == [far_edge_missing, one_strip_over]
  expect tab.attribute(css(".strip.heavy"), "data-tip") == "At 0.40 m: 0.30 m deep, 0.500 m/s"
  expect tab.attribute(css(".pin:last-child button"), "data-tip") == "Measure at 0.60 m"
}

test "the flow, the shares, the largest strip, the badges and the CSV wait for the total" {
  tab = open_may(part_way())
  expect flow_shown(tab) == "Not known yet" and tab.texts(css(".totals td"))[6] == "unknown"
  expect tab.is_visible("0.105 m³/s in the strips measured so far")
  expect column_shown(tab, "share") == ["", "", "", ""]
  expect tab.count(css(".bar span, .limit, [role=tab] .badge")) == 0
  expect tab.texts(css(".figures .amount")) == ["0.80 m", "0.21 m²", "–", "–"]
  expect download(tab, "Download this sheet as CSV").text().lines().last_items(3) == [
    "0.40,0.30,Estimate,0.500,0.300,0.090,0.045,",
    "0.80,0.30,Estimate,0.500,0.200,0.060,0.030,",
    "Total,,,,0.800,0.210,unknown,",
  ]
}

test "taking the suggested reading leaves only what's missing, and the estimates" {
  tab = open_may(part_way())
  tab.click("Measure at 0.60 m")
  expect tab.value("Tape, m") == "0.60"
  add_usual(tab, none)
  expect_advice(tab, [], [])
  expect what_next(tab) == [far_edge_missing]
  expect tab.texts(css(".doubts li"))
    == ["0.20", "0.40", "0.60", "0.80"].map(tape => "The speed at {tape} m is an estimate.")
}

test "the early advice follows the limit" {
  tab = open_may(part_way())
  tab.type("Strip limit", "15%")
  expect_advice(tab, [], [])
  tab.type("Strip limit", "5%")
  expect_advice(tab, ["0.20", "0.40", "0.80"], ["0.10", "0.30", "0.60"])
  expect tab.is_visible("3 strips carry more than 5% of the rated flow. Take another reading at:")
}

test "a strip may carry exactly the limit of the rated flow, forward or backward" {
  (speed, is_backward) = (each("0.400", "0.401"), each(false, true))
  tab = open_may(part_way())
  tab.click("Edit the reading at 0.40 m")
  tab.type("Speed, m/s", speed)
  if is_backward { tab.click(css("input[type=checkbox]")) }
  tab.click("Save")
  expect column_shown(tab, "speed")[2] == if is_backward { "-{speed}" } else { "{speed}" }
  if speed == "0.400" {
    expect_advice(tab, [], [])
  } else {
    expect_advice(tab, ["0.40"], ["0.30", "0.60"])
  }
}

test "the strip limit goes by the rated flow as it's shown" {
  // Unrounded, the rated flows are 0.37454 and 0.36240 m³/s.
  // The strips carry 0.0375 and 0.036225 m³/s, so each is on the other side of the limit by those.
  rounded_up = open_may([edge(0), vertical(0.5, 0.4, 0.375)], level: 0.606)
  expect rounded_up.is_visible("Rated flow 0.375 m³/s")
  expect_advice(rounded_up, [], [])

  rounded_down = open_may([edge(0), vertical(0.5, 0.3, 0.483)], level: 0.601)
  expect rounded_down.is_visible("Rated flow 0.362 m³/s")
  expect_advice(rounded_down, ["0.50"], ["0.25"])
}

test "the first vertical from either bank can be over the limit" {
  expect_advice(open_may([edge(0), usual(0.5)]), ["0.50"], ["0.25"])
  expect_advice(open_may([edge(2), usual(1.5)]), ["1.50"], ["1.75"])
}

test "the total takes over once the far edge is in" {
  tab = open_may(part_way())
  add_edge(tab, "1.00")
  expect flow_shown(tab) == "0.120 m³/s"
  expect badges(tab).rating == "Off the rating"
  expect what_next(tab) == ["3 strips carry more than 10% of the flow. Take another reading at:"]
  expect_advice(tab, ["0.20", "0.40", "0.80"], ["0.10", "0.30", "0.60", "0.90"])
}

test "with no rated flow, nothing is marked or suggested" {
  tab = open_may(part_way())
  level: Str? = each("1.010", "", none)
  if level is some(typed) {
    change_detail(tab, "Water level, m", typed)
  } else {
    open_visit(tab, "Apr 1, 2026")
    choose_role(tab, "Left out")
    open_visit(tab, "May 1, 2026")
  }

  expect tab.count(css(".summary .rated")) == 0 and what_next(tab) == [far_edge_missing]
  expect_advice(tab, [], [])
}

// With the other visit in the rating, the rated flow would be 0.331 m³/s, and a strip over its
// limit.
test "no visit from the same day or later is in the rated flow, even one that was begun first" {
  (month, is_begun_first) = each((5, true), (5, false), (6, false))
  (other, now) = (flume_visit(month, 0.6, 0.5), may(part_way(middle_speed: 0.4)))
  tab = open_site(four_months() + if is_begun_first { [other, now] } else { [now, other] })
  if not is_begun_first { open_visit_in_row(tab, 2) }
  expect what_next(tab)[0] == far_edge_missing
  expect tab.texts(css(".summary .rated")) == ["Rated flow 0.360 m³/s"]
  expect_advice(tab, [], [])
  open_screen(tab, :rating)
  expect tab.texts(css(".rating dd")) == ["0.360 m³/s", "–", "–"]
  expect tab.texts(css("tbody button"))
    == ["Apr 1, 2026", "Mar 1, 2026", "Feb 1, 2026", "Jan 1, 2026"]
}

test "a missing speed holds back no other strip's advice, and isn't over the limit itself" {
  tab = open_may(part_way() + [Reading { tape: 3, depth: 1 }, edge(4)])
  expect what_next(tab)[0] == "The speed at 3.00 m is missing."
  expect_advice(tab, ["0.40", "0.80"], ["0.30", "0.60", "1.90"])
}

test "nobody is sent onto an island, even while one of its edges is missing" {
  tab = open_may([edge(0), usual(0.2), edge(0.4), usual(3), usual(3.6)])
  expect_advice(tab, [], [])
  add_edge(tab, "2.80")
  expect_advice(tab, ["3.00", "3.60"], ["2.90", "3.30"])
}

test "a strip over the limit of the rated flow may have no room beside it" {
  tab = open_may([edge(0), vertical(0.09, 1, 1)])
  expect_advice(tab, ["0.09"], [])
  expect what_next(tab)[1]
    == "1 strip carries more than 10% of the rated flow, but there's no room for another vertical there."
}
