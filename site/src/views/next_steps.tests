import test_tabs { css }
import ../pages { Badges, add_vertical, badges, download, flow_shown, open_section, open_site }
import ../rules/helpers { braided, edge, flume, section_of, vertical, visit_on, wall }
import ../rules/meter { Estimate }
import ../rules/section { Reading }
import ../rules/units { Meters }

with test_tabs

test "the suggestions follow the limit" {
  tab = open_section(braided())
  expect tab.is_visible("3 strips carry more than 10% of the flow. Take another reading at:")
  expect tab.texts(css(".suggestions button")) == ["1.50 m", "3.00 m", "4.50 m", "6.00 m"]
  tab.type("Strip limit", "20%")
  expect tab.texts(css(".suggestions button")) == ["3.00 m", "4.50 m", "6.00 m"]
  expect tab.count(css(".pin")) == 3 and tab.count(css("tr.heavy")) == 2
}

test "taking a suggested reading settles the strip" {
  // Twelve strips are 1 m wide, and the one at 13 m is 1.5 m wide and carries 10.7%.
  even = List.filled_by(13, i => vertical(Meters(i + 1), 1, 1))
  tab = open_section(section_of([edge(0), edge(15)].list() + even))
  expect tab.texts(css(".suggestions button")) == ["12.50 m", "14.00 m"]
  tab.click(css(".pin:last-child button"))
  expect tab.value("Tape, m") == "14.00" and tab.is_focused("Depth, m")
  add_vertical(tab, "14.00", "0.5", "40")
  expect tab.is_visible("No strip carries more than 10% of the flow.")
  expect tab.count(css(".pin")) == 0
}

test "what's missing is listed in place of suggestions, and leads to the form" {
  tab = open_section(section_of([edge(0), Reading { tape: 1, depth: 1 }]))
  expect tab.texts(css(".next-steps li span"))
    == ["The water's edge beyond 1.00 m is missing.", "The speed at 1.00 m is missing."]
  tab.click("Add the speed at 1.00 m")
  expect tab.is_focused("Turns")
  tab.click("Estimate")
  tab.type("Speed, m/s", "0.25")
  tab.press("enter")
  tab.click("Add the edge beyond 1.00 m")
  tab.type("Tape, m", "2")
  tab.press("enter")
  expect flow_shown(tab) == "0.250 m³/s"
  expect tab.texts(css(".doubts li")) == ["The speed at 1.00 m is an estimate."]
}

test "a strip that can't be split isn't passed as fine" {
  tab = open_section(section_of([edge(0), vertical(0.05, 1, 1), edge(0.1)]))
  expect tab.has_text(
    css(".next-steps"),
    "1 strip carries more than 10% of the flow, but there's no room",
  )
}

test "each limit lets a strip carry exactly that share, and no more" {
  (limit, count) = each(("5%", 20), ("10%", 10), ("20%", 5))
  speed: Estimate = each(1, 1.001)
  even = List.filled_by(count, i => vertical(Meters(i + 1), 1, if i == 0 { speed } else { 1 }))
  tab = open_section(section_of([edge(0), edge(Meters(count + 1))].list() + even))
  expect tab.texts(css(".next-steps option")) == ["5%", "10%", "15%", "20%"]
  if limit != "10%" { tab.type("Strip limit", limit) }
  expect tab.texts(css(".suggestions button")) == if speed == 1 { [] } else { ["0.50 m", "1.50 m"] }
}

test "every missing speed is listed, and its button opens that reading" {
  unmeasured = [Meters(1), Meters(3)].map(tape => Reading { tape, depth: 1 })
  tab = open_section(section_of([edge(0), vertical(2, 1, 1), edge(4)].list() + unmeasured))
  expect tab.texts(css(".next-steps li span"))
    == ["The speed at 1.00 m is missing.", "The speed at 3.00 m is missing."]
  tab.click("Add the speed at 3.00 m")
  expect tab.value("Tape, m") == "3.00"
}

const lone_edge_at_2 = "The edge at 2.00 m has water on both sides. An island needs two edges."

test "an island with one edge forgotten has no flow, until that edge is added" {
  section = section_of([edge(0), vertical(1, 1, 0.5), edge(2), vertical(11, 1, 0.5), edge(12)])
  tab = open_site([visit_on("2026-05-01", flume(1, 1, 1)), visit_on("2026-06-01", section)])
  expect flow_shown(tab) == "Not known yet"
  expect tab.count(css(".suggestions button")) == 0 and tab.count(css(".pin")) == 0
  expect badges(tab) == Badges {}
  expect tab.texts(css(".totals td"))[6] == "unknown"
  expect download(tab, "Download this sheet as CSV").text().lines().last()
    == "Total,,,,12.000,6.000,unknown,"
  expect tab.texts(css(".next-steps li span")) == [lone_edge_at_2]
  expect tab.texts(css(".doubts li"))
    == ["The speed at 1.00 m is an estimate.", "The speed at 11.00 m is an estimate."]

  tab.click("Add an edge to go with the one at 2.00 m")
  tab.type("Tape, m", "10")
  tab.press("enter")
  expect flow_shown(tab) == "1.000 m³/s" and tab.texts(css(".figures .amount"))[0] == "4.00 m"
  expect tab.texts(css(".suggestions button")) == ["0.50 m", "1.50 m", "10.50 m", "11.50 m"]
  expect badges(tab) == Badges { compare: "Bed has risen" }
}

test "a pier with one face forgotten has no flow, until that face is added" {
  face = wall(2, 1, 0.5)
  tab = open_section(section_of([edge(0), vertical(1, 1, 0.5), face, vertical(5, 1, 0.5), edge(6)]))
  expect flow_shown(tab) == "Not known yet"
  expect tab.texts(css(".next-steps li span")) == [lone_edge_at_2]

  tab.click("Add an edge to go with the one at 2.00 m")
  tab.click("Wall")
  tab.click("Estimate")
  tab.type("Tape, m", "4")
  tab.type("Depth, m", "1")
  tab.type("Speed, m/s", "0.5")
  tab.click("Add reading")
  expect flow_shown(tab) == "1.500 m³/s"
}

test "a bar that just touches the surface is two edges, 1 cm apart" {
  tab = open_section(section_of([
    edge(0), vertical(1, 1, 0.5), edge(2), edge(2.01), vertical(3, 1, 0.5), edge(4),
  ]))
  expect tab.count(css(".next-steps li span")) == 0
  expect flow_shown(tab) == "0.998 m³/s" and tab.texts(css(".figures .amount"))[0] == "3.99 m"
}
