import test_tabs { css }
import ../pages { flow_shown, open_section }
import ../rules/helpers { braided, edge, section_of, vertical }
import ../rules/section { Reading, Section }
import ../rules/units { Depth }

with test_tabs

test "the summary has the flow, less its eddy, and the width, less its island" {
  tab = open_section(braided())
  expect flow_shown(tab) == "2.113 m³/s"
  expect tab.is_visible("after subtracting 0.038 that runs backward")
  expect tab.texts(css(".figures .amount")) == ["8.50 m", "3.70 m²", "0.571 m/s", "56.8%"]
  expect tab.is_visible("2.00 m dry left out") and tab.is_visible("5 verticals")
}

test "a missing speed holds back the flow, and all that depends on it" {
  var section = braided()
  section.add(Reading { tape: 3, depth: 0.8 })
  tab = open_section(section)
  expect flow_shown(tab) == "Not known yet"
  expect tab.is_visible("1.613 m³/s in the strips measured so far")
  expect tab.texts(css(".figures .amount")) == ["8.50 m", "3.75 m²", "–", "–"]
}

test "there's no flow so far while an edge has water on both sides, but the other figures stay" {
  tab = open_section(section_of([
    edge(0), vertical(1, 1, 0.5), edge(2), vertical(11, 1, 0.5), edge(12),
  ]))
  expect tab.texts(css(".total p")) == ["Not known yet"]
  expect tab.texts(css(".figures .amount")) == ["12.00 m", "6.00 m²", "–", "–"]
}

test "an empty sheet has no flow" {
  tab = open_section(Section())
  expect flow_shown(tab) == "Not known yet"
  expect tab.texts(css(".figures .amount")) == ["0.00 m", "0.00 m²", "–", "–"]
}

test "an area that's a tie rounds up" {
  (depth, in_summary, in_sheet): (Depth, Str, Str) =
    each((0.29, "0.15 m²", "0.145"), (0.28, "0.14 m²", "0.140"), (0.57, "0.29 m²", "0.285"))
  tab = open_section(section_of([edge(0), vertical(0.5, depth, 0.5), edge(1)]))
  expect tab.texts(css(".figures .amount"))[1] == in_summary
  expect tab.texts(css(".totals td:nth-child(6)")) == [in_sheet]
}
