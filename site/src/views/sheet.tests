import test_tabs { BrowserTab, css }
import ../pages { column_shown, flow_shown, open_section }
import ../rules/helpers { edge, section_of, vertical, wall }
import ../rules/meter { Count }
import ../rules/section { Reading, Section }
import ../rules/units { Meters }

with test_tabs

fn rows(tab: BrowserTab) -> List<Text> {
  List.filled_by(tab.count(css("tbody tr")), row => {
    tab.texts(css("tbody tr:nth-of-type({row + 1}) td"))[..8].join("|")
  })
}

const brisk = Count { turns: 60, seconds: 40 }
const eddy = Count { turns: 20, seconds: 50, is_backward: true }

test "each line has its strip's arithmetic, and the last adds them up" {
  tab = open_section(section_of([
    edge(1),
    Reading { tape: 2, depth: 0.5, current: :one_point(brisk) },
    Reading { tape: 4, depth: 1, current: :two_point(brisk, eddy) },
    wall(4.5, 0.8, -0.1),
  ]))
  expect rows(tab) == [
    "1.00|0.00|Water's edge||0.500|0.000|0.000|0.0%",
    "2.00|0.50|60 in 40 s|1.013|1.500|0.750|0.760|63.2%",
    "4.00|1.00|60 in 40 s; 20 in 50 s back|0.370|1.250|1.250|0.463|38.5%",
    "4.50|0.80|Wall, Estimate|-0.100|0.250|0.200|-0.020|-1.7%",
    "Total||||3.500|2.200|1.202|",
  ]
}

test "the mean of two points is rounded to the even mm/s, when it's halfway between two" {
  // The points' speeds are 0.677 and 0.476 m/s.
  (upper, lower) = (Count { turns: 40, seconds: 40 }, Count { turns: 28, seconds: 40 })
  middle = Reading { tape: 1, depth: 1, current: :two_point(upper, lower) }
  tab = open_section(section_of([edge(0), middle, edge(2)]))
  expect column_shown(tab, "speed")[1] == "0.576" and flow_shown(tab) == "0.576 m³/s"
}

test "a missing speed is shown as missing, and never as 0" {
  half_done = Reading { tape: 1, depth: 1, current: :two_point(brisk, none) }
  tab = open_section(section_of([edge(0), half_done, edge(2)]))
  expect rows(tab)[1] == "1.00|1.00|60 in 40 s; missing|missing|1.000|1.000|unknown|"
  expect rows(tab)[3] == "Total||||2.000|1.000|unknown|"
}

test "a long sheet has every line" {
  tab = open_section(section_of(List.filled_by(120, i => vertical(Meters(i), 1, 1))))
  expect tab.count(css("tbody tr")) == 121
}

test "an empty sheet says so" {
  expect open_section(Section()).is_visible("No readings yet.")
}
