import test_tabs { BrowserTab, css }
import ../pages { open_section, open_site }
import ../rules/helpers { edge, section_of, vertical, visit_on }
import ../rules/meter { Count }

with test_tabs

// From 0 to 10 m, with an island from 6 m to 8 m. The strips carry 1.5, 0.75 and -0.25 m³/s.
fn river() -> Section {
  section_of([
    edge(0), vertical(2, 1, 0.75), vertical(4, 0.5, 0.75), edge(6),
    edge(8), vertical(9, 0.5, -0.5), edge(10),
  ])
}

// The drawing's tape runs from -0.6 m to 10.6 m. This gives an element's two ends on it.
fn ends(tab: BrowserTab, selector: Str) -> List<Text> {
  drawing = tab.bounding_box(css(".drawing"))
  tab.bounding_boxes(css(selector)).map(box => {
    [box.x, box.x + box.width]
      .map(x => ((x - drawing.x) / drawing.width * 11.2 - 0.6).abs().to_fixed(1))
      .join("-")
  })
}

test "the strips are drawn where the water is, and not on the island" {
  tab = open_section(river())
  expect ends(tab, ".water")
    == ["0.0-1.0", "1.0-3.0", "3.0-5.0", "5.0-6.0", "8.0-8.5", "8.5-9.5", "9.5-10.0"]
  expect ends(tab, ".backward .water") == ["8.5-9.5"]
  expect tab.count(css(".dry")) == 1
}

test "a tape from the right bank is drawn from the right" {
  tab = open_site([Visit { ..visit_on("2026-06-01", river()), tape_from: :right }])
  expect ends(tab, ".backward .water") == ["0.5-1.5"]
}

test "the bed goes through each depth" {
  tab = open_section(river())
  points = tab.attribute(css(".bed"), "points") else ""

  // The depths run from -0.25 m to 1.15 m.
  expect points.contains("5.357,17.857 23.214,89.286 41.071,53.571 58.929,17.857")
}

test "each bar is as tall as its strip's share, and an eddy's hangs down" {
  tab = open_section(river())
  expect tab.texts(css(".bar")) == ["75.0%", "37.5%", "-12.5%"]
  bars = tab.bounding_boxes(css(".bar"))
  expect bars.map(bar => (bar.height / bars[2].height).to_fixed(1)) == ["6.0", "3.0", "1.0"]
  expect bars[2].y.is_near(bars[0].y + bars[0].height, 0.1)
  above_zero = bars[2].y - tab.bounding_box(css(".limit")).y
  expect (above_zero / bars[2].height).to_fixed(1) == "0.8"
}

test "a strip with no speed is hatched, and has no bar" {
  var section = river()
  section.add(Reading { tape: 3, depth: 1 })
  tab = open_section(section)
  expect tab.attribute(css(".strip.missing"), "data-tip") == "At 3.00 m: 1.00 m deep, no speed"
  expect tab.count(css(".bar")) == 3 and tab.count(css(".limit")) == 0
}

test "the pins and the tape's numbers are at their distances" {
  tab = open_section(river())
  expect ends(tab, ".pin") == ["1.0-1.0", "3.0-3.0", "5.0-5.0", "8.5-8.5", "9.5-9.5"]
  starts = ends(tab, ".tape span").map(both => Text(both.cut('-').0))
  expect starts == tab.texts(css(".tape span")).map(label => "{label}.0") and starts.size == 11
}

test "the meter is drawn at the depths where it was held" {
  count = Count { turns: 40, seconds: 40 }
  tab = open_section(section_of([
    edge(0),
    Reading { tape: 2, depth: 0.5, current: :one_point(count) },
    Reading { tape: 4, depth: 1, current: :two_point(count, count) },
    edge(10),
  ]))
  water = tab.bounding_boxes(css(".water"))[0]
  depths = tab.bounding_boxes(css(".meter"))
    .map(dot => (dot.y + dot.height / 2.0 - water.y) / water.height * 1.15)
  expect depths.map(depth => depth.to_fixed(2)) == ["0.30", "0.20", "0.80"]
}

test "the fastest water has the strongest color" {
  tab = open_section(river())
  expect (tab.attribute(css(".strip:nth-of-type(2) .water"), "style") else "").contains(
    "--pace: 1;"
  )
  expect (tab.attribute(css(".backward .water"), "style") else "").contains("--pace: 0.67;")
}
