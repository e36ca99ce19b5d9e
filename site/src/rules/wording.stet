// How numbers are written on the page. They're only rounded here, after all the sums are done.
import ./units { Flow }

// Writes a flow in cubic meters a second, with more decimals for a smaller stream.
pub fn flow_text(flow: Flow) -> Text { flow_text_like(flow, flow) }

// Writes a part of a flow with as many decimals as the whole has.
pub fn flow_text_like(flow: Flow, whole: Flow) -> Text {
  F64(rounded_like(flow, whole)).to_fixed(decimals_for(whole.abs()))
}

fn rounded_like(flow: Flow, whole: Flow) -> Flow {
  flow.round(decimals_for(whole.abs()), :half_up) else flow
}

fn decimals_for(size: Flow) -> Int {
  if size >= 100 { return 1 }
  if size >= 0.1 or size == 0 { return 3 }
  if size >= 0.01 { 4 } else { 5 }
}

// Writes a rated flow as totals are written. A wild curve can give one that's too large for a Flow.
pub fn rated_flow_text(flow: F64) -> Text {
  Flow.from_float(flow, :half_even).map(flow_text) else fixed(flow, 1)
}

// The number that `rated_flow_text` writes, unless it's too large for a Flow.
pub fn rated_flow_as_shown(flow: F64) -> Flow? {
  Flow.from_float(flow, :half_even).map(exact => rounded_like(exact, exact))
}

// Writes a flow that was predicted and not measured, with one decimal fewer.
pub fn rough_flow_text(flow: F64) -> Text {
  fixed(flow, decimals_for(Flow.from_float(flow.abs(), :down) else 100) - 1)
}

pub fn centimeters(meters: F64) -> Text { "{fixed(meters * 100.0, 0)} cm" }

pub fn percent(fraction: F64) -> Text { "{fixed(fraction * 100.0, 1)}%" }

// Writes a change, with a plus sign if it's a rise.
pub fn signed(number: F64, places: Int) -> Text {
  if rounded(number, places) > 0.0 { "+{fixed(number, places)}" } else { fixed(number, places) }
}

// Unlike `to_fixed`, this never writes a zero with a minus sign.
pub fn fixed(number: F64, places: Int) -> Text { (rounded(number, places) + 0.0).to_fixed(places) }

// A tie goes away from zero, as it does in a flow. A float can fall short of a tie such as 0.145 in
// its last few bits, so it's given those back first.
fn rounded(number: F64, places: Int) -> F64 { (number * (1.0 + 2e-15)).round_to(places) }

expect flow_text(2.1125) == "2.113"
expect flow_text(-0.0375) == "-0.0375"
expect flow_text(0.00042) == "0.00042"
expect flow_text(1234.56) == "1234.6"
expect flow_text_like(-0.0001, 2) == "0.000"
expect rated_flow_text(0.12249999999999998) == "0.123" and rated_flow_text(1e11) == "100000000000.0"
expect rated_flow_as_shown(0.12249999999999998) == 0.123 and rated_flow_as_shown(1e11) is none
expect percent(-0.0001) == "0.0%"
expect signed(0.025, 3) == "+0.025" and signed(-0.0001, 2) == "0.00"

test "a rated flow as it's shown is the number that's written" (digits: u32) {
  flow = F64(digits) / each(1.0, 1e3, 1e5, 1e7, 1e9)
  expect rated_flow_as_shown(flow) == Flow.read(rated_flow_text(flow))
}
