// The sheet's lines, as they're written in the table.
import fields
import ./gauging { Gauging }
import ./meter { Count, Current }
import ./section { Reading }
import ./strips { Strip }
import ./units { Flow }
import ./wording { fixed, flow_text_like, percent }

pub data SheetLine {
  tape: Text,
  depth: Text = "",
  counts: Text = "",
  speed: Text = "",
  width: Text,
  area: Text,
  flow: Text,
  share: Text = "",
}

pub SheetLine is fields.Fields

pub fn line_for(strip: Strip, gauging: Gauging) -> SheetLine {
  // A missing speed is written as that, and never as a number.
  claim if strip.reading.depth > 0 and strip.speed is none { result.speed == "missing" }
  claim if strip.flow() is none { result.flow == "unknown" and result.share == "" }

  reading = strip.reading
  SheetLine {
    tape: "{reading.tape}",
    depth: "{reading.depth}",
    counts: counts_text(reading),
    speed: if reading.depth == 0 { "" } else { strip.speed.map(speed => "{speed}") else "missing" },
    width: "{strip.width()}",
    area: fixed(F64(strip.area()), 3),
    flow: flow_or_unknown(strip.flow(), gauging),
    share: gauging.share_of(strip).map(share => percent(share)) else "",
  }
}

// The width here is the sum of the column above it, and isn't taken from the wetted width.
pub fn total_line(gauging: Gauging) -> SheetLine {
  claim if gauging.total is none { result.flow == "unknown" }

  SheetLine {
    tape: "Total",
    width: "{gauging.strips.sum(strip => strip.width())}",
    area: fixed(F64(gauging.area), 3),
    flow: flow_or_unknown(gauging.total, gauging),
  }
}

fn flow_or_unknown(flow: Flow?, gauging: Gauging) -> Text {
  flow.map(known => flow_text_like(known, gauging.so_far)) else "unknown"
}

fn counts_text(reading: Reading) -> Text {
  if reading.depth == 0 { return "Water's edge" }
  text = current_text(reading.current)
  if not reading.is_wall { text } else if text == "" { "Wall" } else { "Wall, {text}" }
}

fn current_text(current: Current) -> Text {
  match current {
    :unmeasured => ""
    :one_point(count) => count_text(count)
    :two_point(upper, lower) => "{count_text(upper)}; {count_text(lower)}"
    :estimated(_) => "Estimate"
  }
}

fn count_text(count: Count?) -> Text {
  known = count else return "missing"
  "{known.turns} in {known.seconds_text()} s{if known.is_backward { " back" } else { "" }}"
}
