import ./helpers { braided, edge, vertical }

fn typed(texts: [(Field, Text)], method: Method = :one_point) -> Draft {
  Draft {
    method,
    texts: Map.of(
      [(Field.tape, Text("3")), (Field.depth, Text("0.5"))].list() + texts,
      entry => entry,
    ),
  }
}

fn problem_in(draft: Draft) -> Text {
  _ = draft.to_reading() catch e { return "{e.field.name}: {e.message}" }
  "none"
}

test "blank turns are a missing speed, and 0 turns are still water" {
  expect typed([(:seconds, "40")]).current() == :unmeasured
  expect typed([(:turns, "0"), (:seconds, "40")]).current()
    == :one_point(Count { turns: 0, seconds: 40 })
  expect typed([], method: :estimate).current() == :unmeasured
}

test "a mistake is explained, and names its field" {
  expect problem_in(typed([(:tape, "")])) == "tape: Enter the tape distance."
  expect problem_in(typed([(:depth, "-1")])) == "depth: The depth must be from 0 to 100 m."
  expect problem_in(typed([(:turns, "20")])) == "seconds: Enter the seconds."
  expect problem_in(typed([(:turns, "2.5")])) == "turns: The turns must be a whole number."
  expect problem_in(typed([(:turns, "20"), (:seconds, "0")]))
    == "seconds: The seconds must be from 1 to 999."
  expect problem_in(typed([(:turns, "2001"), (:seconds, "40")]))
    == "turns: No meter turns that fast."
  expect problem_in(typed([(:depth, "0"), (:turns, "9"), (:seconds, "40")]))
    == "depth: There's no speed where the depth is 0."
}

test "a number is accepted up to its limit, and refused just past it" {
  (field, last, past): (Field, Text, Text) = each(
    (:tape, "5000", "5000.01"),
    (:tape, "0", "-0.01"),
    (:depth, "100", "100.01"),
    (:turns, "9999", "10000"),
    (:turns, "0", "-1"),
    (:seconds, "999", "999.1"),
    (:seconds, "1", "0.9"),
    (:estimate, "10", "10.001"),
    (:estimate, "-10", "-10.001"),
  )
  method: Method = if field == :estimate { :estimate } else { :one_point }
  var draft = typed([(:turns, "50"), (:seconds, "200"), (field, last)], method: method)
  expect problem_in(draft) == "none"
  draft.texts[field] = past
  expect problem_in(draft).starts_with("{field.name}: The {field.noun} must be from")
}

test "a minus sign and a tick don't make an estimate forward" {
  draft = typed([(:estimate, "-0.2")], method: :estimate)
  expect draft.current() == :estimated(-0.2)
  expect Draft { ..draft, is_backward: true }.current() == :estimated(-0.2)
}

test "opening a reading and saving it changes nothing" (reading: Reading) {
  if reading.depth == 0 or reading.current == :two_point(none, none) { return }
  expect Draft.of(reading).to_reading() == reading
}

test "an edge opens as an edge, and ignores what was typed in the fields that it hides" {
  expect Draft.of(edge(3)).kind == :edge
  hidden = typed([(:turns, "20"), (:seconds, "oops")])
  expect Draft { ..hidden, kind: :edge }.to_reading() == edge(3)
}

test "a correction can move a reading, but not onto another" {
  var section = braided(), draft = Draft.of(vertical(4, 1, 0.8))
  draft.texts[:tape] = "5"
  expect draft.save_in(edit section, :left) fails Problem { field: :tape, .. }
  draft.texts[:tape] = "6"
  _ = draft.save_in(edit section, :left)
  expect section.at(4) is none and section.at(6) == vertical(6, 1, 0.8)
}

test "a correction doesn't replace a reading that has changed meanwhile" {
  var section = braided()
  expect Draft.of(vertical(4, 0.9, 0.8)).save_in(edit section, :left) fails Problem {
    field: :tape,
    ..,
  }
}
