import ./helpers { braided, vertical }

fn typed(texts: [(Field, Text)], method: Method = :one_point) -> Draft {
  Draft {
    method,
    texts: Map.of(
      [(Field.tape, Text("3")), (Field.depth, Text("0.5"))].list() + texts,
      entry => entry,
    ),
  }
}

fn problem_in(draft: Draft) -> Text {
  _ = draft.to_reading() catch e { return "{e.field.name}: {e.message}" }
  "none"
}

test "blank turns are a missing speed, and 0 turns are still water" {
  expect typed([(:seconds, "40")]).current() == :unmeasured
  expect typed([(:turns, "0"), (:seconds, "40")]).current()
    == :one_point(Count { turns: 0, seconds: 40 })
  expect typed([], method: :estimate).current() == :unmeasured
}

test "a mistake is explained, and names its field" {
  expect problem_in(typed([(:tape, "")])) == "tape: Enter the tape distance."
  expect problem_in(typed([(:depth, "-1")])) == "depth: The depth must be from 0 to 100 m."
  expect problem_in(typed([(:turns, "20")])) == "seconds: Enter the seconds."
  expect problem_in(typed([(:turns, "2.5")])) == "turns: The turns must be a whole number."
  expect problem_in(typed([(:turns, "20"), (:seconds, "0")]))
    == "seconds: The seconds must be from 1 to 999."
  expect problem_in(typed([(:turns, "2001"), (:seconds, "40")]))
    == "turns: No meter turns that fast."
  expect problem_in(typed([(:depth, "0"), (:turns, "9"), (:seconds, "40")]))
    == "depth: There's no speed where the depth is 0."
}

test "a minus sign and a tick don't make an estimate forward" {
  draft = typed([(:estimate, "-0.2")], method: :estimate)
  expect draft.current() == :estimated(-0.2)
  expect Draft { ..draft, is_backward: true }.current() == :estimated(-0.2)
}

test "opening a reading and saving it changes nothing" (reading: Reading) {
  if reading.depth == 0 or reading.current == :two_point(none, none) { return }
  expect Draft.of(reading).to_reading() == reading
}

test "a correction can move a reading, but not onto another" {
  var section = braided(), draft = Draft.of(vertical(4, 1, 0.8))
  draft.texts[:tape] = "5"
  expect draft.save_in(edit section) fails Problem { field: :tape, .. }
  draft.texts[:tape] = "6"
  _ = draft.save_in(edit section)
  expect section.at(4) is none and section.at(6) == vertical(6, 1, 0.8)
}

test "a correction doesn't replace a reading that has changed meanwhile" {
  var section = braided()
  expect Draft.of(vertical(4, 0.9, 0.8)).save_in(edit section) fails Problem { field: :tape, .. }
}
