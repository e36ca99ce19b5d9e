import ./helpers { edge, section_of, vertical, wall }
import ./meter { Count }

fn guess(tapes: [Tape], added: Tape) -> Tape? {
  likely_next_tape(section_of(tapes.map(tape => vertical(tape, 1, 1))), vertical(added, 1, 1))
}

test "even steps go on in the same direction" {
  expect guess([1, 1.5, 2], 2) == 2.5
  expect guess([1, 1.5, 2], 1) == 0.5
}

test "there's no guess after uneven steps, in mid-river, past zero or at the far bank" {
  expect guess([1, 1.5, 2.1], 2.1) is none
  expect guess([1, 1.5, 2], 1.5) is none
  expect guess([0.2, 1.2, 2.2], 0.2) is none
  expect likely_next_tape(section_of([edge(0), vertical(1, 1, 1), edge(2)]), edge(2)) is none
}

test "only the method and the seconds pass to the next vertical" {
  eddy = Count { turns: 20, seconds: 50, is_backward: true }
  saved = Reading { ..wall(2, 1, none), current: :two_point(eddy, eddy) }
  next = draft_after(Draft { ..Draft.of(saved), original: none }, section_of([saved]))
  expect Field.all.map(field => next.text(field)) == ["", "", "", "50", "", "50", ""]
  expect Draft { ..next, texts: Map() } == Draft { method: :two_point }
}

test "a new reading is worth keeping once it has a depth, turns or an estimate" {
  worth =
    Field.all.filter(field => has_unsaved_work(Draft { texts: Map.of([field], it => (it, "1")) }))
  expect worth == [:depth, :turns, :lower_turns, :estimate]
  expect not has_unsaved_work(Draft.of(vertical(2, 1, -0.5)))
}
