// Saves keystrokes for someone with one free hand, by guessing what they'll type next.
import ./draft { Draft, Field, is_enterable }
import ./section { Reading, Section }
import ./units { Tape }

// The fields that the form shows, in order.
pub fn fields_of(draft: Draft) -> List<Field> {
  if draft.kind == :edge { return [:tape] }
  match draft.method {
    :one_point => [:tape, :depth, :turns, :seconds]
    :two_point => [:tape, :depth, :turns, :seconds, :lower_turns, :lower_seconds]
    :estimate => [:tape, :depth, :estimate]
  }
}

// Its seconds may be the last vertical's.
pub fn is_new_count(draft: Draft) -> Bool {
  draft.original is none and draft.kind != :edge and draft.method != :estimate
}

// Where Enter goes from a field, which is usually the next blank one. If there's none, Enter saves
// the reading.
pub fn next_stop(draft: Draft, after: Field?) -> Field? {
  // Enter never takes turns without showing their seconds, which may be the last vertical's.
  claim if after == :turns { result == :seconds }
  claim if after == :lower_turns { result == :lower_seconds }

  // For a new count it only goes forward, never past a Seconds field, and saves just from the last.
  spec shown = fields_of(draft)
  claim every from, field in shown {
    if after == field and draft.original is none and shown.has(:seconds) {
      if from == shown.size - 1 {
        result is none
      } else {
        any to in from + 1..shown.size {
          result == shown[to]
            and every i in from + 1..to { shown[i] is not :seconds | :lower_seconds }
        }
      }
    }
  }

  if after == :turns { return :seconds }
  if after == :lower_turns { return :lower_seconds }
  fields = fields_of(draft)
  start = if after is some(field) and fields.find(field) is some(index) { index + 1 } else { 0 }
  stops_at_seconds = after is not none and is_new_count(draft)
  fields[start..].first_where(
    field => draft.text(field).is_blank()
      or (stops_at_seconds and field is :seconds | :lower_seconds)
  )
}

// Whether it holds something that was measured, and that would be lost with it.
pub fn has_unsaved_work(draft: Draft) -> Bool {
  // Any correction that would change the sheet counts, even if it's only a tick or the seconds.
  claim if draft.original is some(opened) and is_enterable(opened) and not result {
    draft.to_reading() == opened
  }

  // So does any new reading that's ready to add, of whatever kind.
  claim if draft.original is none and draft.to_reading() returns _ { result }

  // The form that's offered for the next vertical doesn't.
  claim if holds_no_measurement(draft) { not result }

  if draft.original is some(opened) { return not looks_same(draft, Draft.of(opened)) }
  if draft.kind == :edge and draft.text(:tape) != "" { return true }
  [Field.depth, :turns, :lower_turns, :estimate].any(field => draft.text(field) != "")
}

fn looks_same(one: Draft, other: Draft) -> Bool {
  (one.kind, one.method) == (other.kind, other.method)
    and (one.is_backward, one.is_lower_backward) == (other.is_backward, other.is_lower_backward)
    and Field.all.all(field => one.text(field) == other.text(field))
}

// It corrects no reading, and has no depth, turns, estimate or Backward tick.
pub spec fn holds_no_measurement(draft: Draft) -> Bool {
  draft.original is none
    and draft.kind == :vertical
    and not draft.is_backward
    and not draft.is_lower_backward
    and every field: Field {
      field is :tape | :seconds | :lower_seconds or draft.text(field) == ""
    }
}

// A fresh draft that keeps the method and the seconds, but nothing that was measured.
pub fn fresh_after(draft: Draft, tape: Tape?) -> Draft {
  claim holds_no_measurement(result)
  claim result.text(:tape) == if tape is some(known) { "{known}" } else { "" }
  claim result.method == if draft.method == :two_point { :two_point } else { :one_point }

  // Only seconds that were typed for a new reading are offered again, and never an old one's.
  claim result.text(:seconds) == if draft.original is none { draft.text(:seconds) } else { "" }
  claim result.text(:lower_seconds)
    == if draft.original is none { draft.text(:lower_seconds) } else { "" }

  var fresh = Draft { method: if draft.method == :estimate { :one_point } else { draft.method } }
  if draft.original is none {
    for field in [Field.seconds, :lower_seconds] { fresh.texts[field] = draft.text(field) }
  }

  if tape is some(known) { fresh.texts[:tape] = "{known}" }
  fresh
}

// The draft to go on with, once this one has been saved in the section.
pub fn draft_after(saved: Draft, section: Section) -> Draft {
  claim holds_no_measurement(result)

  // Saving it as it stands can't give the next vertical a speed.
  claim result.current() == :unmeasured

  added = saved.to_reading() catch _ { panic("a draft that was saved is valid") }
  fresh_after(saved, if saved.original is none { likely_next_tape(section, added) } else { none })
}

// After two equal steps across the river, in either direction, the next is likely to be the same.
fn likely_next_tape(section: Section, added: Reading) -> Tape? {
  if section.readings.size < 3 or added.is_edge() { return none }
  walked = if section.readings[0] == added {
    section.readings.reversed()
  } else {
    section.readings.list()
  }

  [first, second, third] = walked.last_items(3) else return none
  step = third.tape - second.tape
  if third != added or second.tape - first.tape != step { return none }
  Tape.of(third.tape + step)
}
