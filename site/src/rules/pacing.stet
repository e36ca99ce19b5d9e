// Saves keystrokes for someone with one free hand, by guessing what they'll type next.
import ./draft { Draft, Field, is_enterable }
import ./section { Reading, Section }
import ./units { Tape }

// The fields that the form shows, in order.
fn fields_of(draft: Draft) -> List<Field> {
  if draft.kind == :edge { return [:tape] }
  match draft.method {
    :one_point => [:tape, :depth, :turns, :seconds]
    :two_point => [:tape, :depth, :turns, :seconds, :lower_turns, :lower_seconds]
    :estimate => [:tape, :depth, :estimate]
  }
}

// Its seconds may be the last vertical's.
fn is_new_count(draft: Draft) -> Bool {
  draft.original is none and draft.kind != :edge and draft.method != :estimate
}

// Where the focus starts in a draft.
pub fn first_stop(draft: Draft) -> Field {
  fields_of(draft).first_where(field => draft.text(field).is_blank()) else :tape
}

// Where the meter is held. A single count, or an estimate, uses the upper point's controls.
pub table MeterPoint | turns: Field | seconds: Field {
  upper              | :turns       | :seconds
  lower              | :lower_turns | :lower_seconds
}

// What Enter can be pressed in: a number's field, or a point's Backward tick.
pub type Control = field(Field) | tick(MeterPoint)

// The field that Enter goes to, which is usually the next blank one. If there's none, Enter saves
// the reading.
pub fn enter_goes_to(draft: Draft, from: Control, with_shift: Bool) -> Field? {
  // Enter never takes turns without showing their seconds, which may be the last vertical's.
  claim if from == :field(:turns) and not with_shift { result == :seconds }
  claim if from == :field(:lower_turns) and not with_shift { result == :lower_seconds }

  // For a new count it only goes forward, never past a Seconds field, and saves just from the last.
  spec shown = fields_of(draft)
  spec is_counting = draft.original is none and shown.has(:seconds)
  claim every at, field in shown {
    if from == :field(field) and is_counting {
      if at == shown.size - 1 {
        result is none
      } else {
        any to in at + 1..shown.size {
          result == shown[to]
            and every i in at + 1..to { shown[i] is not :seconds | :lower_seconds }
        }
      }
    }
  }

  claim if from == :tick(:upper) and is_counting { result == :seconds }
  claim if from == :tick(:lower) and is_counting { result == :lower_seconds }

  // On a tick, or with Shift, it saves at once, unless that could skip a new count's seconds.
  is_new = is_new_count(draft)
  if not is_new and (with_shift or from is :tick(_)) { return none }

  match from {
    :field(:turns) | :tick(:upper) => :seconds
    :field(:lower_turns) | :tick(:lower) => :lower_seconds
    :field(field) => fields_after(draft, field).first_where(
      next => draft.text(next).is_blank() or (is_new and next is :seconds | :lower_seconds)
    )
  }
}

fn fields_after(draft: Draft, field: Field) -> List<Field> {
  fields = fields_of(draft)
  fields[(fields.find(field).map(at => at + 1) else 0)..]
}

// Whether it holds something that was measured, and that would be lost with it.
pub fn has_unsaved_work(draft: Draft) -> Bool {
  // Any correction that would change the sheet counts, even if it's only a tick or the seconds.
  claim if draft.original is some(opened) and is_enterable(opened) and not result {
    draft.to_reading() == opened
  }

  // So does any new reading that's ready to add, of whatever kind.
  claim if draft.original is none and draft.to_reading() returns _ { result }

  // The form that's offered for the next vertical doesn't.
  claim if holds_no_measurement(draft) { not result }

  if draft.original is some(opened) { return not looks_same(draft, Draft.of(opened)) }
  if draft.kind == :edge and draft.text(:tape) != "" { return true }
  [Field.depth, :turns, :lower_turns, :estimate].any(field => draft.text(field) != "")
}

fn looks_same(one: Draft, other: Draft) -> Bool {
  (one.kind, one.method) == (other.kind, other.method)
    and (one.is_backward, one.is_lower_backward) == (other.is_backward, other.is_lower_backward)
    and Field.all.all(field => one.text(field) == other.text(field))
}

// It corrects no reading, and has no depth, turns, estimate or Backward tick.
pub spec fn holds_no_measurement(draft: Draft) -> Bool {
  draft.original is none
    and draft.kind == :vertical
    and not draft.is_backward
    and not draft.is_lower_backward
    and every field: Field {
      field is :tape | :seconds | :lower_seconds or draft.text(field) == ""
    }
}

// A fresh draft that keeps the method and the seconds, but nothing that was measured.
pub fn fresh_after(draft: Draft, tape: Tape?) -> Draft {
  claim holds_no_measurement(result)
  claim result.text(:tape) == if tape is some(known) { "{known}" } else { "" }
  claim result.method == if draft.method == :two_point { :two_point } else { :one_point }

  // Only seconds that were typed for a new reading are offered again, and never an old one's.
  claim result.text(:seconds) == if draft.original is none { draft.text(:seconds) } else { "" }
  claim result.text(:lower_seconds)
    == if draft.original is none { draft.text(:lower_seconds) } else { "" }

  var fresh = Draft { method: if draft.method == :estimate { :one_point } else { draft.method } }
  if draft.original is none {
    for field in [Field.seconds, :lower_seconds] { fresh.texts[field] = draft.text(field) }
  }

  if tape is some(known) { fresh.texts[:tape] = "{known}" }
  fresh
}

// The draft to go on with, once this one has been saved in the section.
pub fn draft_after(saved: Draft, section: Section) -> Draft {
  claim holds_no_measurement(result)

  // Saving it as it stands can't give the next vertical a speed.
  claim result.current() == :unmeasured

  added = saved.to_reading() catch _ { panic("a draft that was saved is valid") }
  fresh_after(saved, if saved.original is none { likely_next_tape(section, added) } else { none })
}

// After two equal steps across the river, in either direction, the next is likely to be the same.
fn likely_next_tape(section: Section, added: Reading) -> Tape? {
  if section.readings.size < 3 or added.is_edge() { return none }
  walked = if section.readings[0] == added {
    section.readings.reversed()
  } else {
    section.readings.list()
  }

  [first, second, third] = walked.last_items(3) else return none
  step = third.tape - second.tape
  if third != added or second.tape - first.tape != step { return none }
  Tape.of(third.tape + step)
}
