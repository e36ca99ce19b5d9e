// A reading as it's being typed, and how that text becomes a Reading.
import json { Json }
import ./meter { Count, Current, Estimate, Seconds, Tenths, Turns, max_turns_a_second }
import ./section { Reading, Section }
import ./typed { read_number }
import ./units { Depth, Meters, Speed, Tape }

pub table Kind | label: Str {
  vertical     | "Vertical"
  edge         | "Water's edge"
  wall         | "Wall"
}

pub table Method | label: Str {
  one_point      | "One point"
  two_point      | "Two points"
  estimate       | "Estimate"
}

pub table Field | noun: Str {
  tape          | "tape distance"
  depth         | "depth"
  turns         | "turns"
  seconds       | "seconds"
  lower_turns   | "turns"
  lower_seconds | "seconds"
  estimate      | "estimated speed"
}

pub Kind is Json
pub Method is Json
pub Field is Json

pub data Draft is Json {
  // This is the reading that's being corrected, if it isn't a new one.
  original: Reading? = none,
  kind: Kind = :vertical,
  method: Method = :one_point,
  texts: Map<Field, Text> = Map(),
  is_backward: Bool = false,
  is_lower_backward: Bool = false,
}

pub data Problem { field: Field, message: Text }

pub fn Draft.text(self, field: Field) -> Text { @texts.get(field) else "" }

pub fn Draft.to_reading(self) -> Reading fails Problem {
  tape = Tape.of(@number<Meters>(:tape)) else fail out_of_range(:tape, "0 to 5000 m")
  if @kind == :edge { return Reading { tape, depth: 0 } }

  depth = Depth.of(@number<Meters>(:depth)) else fail out_of_range(:depth, "0 to 100 m")
  current = @current()
  if depth == 0 and current != :unmeasured {
    fail Problem { field: :depth, message: "There's no speed where the depth is 0." }
  }

  Reading { tape, depth, is_wall: @kind == :wall and depth > 0, current }
}

pub fn Draft.current(self) -> Current fails Problem {
  match @method {
    :one_point =>
      @count(:turns, :seconds, @is_backward).map(it => Current.one_point(it)) else :unmeasured
    :two_point => {
      upper = @count(:turns, :seconds, @is_backward)
      lower = @count(:lower_turns, :lower_seconds, @is_lower_backward)
      if upper is none and lower is none { :unmeasured } else { :two_point(upper, lower) }
    }
    :estimate => @estimate()
  }
}

// The seconds stay from one vertical to the next, so it's blank turns that mean there's no count.
fn Draft.count(self, turns_field: Field, seconds_field: Field, is_backward: Bool) -> Count?
    fails Problem {
  if @text(turns_field).is_blank() { return none }
  turns =
    Turns.of(@number<Whole>(turns_field).units) else fail out_of_range(turns_field, "0 to 9999")
  seconds =
    Seconds.of(@number<Tenths>(seconds_field)) else fail out_of_range(seconds_field, "1 to 999")
  if turns * 10 > max_turns_a_second * seconds.units {
    fail Problem { field: turns_field, message: "No meter turns that fast." }
  }

  Count { turns, seconds, is_backward }
}

type Whole = Decimal(0)

fn Draft.estimate(self) -> Current fails Problem {
  if @text(:estimate).is_blank() { return :unmeasured }
  typed = @number<Speed>(:estimate)
  speed = Estimate.of(typed) else fail out_of_range(:estimate, "0 to 10 m/s")

  // A minus sign and a tick both mean backward, and don't cancel each other.
  :estimated(if @is_backward { -speed.abs() } else { speed })
}

fn Draft.number<D: Decimal>(self, field: Field) -> D fails Problem {
  read_number<D>(@text(field)) catch e { fail Problem { field, message: e.explain(field.noun) } }
}

fn out_of_range(field: Field, range: Str) -> Problem {
  Problem { field, message: "The {field.noun} must be from {range}." }
}

// A draft for correcting a reading.
pub fn Draft.of(reading: Reading) -> Draft {
  kind: Kind = if reading.depth == 0 { :edge } else if reading.is_wall { :wall } else { :vertical }
  var draft = Draft { original: reading, kind }
  draft.texts[:tape] = "{reading.tape}"
  if kind != :edge { draft.texts[:depth] = "{reading.depth}" }

  match reading.current {
    :unmeasured => {}
    :one_point(count) => draft.is_backward = draft.fill(:turns, :seconds, count)
    :two_point(upper, lower) => {
      draft.method = :two_point
      draft.is_backward = draft.fill(:turns, :seconds, upper)
      draft.is_lower_backward = draft.fill(:lower_turns, :lower_seconds, lower)
    }
    :estimated(speed) => {
      (draft.method, draft.is_backward) = (:estimate, speed < 0)
      draft.texts[:estimate] = "{speed.abs()}"
    }
  }

  draft
}

// Writes a count in two fields, and returns whether it's backward.
fn Draft.fill(edit self, turns_field: Field, seconds_field: Field, count: Count?) -> Bool {
  known = count else return false
  @texts[turns_field] = "{known.turns}"
  @texts[seconds_field] = known.seconds_text()
  known.is_backward
}

// Puts the reading in the section, in place of the one that it corrects.
pub fn Draft.save_in(self, edit section: Section) -> Reading fails Problem {
  claim if fails { identical(section, old section) } else { section.readings.has(result) }

  // No reading is lost, apart from the one that's being corrected.
  claim every kept in old section.readings { kept == @original or section.readings.has(kept) }

  reading = @to_reading()
  if @original is some(corrected) and not section.readings.has(corrected) {
    fail Problem {
      field: :tape,
      message: "This reading has changed since you opened it. Press Cancel, and open it again.",
    }
  }

  if section.readings.any(other => other.tape == reading.tape and other != @original) {
    fail Problem { field: :tape, message: "There's already a reading at {reading.tape} m." }
  }

  if @original is some(corrected) { section.remove(corrected.tape) }
  section.add(reading)
  reading
}
