// A reading as it's being typed, and how that text becomes a Reading.
import json { Json }
import ./logbook { Bank }
import ./meter { Count, Current, Estimate, Meter, Seconds, Tenths, Turns, max_turns_a_second }
import ./section { Reading, Section }
import ./typed { read_number, written_number_is_plain }
import ./units { Depth, Meters, Speed, Tape }

pub table Kind | label: Str {
  vertical     | "Vertical"
  edge         | "Water's edge"
  wall         | "Wall"
}

pub table Method | label: Str {
  one_point      | "One point"
  two_point      | "Two points"
  estimate       | "Estimate"
}

pub table Field | noun: Str {
  tape          | "tape distance"
  depth         | "depth"
  turns         | "turns"
  seconds       | "seconds"
  lower_turns   | "turns"
  lower_seconds | "seconds"
  estimate      | "estimated speed"
}

pub Kind is Json
pub Method is Json
pub Field is Json

pub data Draft is Json {
  // This is the reading that's being corrected, if it isn't a new one.
  original: Reading? = none,
  kind: Kind = :vertical,
  method: Method = :one_point,
  texts: Map<Field, Text> = Map(),
  is_backward: Bool = false,
  is_lower_backward: Bool = false,
  // Where the tape had its zero when the distance was entered, if that's been noted.
  tape_from: Bank? = none,
}

pub data Problem { field: Field, message: Text }

pub fn Draft.text(self, field: Field) -> Text { @texts.get(field) else "" }

// What a field says, if it's a number.
spec fn Draft.says<D: Decimal>(self, field: Field) -> D? {
  if read_number<D>(@text(field)) returns number { number } else { none }
}

// There's a count just when turns were typed, and it has those turns, its seconds and its tick.
spec fn Draft.describes(self, count: Count?, turns: Field, seconds: Field, tick: Bool) -> Bool {
  known = count else return @text(turns).is_blank()
  not @text(turns).is_blank()
    and @says<Whole>(turns)?.units == known.turns
    and @says<Tenths>(seconds) == known.seconds
    and known.is_backward == tick
}

pub fn Draft.to_reading(self) -> Reading fails Problem {
  claim if succeeds { @says<Meters>(:tape) == result.tape and is_enterable(result) }
  claim if succeeds and @kind == :edge { result.depth == 0 }
  claim if succeeds and @kind != :edge {
    @says<Meters>(:depth) == result.depth
      and result.current == @current()
      and result.is_edge() == (@kind == :wall or result.depth == 0)
  }

  tape = Tape.of(@number<Meters>(:tape)) else fail out_of_range(:tape, "0 to 5000 m")
  if @kind == :edge { return Reading { tape, depth: 0 } }

  depth = Depth.of(@number<Meters>(:depth)) else fail out_of_range(:depth, "0 to 100 m")
  current = @current()
  if depth == 0 and current != :unmeasured {
    fail Problem { field: :depth, message: "There's no speed where the depth is 0." }
  }

  Reading { tape, depth, is_wall: @kind == :wall and depth > 0, current }
}

// Only a file that was written by hand can hold any other reading.
pub spec fn is_enterable(reading: Reading) -> Bool {
  reading.current != :two_point(none, none)
    and (reading.depth > 0 or (reading.current == :unmeasured and not reading.is_wall))
}

pub fn Draft.current(self) -> Current fails Problem {
  claim if succeeds {
    match result {
      :unmeasured => match @method {
        :one_point => @text(:turns).is_blank()
        :two_point => @text(:turns).is_blank() and @text(:lower_turns).is_blank()
        :estimate => @text(:estimate).is_blank()
      }
      :one_point(count) =>
        @method == :one_point and @describes(count, :turns, :seconds, @is_backward)
      :two_point(upper, lower) => @method == :two_point
        and @describes(upper, :turns, :seconds, @is_backward)
        and @describes(lower, :lower_turns, :lower_seconds, @is_lower_backward)
      :estimated(speed) => @method == :estimate
        and @says<Speed>(:estimate) is some(typed)
        and speed.abs() == typed.abs()
        and (speed < 0) == (typed < 0 or (@is_backward and typed != 0))
    }
  }

  match @method {
    :one_point =>
      @count(:turns, :seconds, @is_backward).map(it => Current.one_point(it)) else :unmeasured
    :two_point => {
      upper = @count(:turns, :seconds, @is_backward)
      lower = @count(:lower_turns, :lower_seconds, @is_lower_backward)
      if upper is none and lower is none { :unmeasured } else { :two_point(upper, lower) }
    }
    :estimate => @estimate()
  }
}

// The seconds stay from one vertical to the next, so it's blank turns that mean there's no count.
fn Draft.count(self, turns_field: Field, seconds_field: Field, is_backward: Bool) -> Count?
    fails Problem {
  claim if succeeds { @describes(result, turns_field, seconds_field, is_backward) }
  claim every count: Count? {
    if @describes(count, turns_field, seconds_field, is_backward) { succeeds and result == count }
  }

  if @text(turns_field).is_blank() { return none }
  turns =
    Turns.of(@number<Whole>(turns_field).units) else fail out_of_range(turns_field, "0 to 9999")
  seconds =
    Seconds.of(@number<Tenths>(seconds_field)) else fail out_of_range(seconds_field, "1 to 999")
  if turns * 10 > max_turns_a_second * seconds.units {
    fail Problem { field: turns_field, message: "No meter turns that fast." }
  }

  Count { turns, seconds, is_backward }
}

type Whole = Decimal(0)

fn Draft.estimate(self) -> Current fails Problem {
  if @text(:estimate).is_blank() { return :unmeasured }
  typed = @number<Speed>(:estimate)
  speed = Estimate.of(typed) else fail out_of_range(:estimate, "0 to 10 m/s")

  // A minus sign and a tick both mean backward, and don't cancel each other.
  :estimated(if @is_backward { -speed.abs() } else { speed })
}

fn Draft.number<D: Decimal>(self, field: Field) -> D fails Problem {
  read_number<D>(@text(field)) catch e { fail Problem { field, message: e.explain(field.noun) } }
}

fn out_of_range(field: Field, range: Str) -> Problem {
  Problem { field, message: "The {field.noun} must be from {range}." }
}

// A draft for correcting a reading.
pub fn Draft.of(reading: Reading) -> Draft {
  claim result.original == reading
  claim if is_enterable(reading) { result.to_reading() == reading }

  kind: Kind = if reading.depth == 0 { :edge } else if reading.is_wall { :wall } else { :vertical }
  var draft = Draft { original: reading, kind }
  draft.texts[:tape] = "{reading.tape}"
  if kind != :edge { draft.texts[:depth] = "{reading.depth}" }

  match reading.current {
    :unmeasured => {}
    :one_point(count) => draft.is_backward = draft.fill(:turns, :seconds, count)
    :two_point(upper, lower) => {
      draft.method = :two_point
      draft.is_backward = draft.fill(:turns, :seconds, upper)
      draft.is_lower_backward = draft.fill(:lower_turns, :lower_seconds, lower)
    }
    :estimated(speed) => {
      (draft.method, draft.is_backward) = (:estimate, speed < 0)
      draft.texts[:estimate] = "{speed.abs()}"
      proof written_number_is_plain(draft.text(:estimate), 3)
    }
  }

  prove draft.says<Meters>(:tape) == reading.tape
  prove kind == :edge or draft.says<Meters>(:depth) == reading.depth
  prove match reading.current {
    :unmeasured => draft.describes(none, :turns, :seconds, draft.is_backward)
    :one_point(count) => draft.describes(count, :turns, :seconds, draft.is_backward)
    :two_point(upper, lower) => draft.describes(upper, :turns, :seconds, draft.is_backward)
      and draft.describes(lower, :lower_turns, :lower_seconds, draft.is_lower_backward)
    :estimated(speed) =>
      draft.says<Speed>(:estimate) == speed.abs() and not draft.text(:estimate).is_blank()
  }

  prove if is_enterable(reading) { draft.current() == reading.current }
  draft
}

// Writes a count in two fields, and returns whether it's backward.
fn Draft.fill(edit self, turns_field: Field, seconds_field: Field, count: Count?) -> Bool {
  require turns_field != seconds_field
  claim if count is not none { @describes(count, turns_field, seconds_field, result) }

  known = count else return false
  @texts[turns_field] = "{known.turns}"
  @texts[seconds_field] = known.seconds_text()
  known.is_backward
}

// Puts the reading in place of the one that it corrects, in a section whose tape starts on this
// bank.
pub fn Draft.save_in(self, edit section: Section, tape_from: Bank) -> Reading fails Problem {
  claim if fails { identical(section, old section) } else { section.readings.has(result) }

  // A distance from one bank is never saved as a distance from the other.
  claim if succeeds { @tape_from is none or @tape_from == tape_from }

  // No reading is lost, apart from the one that's being corrected.
  claim every kept in old section.readings { kept == @original or section.readings.has(kept) }

  // What's saved is what was typed, and it leaves no copy of the old one behind.
  claim if succeeds { result == @to_reading() }
  claim if succeeds {
    every now in section.readings {
      now == result or (now != @original and (old section.readings).has(now))
    }
  }

  // Otherwise a valid reading is only refused if its place is taken, or what it corrects has gone.
  claim if (@tape_from is none or @tape_from == tape_from) and @to_reading() returns typed {
    succeeds
      == ((@original is none or any kept in old section.readings { kept == @original })
        and every other in old section.readings { other.tape != typed.tape or other == @original })
  }

  // Opening a reading and saving it untouched is accepted, and leaves the whole sheet as it was.
  claim every opened in old section.readings {
    if is_enterable(opened) and identical(self, Draft { ..Draft.of(opened), tape_from }) {
      succeeds and section == old section
    }
  }

  reading = @to_reading()
  if @original is some(corrected) and not section.readings.has(corrected) {
    fail changed_since_opened()
  }

  if @tape_from is some(typed_from) and typed_from != tape_from {
    fail Problem {
      field: :tape,
      message: "The tape now starts on the {tape_from.name} bank. Enter the distance from there.",
    }
  }

  if section.readings.any(other => other.tape == reading.tape and other != @original) {
    fail Problem { field: :tape, message: "There's already a reading at {reading.tape} m." }
  }

  if @original is some(corrected) { section.remove(corrected.tape) }
  section.add(reading)
  reading
}

// Takes out a reading that was opened in the form, unless it has changed since.
pub fn remove_opened(opened: Reading, edit section: Section) fails Problem {
  claim succeeds == (old section.readings).has(opened)
  claim if fails { identical(section, old section) } else { not section.readings.has(opened) }
  claim every kept in old section.readings { kept == opened or section.readings.has(kept) }

  if not section.readings.has(opened) { fail changed_since_opened() }
  section.remove(opened.tape)
}

fn changed_since_opened() -> Problem {
  Problem {
    field: :tape,
    message: "This reading has changed since you opened it. Press Cancel, and open it again.",
  }
}

// A speed that nobody typed never counts as zero, or as any other.
pub proof fn blanks_give_no_speed(draft: Draft, meter: Meter) {
  require match draft.method {
    :one_point => draft.text(:turns).is_blank()
    :two_point => draft.text(:turns).is_blank() or draft.text(:lower_turns).is_blank()
    :estimate => draft.text(:estimate).is_blank()
  }

  claim if draft.to_reading() returns reading { meter.mean_speed(reading.current) is none }
}

// Water that's ticked as backward at every point never adds to the flow.
pub proof fn ticks_give_no_forward_speed(draft: Draft, meter: Meter) {
  require draft.is_backward, draft.method != :two_point or draft.is_lower_backward
  claim if draft.to_reading() returns reading and meter.mean_speed(reading.current) is some(speed) {
    speed <= 0
  }
}
