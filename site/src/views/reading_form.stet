// The form for adding a reading, or correcting one.
import browser
import ../entry
import ../rules/draft { Draft, Field, Kind, Method }
import ../rules/meter { Meter }
import ../rules/pacing { Control, MeterPoint, enter_goes_to }
import ../rules/typed { read_number }
import ../rules/units { Meters }

pub view ReadingForm(meter: Meter) {
  live draft = entry.draft

  <form id="reading-form" class="card" aria-label="Reading" on.submit={entry.save()}>
    <h2>
      if @draft.original is some(reading) {
        "Edit the reading at {reading.tape} m"
      } else {
        "Add a reading"
      }
    </h2>
    <div class="segmented" role="group" aria-label="Kind of reading">
      for kind in Kind.all {
        <button
          type="button"
          aria-pressed={@draft.kind == kind}
          on.click={entry.set(Draft { ..@draft, kind })}
        >
          {kind.label}
        </button>
      }
    </div>
    <div class="fields">
      <NumberField field={:tape} label="Tape, m"/>
      if @draft.kind != :edge { <NumberField field={:depth} label="Depth, m"/> }
    </div>
    match @draft.kind {
      :edge => <p class="hint">
        "Where the water meets a bank or an island. The ground between two edges in a row counts as dry."
      </p>
      :wall => <p class="hint">"An edge where the water is still deep, such as a pier's face."</p>
      :vertical => {}
    }
    if @draft.kind != :edge { <SpeedFields draft={@draft} meter={meter}/> }
    if entry.problem is some(problem) {
      <p id="reading-problem" class="danger" role="alert">{problem.message}</p>
    }
    <div class="buttons">
      if @draft.original is none {
        <button class="primary">"Add reading"</button>
      } else {
        <button class="primary">"Save"</button>
        <button type="button" on.click={entry.cancel()}>"Cancel"</button>
        <button type="button" class="danger" on.click={entry.delete()}>"Delete"</button>
      }
    </div>
  </form>
}

view SpeedFields(draft: Draft, meter: Meter) {
  <div class="segmented" role="group" aria-label="How the speed is found">
    for method in Method.all {
      <button
        type="button"
        aria-pressed={draft.method == method}
        on.click={entry.set(Draft { ..draft, method })}
      >
        {method.label}
      </button>
    }
  </div>
  <PointFields draft={draft} point={:upper}/>
  if draft.method == :two_point { <PointFields draft={draft} point={:lower}/> }
  <output class="speed">{speed_preview(draft, meter)}</output>
}

view PointFields(draft: Draft, point: MeterPoint) {
  <fieldset class="fields count">
    match draft.method {
      :one_point => <legend>{meter_position(draft, 0.6)}</legend>
      :two_point => <legend>
        {meter_position(draft, if point == :upper { 0.2 } else { 0.8 })}
      </legend>
      :estimate => <legend>"Where the meter can't be used"</legend>
    }
    if draft.method == :estimate {
      <NumberField field={:estimate} label="Speed, m/s"/>
    } else {
      <NumberField field={point.turns} label="Turns" full_label={label_at(point, "Turns")}/>
      <NumberField field={point.seconds} label="Seconds" full_label={label_at(point, "Seconds")}/>
    }
    <label class="backward">
      <input
        type="checkbox"
        aria-label={label_at(point, "Backward")}
        checked={if point == :upper { draft.is_backward } else { draft.is_lower_backward }}
        on.change={entry.set(with_tick(draft, point, checked))}
        on.keydown={follow_enter(event, :tick(point))}
      />
      "Backward"
    </label>
  </fieldset>
}

// The two points' controls look alike, so a screen reader needs more for the lower one's.
fn label_at(point: MeterPoint, label: Str) -> Text? {
  if point == :lower { "{label} at the lower point" } else { none }
}

fn with_tick(draft: Draft, point: MeterPoint, is_backward: Bool) -> Draft {
  match point {
    :upper => Draft { ..draft, is_backward }
    :lower => Draft { ..draft, is_lower_backward: is_backward }
  }
}

view NumberField(field: Field, label: Str, full_label: Str? = none) {
  live is_wrong = entry.problem?.field == field

  <label>
    {label}
    <input
      id="field-{field.name}"
      inputmode="decimal"
      autocomplete="off"
      aria-label={full_label}
      aria-invalid={@is_wrong}
      aria-describedby={if @is_wrong { "reading-problem" }}
      value={entry.draft.text(field)}
      on.input={entry.type_in(field, value)}
      on.keydown={follow_enter(event, :field(field))}
    />
  </label>
}

// If Enter has nowhere to go, it's left to submit the form.
fn follow_enter(event: KeyEvent, from: Control) {
  if event.key != "Enter" { return }
  next = enter_goes_to(entry.draft, from, event.shift) else return
  event.prevent_default()
  entry.focus(next)
  select_text(next)
}

// Seconds that were kept from the last vertical can then be typed over, or accepted with Enter.
fn select_text(field: Field) {
  if entry.draft.text(field) == "" { return }
  input = document.get_element_by_id("field-{field.name}")?.as<HTMLInputElement>() else return
  input.select()
}

fn meter_position(draft: Draft, fraction: F64) -> Text {
  place = "Meter at {fraction} of the depth"
  depth = read_number<Meters>(draft.text(:depth)) catch _ { return place }
  if depth <= 0 { place } else { "{place}, {(F64(depth) * fraction).to_fixed(2)} m down" }
}

fn speed_preview(draft: Draft, meter: Meter) -> Text {
  current = draft.current() catch _ { return "No speed yet" }
  speed = meter.mean_speed(current) else return "No speed yet. You can add it later."
  if speed < 0 { "{speed} m/s, backward" } else { "{speed} m/s" }
}
