// The reading that's being typed, and what can be done with it.
import storage
import widgets/dialog
import ./notebook
import ./rules/draft { Draft, Field, Problem, remove_opened }
import ./rules/pacing { draft_after, first_stop, fresh_after, has_unsaved_work }
import ./rules/section { Reading }
import ./rules/units { Tape }

// Each visit has its own draft. They outlast a reload, since a phone may drop the tab while its
// owner is using the stopwatch.
live drafts = storage.slot("drafts", Map<Int, Draft>(), area: :tab, shows_notice: false)

live visit_id = notebook.open_id else 0

pub live draft = @drafts.value.get(@visit_id) else first_draft()

pub live is_any_unsaved =
  @drafts.value.any((id, typed) => notebook.book.visit(id) is not none and has_unsaved_work(typed))

// Why the draft was last refused. It's forgotten as soon as the draft changes.
var refusal: (Draft, Problem)? = none

pub live problem: Problem? = if @refusal is some((refused, why)) and refused == @draft {
  why
} else {
  none
}

fn first_draft() -> Draft {
  is_empty = notebook.open?.1.section.readings.is_empty() else true
  Draft { kind: if is_empty { :edge } else { :vertical } }
}

pub fn set(next: Draft) {
  id = @visit_id
  noted = Draft { ..next, tape_from: next.tape_from else notebook.open?.1.tape_from }
  @drafts.change(it => it[id] = copy noted)
}

pub fn type_in(field: Field, text: Str) {
  var next = copy @draft
  next.texts[field] = text

  // A distance that's typed again is on the tape as it is now.
  if field == :tape { next.tape_from = none }
  set(next)
}

pub fn focus(field: Field) { Window.focus("field-{field.name}") }

fn begin(next: Draft) {
  set(next)
  focus(first_stop(next))
}

pub fn save() {
  typed = copy @draft
  is_saved = notebook.change_open_visit(
    visit => _ = typed.save_in(edit visit.section, visit.tape_from)
  ) catch e {
    return refuse(e)
  }

  if is_saved and notebook.open is some((_, visit)) { begin(draft_after(typed, visit.section)) }
}

fn refuse(why: Problem) {
  @refusal = (@draft, why)
  focus(why.field)
}

pub fn clear() { set(fresh_after(@draft, none)) }

pub fn cancel() { begin(fresh_after(@draft, none)) }

pub fn delete() {
  reading = @draft.original else return
  is_deleted = notebook.change_open_visit(
    visit => remove_opened(reading, edit visit.section)
  ) catch e {
    return refuse(e)
  }

  if is_deleted { cancel() }
}

pub fn correct(reading: Reading) {
  if @draft.original == reading { focus(:tape) } else { switch_to(Draft.of(reading)) }
}

pub fn measure_at(tape: Tape) {
  if @draft.original is none and @draft.text(:tape) == "{tape}" { return begin(@draft) }
  switch_to(fresh_after(@draft, tape))
}

pub fn add_edge() {
  switch_to(Draft { ..fresh_after(@draft, none), kind: :edge })
}

action switch_to(next: Draft) {
  skip if running

  if has_unsaved_work(@draft) {
    if not await dialog.confirm(
      "Discard the reading that you're typing?",
      accept: "Discard",
      decline: "Keep it",
    ) {
      return
    }
  }

  begin(next)
  Window.scroll_into_view("reading-form")
}
