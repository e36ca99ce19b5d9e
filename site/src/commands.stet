// The commands that apply to a whole visit, or to its site.
import locale
import widgets/dialog
import widgets/toasts
import ./entry
import ./notebook
import ./preferences
import ./rules/example { example_logbook }
import ./rules/export { rating_table_csv, sheet_csv }
import ./rules/gauging { Gauging }
import ./rules/pacing { has_unsaved_work }
import ./rules/renumbering { Refusal }
import ./rules/restoring { merge }

pub fn turn_tape_around() {
  (site, visit) = notebook.open else return
  is_typing = has_unsaved_work(entry.draft)
  is_turned = notebook.change_open_visit(
    it => renumbering.turn_tape_around(edit it, site, is_typing)
  ) catch refusal {
    return toasts.show(explain(refusal), kind: :warning)
  }

  if not is_turned { return }
  entry.clear()
  toasts.show("The tape now starts on the {visit.tape_from.opposite().name} bank.")
}

fn explain(refusal: Refusal) -> Text {
  match refusal {
    :no_span => "Enter the distance from marker to marker in the details first."
    :unfinished_reading => "Finish the reading that you're typing first."
    :past_marker(tape, span) => "The reading at {tape} m is past the far marker, at {span} m."
    :other_past_marker(tape, date, span) =>
      "The reading at {tape} m on {locale.date(date)} is past the far marker, at {span} m."
  }
}

pub action delete_visit() {
  skip if running

  (site, visit) = copy notebook.open else return
  detail = if site.visits.size == 1 {
    "It's the only one, so {site.name} goes with it."
  } else {
    ""
  }

  question = "Delete the visit on {locale.date(visit.date)}?"
  if not await dialog.confirm(
    question,
    detail: detail,
    accept: "Delete visit",
    is_destructive: true,
  ) {
    return
  }

  // The deleted visit counts as the one last changed. So if its site goes with it, the last site's
  // newest visit opens, and not whichever was changed before. It's the same after a Redo.
  id = visit.id
  notebook.change(book => {
    book.remove_visit(id)
    id
  })

  if notebook.book.sites.first_where(kept => kept.id == site.id) is some(kept) {
    notebook.open_site(kept)
  }
}

pub fn download_sheet() {
  (site, visit) = notebook.open else return
  text = sheet_csv(site, visit, Gauging(visit, preferences.share_limit))
  Files.download(Files.from_bytes("{site.name} {visit.date}.csv", "text/csv", text))
}

pub fn download_rating_table() {
  (site, _) = notebook.open else return
  text = rating_table_csv(site) else return
  Files.download(Files.from_bytes("{site.name} rating.csv", "text/csv", text))
}

pub fn load_example() { notebook.change(book => merge(edit book, example_logbook())) }
