import json
import ./helpers { braided, contents, site_with, visit_on }

test "visits are listed by date, and those on one day by when they were started" {
  var book = Logbook()
  expect book.add_site(site_with("Mill", ["2026-05-01", "2026-03-01"])) == 3
  expect book.add_visit(1, visit_on("2026-03-01", braided())) == 4
  expect book.add_visit(99, visit_on("2026-03-01", braided())) is none
  expect contents(book) == ["Mill: 2026-05-01 #3, 2026-03-01 #4, 2026-03-01 #2"]
}

test "a site goes with its last visit" {
  var book = Logbook()
  _ = book.add_site(site_with("Mill", ["2026-03-01", "2026-05-01"]))
  book.remove_visit(2)
  expect contents(book) == ["Mill: 2026-05-01 #3"]
  book.remove_visit(3)
  expect book.sites == []
}

test "any visit reads back from a backup as it was" (visit: Visit, name: Text, span: Tape?) {
  var book = Logbook()
  _ = book.add_site(Site { id: 0, name, span, visits: [visit] })
  expect read_logbook(json.encode(book)) == book
}

test "a logbook that uses an id twice is renumbered, so deleting one visit spares the other" {
  var book = Logbook()
  _ = book.add_site(site_with("Mill", ["2026-03-01", "2026-05-01"]))
  saved = json.encode(book)
  expect read_logbook(saved) == book
  damaged = each(saved.replace(`"id":3`, `"id":2`), saved.replace(`"next_id":4`, `"next_id":3`))
  expect json.try_decode<Logbook>(damaged) is none
  expect read_logbook(damaged) == book
}
