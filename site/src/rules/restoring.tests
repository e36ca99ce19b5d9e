import json
import ./helpers { braided, contents, flume, site_with, visit_on }
import ./logbook { read_logbook }
import ./meter { pygmy }
import ./section { Section }

// Restores a backup, and returns the ids of the visits that are new.
fn ids_added_by(edit book: Logbook, backup: Logbook) -> List<Int> {
  before = copy book
  last_added = merge(edit book, backup)
  ids = book.sites.flat_map(site => site.visits.map(visit => visit.id))
  added = ids.filter(id => before.visit(id) is none).sorted()
  expect last_added == added.last()
  added
}

test "a backup adds only what's new, and replaces nothing" {
  var book = Logbook(), backup = Logbook()
  _ = book.add_site(site_with("Mill", ["2026-03-01"]))
  _ = backup.add_site(site_with("Ford", ["2026-01-01"]))
  _ = backup.add_site(site_with("Mill", ["2026-03-01", "2026-05-01"]))
  expect ids_added_by(edit book, backup) == [4, 5]
  expect ids_added_by(edit book, backup) == []
  expect contents(book) == ["Mill: 2026-05-01 #5, 2026-03-01 #2", "Ford: 2026-01-01 #4"]
  expect json.try_decode<Logbook>(json.encode(book)) == book
}

test "a visit that differs in any one thing is another visit" {
  kept = visit_on("2026-03-01", braided())
  changed = each(
    visit_on("2026-03-02", braided()),
    visit_on("2026-03-01", flume(1, 1, 1)),
    Visit { ..kept, level: none },
    Visit { ..kept, meter: pygmy },
    Visit { ..kept, tape_from: :right },
    Visit { ..kept, note: "Weed on the gauge." },
  )
  var book = Logbook(), backup = Logbook()
  _ = book.add_site(Site { id: 0, name: "Mill", visits: [kept] })
  _ = backup.add_site(Site { id: 0, name: "Mill", visits: [changed] })
  expect ids_added_by(edit book, backup) == [3]
  expect book.sites[0].visits == [Visit { ..kept, id: 2 }, Visit { ..changed, id: 3 }]
}

test "two visits that gave the same numbers are both restored, with their site's markers" {
  var book = Logbook(), backup = Logbook()
  _ = backup.add_site(Site { ..site_with("Mill", ["2026-03-01", "2026-03-01"]), span: 12 })
  expect ids_added_by(edit book, backup) == [2, 3]
  expect ids_added_by(edit book, backup) == []
  expect book == backup
}

test "a restore brings the markers' distance to a site that has none, and replaces no other" {
  (here, afterward): (Tape?, Tape?) = each((none, some(12)), (some(15), some(15)))
  var book = Logbook(), backup = Logbook()
  _ = book.add_site(Site { ..site_with("Mill", ["2026-03-01"]), span: here })
  _ = book.add_site(site_with("Ford", ["2026-03-01"]))
  _ = backup.add_site(Site { ..site_with("Mill", [each("2026-03-01", "2026-05-01")]), span: 12 })
  _ = merge(edit book, backup)
  expect book.sites.map(site => site.span) == [afterward, none]
}

// One visit, as many times as there are roles.
fn book_of(roles: [Role]) -> Logbook {
  var book = Logbook()
  visits = roles.map(role => Visit { ..visit_on("2026-03-01", braided()), role })
  _ = book.add_site(Site { id: 0, name: "Mill", visits })
  book
}

fn roles_after_restoring(here: [Role], backup: [Role]) -> List<Role> {
  var book = book_of(here)
  _ = merge(edit book, book_of(backup))
  book.sites.flat_map(site => site.visits.map(visit => visit.role))
}

test "a visit that differs only in its role is the same visit, and the role here stays" (
  here: Role,
  in_backup: Role,
) {
  expect roles_after_restoring([here], [in_backup]) == [here]
}

test "visits that aren't here come back in their own roles" (roles: List<Role>) {
  expect roles_after_restoring([], roles) == roles
}

test "of two copies in different roles, the one that's missing comes back" {
  backup: List<Role> = [:in_rating, :left_out]
  expect roles_after_restoring([:in_rating], backup) == [:in_rating, :left_out]
  expect roles_after_restoring([:left_out], backup) == [:in_rating, :left_out]
}

test "a backup from before there were roles has every visit in the rating" {
  old_backup = `{"sites":[{"id":1,"name":"Mill","visits":[{"id":2,"date":"2026-03-01","level":1.000,"meter":{"pitch":0.6720,"offset":0.0054},"tape_from":"left","note":"","section":{"readings":[]}}]}],"next_id":3}`
  var book = Logbook()
  expect ids_added_by(edit book, read_logbook(old_backup) else Logbook()) == [2]
  expect book.sites[0].visits[0].role == :in_rating
}

// There are few of each, so that visits often share a day, or are the same in all but their role.
type Day = Int where 1 <= it <= 2
type Mark = Int where 0 <= it <= 3

fn marked(day: Day, mark: Int, role: Role = :in_rating) -> Visit {
  Visit { ..visit_on("2026-03-0{day}", Section()), note: "{mark}", role }
}

// The visits are begun in this order.
fn begun(visits: [Visit]) -> Logbook {
  var book = Logbook()
  _ = book.add_site(Site { id: 0, name: "Mill", visits: visits.first_items(1) })
  for i in 1..visits.size { _ = book.add_visit(1, visits[i]) }
  book
}

fn oldest_first(book: Logbook) -> List<Visit> {
  book.sites.flat_map(site => site.newest_first().reversed())
}

fn without_ids(visits: [Visit]) -> List<Visit> { visits.map(it => Visit { ..it, id: 0 }) }

test "whichever visits are deleted, and however often, a restore puts each back in its place" (
  rows: List<(Day, Mark, Role, Bool, Bool)>,
) {
  backup = begun(rows.map(row => marked(row.0, row.1, role: row.2)))
  var book = copy backup
  for deletions in [rows.map(row => row.3), rows.map(row => row.4)] {
    for i, visit in oldest_first(book) {
      if deletions[i] { book.remove_visit(visit.id) }
    }

    kept = oldest_first(book)
    added = ids_added_by(edit book, backup)
    expect without_ids(oldest_first(book)) == without_ids(oldest_first(backup))
    expect oldest_first(book).filter(it => not added.has(it.id)) == kept
  }
}

// A plain model of where restored visits go, for one day's visits, of which no two are alike.
fn restored_day(here: [Visit], backup: [Visit]) -> List<Visit> {
  var day = List<Visit>()
  for gap in 0..=here.size {
    for i, visit in backup {
      follower = here.find_where(it => backup[i + 1..].has(it)) else here.size
      if not here.has(visit) and follower == gap { day.push(visit) }
    }

    if gap < here.size { day.push(here[gap]) }
  }

  day
}

test "in any two orders, an added visit goes just before the earliest here that follows it" (
  rows: List<(Day, u8?, u8?, Role)>,
) {
  // Each visit may have a turn here and one in the backup. Its role there needn't be the same.
  numbered = List.filled_by(rows.size, i => (marked(rows[i].0, i), rows[i]))
  here = numbered.filter(it => it.1.1 is not none).sorted_by(it => it.1.1 else 0).map(it => it.0)
  backup = numbered.filter(it => it.1.2 is not none).sorted_by(it => it.1.2 else 0)
  var book = begun(here)
  _ = merge(edit book, begun(backup.map(it => Visit { ..it.0, role: it.1.3 })))
  expected = [1, 2].flat_map(
    day => restored_day(
      here.filter(it => it.date.day == day),
      backup.map(it => it.0).filter(it => it.date.day == day),
    )
  )
  expect oldest_first(book).map(it => it.note) == expected.map(it => it.note)
}
