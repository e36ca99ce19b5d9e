import ./helpers { braided, flume, visit_on }

// The Mill has visits 2 and 3, and the Ford has visit 5.
fn two_sites() -> Logbook {
  var book = Logbook()
  visits = [visit_on("2026-03-01", braided()), visit_on("2026-05-01", flume(1, 1, 1))]
  _ = book.add_site(Site { id: 0, name: "Mill", span: 12, visits })
  _ = book.add_site(Site { id: 0, name: "Ford", visits: [visits[0]] })
  book
}

test "details that are opened and saved untouched stay as they were" (
  level: Level?,
  meter: Meter,
  tape_from: Bank,
  span: Tape?,
  role: Role,
) {
  var book = two_sites()
  book.describe_site(1, "Mill", span)
  book.replace_visit(Visit {
    ..book.sites[0].visits[1],
    level,
    meter,
    tape_from,
    note: "Weedy.",
    role,
  })

  before = copy book
  expect Details.of(before.sites[0], before.sites[0].visits[1]).save_in(edit book) == 3
  expect book == before
}

test "a new visit doesn't put back a name or a distance that was changed meanwhile" {
  var book = two_sites()
  (mill, visit) = copy (book.sites[0], book.sites[0].visits[1])
  asked = Details.after(mill, visit, visit.date)
  book.describe_site(1, "Old Mill", 14)
  book.describe_site(4, each("Ford", "Mill"), none)
  expect asked.save_in(edit book) == 6
  expect book.sites[0].name == "Old Mill" and book.sites[0].span == 14
}

test "details aren't saved for a visit or a site that has been deleted meanwhile" {
  var book = two_sites()
  (ford, visit) = copy (book.sites[1], book.sites[1].visits[0])
  asked = each(Details.of(ford, visit), Details.after(ford, visit, visit.date))
  book.remove_visit(5)
  expect asked.save_in(edit book) fails Mistake { message: "This has been deleted in another tab." }
}

test "a reading or a visit that's added meanwhile doesn't stop details from being saved" {
  var book = two_sites()
  (mill, visit) = copy (book.sites[0], book.sites[0].visits[1])
  book.replace_visit(Visit { ..visit, section: braided() })
  _ = book.add_visit(1, visit)
  expect Details { ..Details.of(mill, visit), note: "Weedy." }.save_in(edit book) == 3
  expect book.visit(3) == Visit { ..visit, note: "Weedy.", section: braided() }
}
