// Restores a backup, by adding what it has to the logbook that's here.
import ./copies {
  copies_by_role, copies_in_any_role, copies_in_same_role, count_in_any_role, count_in_same_role,
  is_copy_in_any_role,
}
import ./logbook { Logbook, Role, Site, Visit, is_copy_in_same_role, only_adds }
import ./placing { placed_visits }
import ./units { Tape }

// No visit is in any role more often than it was before, or than it is in the backup.
spec fn makes_up_no_role(before: [Site], backup: [Site], after: [Site]) -> Bool {
  every name: Text {
    every visit: Visit {
      copies_in_same_role(after, name, visit)
        <= max(copies_in_same_role(before, name, visit), copies_in_same_role(backup, name, visit))
    }
  }
}

// Adds the visits in a backup that aren't here yet, and returns the id of the last that it added.
// Sites are matched by name. Nothing is replaced, so a visit that has changed since the backup is
// then here twice. That doesn't go for a change to its role alone.
pub fn merge(edit book: Logbook, backup: Logbook) -> Int? {
  // Every site and visit stays as it was, and in its order, except that a site may get a distance
  // that it lacked.
  claim (old book.sites).size <= book.sites.size and every i, site in old book.sites {
    now = book.sites[i]
    (now.id, now.name) == (site.id, site.name)
      and now.visits.filter(it => it.id < old book.next_id) == site.visits
      and (now.span == site.span
        or (site.span is none
          and any it in backup.sites { (it.name, it.span) == (now.name, now.span) }))
  }

  // A site that has the distance between its markers in the backup isn't left without one.
  claim every incoming in backup.sites {
    every site in book.sites {
      site.name != incoming.name or incoming.span is none or site.span is not none
    }
  }

  // No visit in the backup is left out, none is added twice, and none is made up.
  claim every name: Text {
    every visit: Visit {
      copies_in_any_role(book.sites, name, visit) == max(
        copies_in_any_role(old book.sites, name, visit),
        copies_in_any_role(backup.sites, name, visit),
      )
    }
  }

  // A visit that wasn't here comes back in the role that it has in the backup.
  claim makes_up_no_role(old book.sites, backup.sites, book.sites)
  claim every name: Text {
    every visit: Visit {
      if copies_in_any_role(old book.sites, name, visit) == 0 {
        copies_in_same_role(book.sites, name, visit)
          == copies_in_same_role(backup.sites, name, visit)
      }
    }
  }

  // Ids only go up, so what's added is whatever has an id from this one on.
  first_added = book.next_id
  add_missing_visits(edit book, backup)
  prove every i, site in old book.sites {
    book.sites[i].visits.filter(it => it.id < first_added) == site.visits
  }

  place_added_visits(edit book, first_added, backup)
  fill_in_spans(edit book, backup)

  prove every name: Text {
    every visit: Visit {
      copies_in_any_role(old book.sites, name, visit) > 0
        or copies_in_same_role(book.sites, name, visit)
          == copies_in_same_role(backup.sites, name, visit)
    }
  } by {
    new_visit_keeps_its_role(old book.sites, backup.sites, book.sites, name, visit)
  }

  // A new site takes its id before its visit does, so the last id is always a visit's.
  if book.next_id > first_added { book.next_id - 1 } else { none }
}

// If all of a new visit's copies came back, and none in a role too often, each is in its own role.
proof fn new_visit_keeps_its_role(
  before: [Site],
  backup: [Site],
  after: [Site],
  name: Text,
  visit: Visit,
) {
  require makes_up_no_role(before, backup, after)
  require copies_in_any_role(after, name, visit) >= copies_in_any_role(backup, name, visit)

  claim copies_in_any_role(before, name, visit) > 0
    or copies_in_same_role(after, name, visit) == copies_in_same_role(backup, name, visit)

  copies_by_role(before, name, visit)
  copies_by_role(backup, name, visit)
  copies_by_role(after, name, visit)
}

fn place_added_visits(edit book: Logbook, first_added: Int, backup: Logbook) {
  claim book.sites.size == (old book.sites).size and every i, site in old book.sites {
    now = book.sites[i]
    now == Site { ..site, visits: now.visits }
      and now.visits.filter(it => it.id < first_added)
        == site.visits.filter(it => it.id < first_added)
  }

  claim every name: Text {
    every visit: Visit {
      copies_in_any_role(book.sites, name, visit) == copies_in_any_role(old book.sites, name, visit)
        and copies_in_same_role(book.sites, name, visit)
          == copies_in_same_role(old book.sites, name, visit)
    }
  }

  for i in 0..book.sites.size {
    site = book.sites[i]
    backed_up = backup.sites.filter(it => it.name == site.name).flat_map(it => it.visits)
    book.reorder_visits(i, placed_visits(site, first_added, Site { ..site, visits: backed_up }))
  }
}

fn fill_in_spans(edit book: Logbook, backup: Logbook) {
  claim book.sites.size == (old book.sites).size and every i, site in old book.sites {
    book.sites[i] == Site { ..site, span: span_for(site, backup) }
  }

  for i in 0..book.sites.size {
    invariant book.sites.size == (old book.sites).size and every j, site in old book.sites {
      book.sites[j] == if j < i { Site { ..site, span: span_for(site, backup) } } else { site }
    }

    (id, name, span) = (book.sites[i].id, book.sites[i].name, span_for(book.sites[i], backup))
    book.describe_site(id, name, span)
  }
}

// A site that has no distance between its markers gets the backup's.
fn span_for(site: Site, backup: Logbook) -> Tape? {
  claim result == site.span
    or (site.span is none and any it in backup.sites { (it.name, it.span) == (site.name, result) })

  site.span else backup.sites.first_where(it => it.name == site.name and it.span is not none)?.span
}

// What's been added to those sites has ids from `first_id` on.
spec fn adds_ids_from(first_id: Int, before: [Site], after: [Site]) -> Bool {
  every i, site in before {
    every j in site.visits.size..after[i].visits.size { after[i].visits[j].id >= first_id }
  }
}

// Each goes at the end of its site's list, with a new id.
fn add_missing_visits(edit book: Logbook, backup: Logbook) {
  claim only_adds(old book.sites, book.sites)
    and adds_ids_from(old book.next_id, old book.sites, book.sites)
  claim makes_up_no_role(old book.sites, backup.sites, book.sites)
  claim every name: Text {
    every visit: Visit {
      copies_in_any_role(book.sites, name, visit) == max(
        copies_in_any_role(old book.sites, name, visit),
        copies_in_any_role(backup.sites, name, visit),
      )
    }
  }

  for site_index, incoming in backup.sites {
    invariant every name: Text {
      every visit: Visit {
        copies_in_any_role(book.sites, name, visit) == restored(
          copies_in_any_role(old book.sites, name, visit),
          copies_in_any_role(backup.sites, name, visit),
          copies_in_any_role(backup.sites[..site_index], name, visit),
        )
      }
    }

    oldest_first = incoming.newest_first().reversed()
    for visit_index, visit in oldest_first {
      invariant book.next_id >= old book.next_id
        and adds_ids_from(old book.next_id, old book.sites, book.sites)
      invariant every name: Text {
        every other: Visit {
          copies_in_any_role(book.sites, name, other) == restored(
            copies_in_any_role(old book.sites, name, other),
            copies_in_any_role(backup.sites, name, other),
            copies_in_any_role(backup.sites[..site_index], name, other)
              + if name == incoming.name {
                oldest_first[..visit_index].count(it => is_copy_in_any_role(it, other))
              } else {
                0
              },
          )
        }
      }

      add_if_missing(edit book, backup, incoming, visit)
    }
  }
}

// How many copies of a visit there are, once `seen` of those in the backup have been looked at.
spec fn restored(here: Int, in_backup: Int, seen: Int) -> Int {
  max(here, min(in_backup, here + seen))
}

fn add_if_missing(edit book: Logbook, backup: Logbook, incoming: Site, visit: Visit) {
  claim only_adds(old book.sites, book.sites)
    and adds_ids_from(old book.next_id, old book.sites, book.sites)
  claim book.next_id >= old book.next_id
  claim makes_up_no_role(old book.sites, backup.sites, book.sites)
  claim every name: Text {
    every other: Visit {
      here = copies_in_any_role(old book.sites, name, other)
      is_added = name == incoming.name
        and is_copy_in_any_role(visit, other)
        and here < copies_in_any_role(backup.sites, name, other)
      copies_in_any_role(book.sites, name, other) == here + Int(is_added)
    }
  }

  name = incoming.name
  if count_in_any_role(book.sites, name, visit) < count_in_any_role(backup.sites, name, visit) {
    add_copy(edit book, incoming, Visit { ..visit, role: missing_role(book, backup, name, visit) })
  }
}

// A backup may have one visit twice, in different roles. If one of the two is here already, it's
// the other's role that has to come back.
fn missing_role(book: Logbook, backup: Logbook, name: Text, visit: Visit) -> Role {
  claim copies_in_same_role(book.sites, name, Visit { ..visit, role: result })
    < copies_in_same_role(backup.sites, name, Visit { ..visit, role: result })

  ([visit.role].list() + Role.all).first_where(role => {
    wanted = Visit { ..visit, role }
    count_in_same_role(book.sites, name, wanted) < count_in_same_role(backup.sites, name, wanted)
  }) else panic("the backup has more copies of the visit")
}

fn add_copy(edit book: Logbook, incoming: Site, visit: Visit) {
  claim only_adds(old book.sites, book.sites)
    and adds_ids_from(old book.next_id, old book.sites, book.sites)
  claim book.next_id >= old book.next_id
  claim every name: Text {
    every other: Visit {
      copies_in_any_role(book.sites, name, other)
        == copies_in_any_role(old book.sites, name, other)
          + Int(name == incoming.name and is_copy_in_any_role(visit, other))
    }
  }

  claim every name: Text {
    every other: Visit {
      copies_in_same_role(book.sites, name, other)
        == copies_in_same_role(old book.sites, name, other)
          + Int(name == incoming.name and is_copy_in_same_role(visit, other))
    }
  }

  _ = match book.sites.first_where(site => site.name == incoming.name)?.id {
    some(id) => book.add_visit(id, visit)
    none => book.add_site(Site { ..incoming, visits: [visit] })
  }
}
