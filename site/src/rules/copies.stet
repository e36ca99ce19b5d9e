// When two visits are copies of one measurement, and how many copies a logbook has. Each name says
// whether the role has to agree. The spec functions are kept apart from the code that they check.
import ./logbook { Site, Visit, is_copy_in_same_role }

// They're one measurement, whatever has been chosen for the rating.
pub spec fn is_copy_in_any_role(one: Visit, other: Visit) -> Bool {
  Visit { ..one, id: 0, role: :in_rating } == Visit { ..other, id: 0, role: :in_rating }
}

pub fn matches_in_any_role(one: Visit, other: Visit) -> Bool {
  claim result == is_copy_in_any_role(one, other)

  one == Visit { ..other, id: one.id, role: one.role }
}

// How many visits at sites of this name are the same as this one, whatever their roles.
pub spec fn copies_in_any_role(sites: [Site], name: Text, visit: Visit) -> Int {
  sites.sum(site => if site.name == name {
    site.visits.count(it => is_copy_in_any_role(it, visit))
  } else {
    0
  })
}

// How many of those have its role too.
pub spec fn copies_in_same_role(sites: [Site], name: Text, visit: Visit) -> Int {
  sites.sum(site => if site.name == name {
    site.visits.count(it => is_copy_in_same_role(it, visit))
  } else {
    0
  })
}

pub fn count_in_any_role(sites: [Site], name: Text, visit: Visit) -> Int {
  claim result == copies_in_any_role(sites, name, visit)

  sites.sum(site => {
    if site.name == name { site.visits.count(kept => matches_in_any_role(kept, visit)) } else { 0 }
  })
}

pub fn count_in_same_role(sites: [Site], name: Text, visit: Visit) -> Int {
  claim result == copies_in_same_role(sites, name, visit)

  sites.sum(site => {
    if site.name == name {
      site.visits.count(kept => kept == Visit { ..visit, id: kept.id })
    } else {
      0
    }
  })
}

// Each copy has one of the three roles.
pub proof fn copies_by_role(sites: [Site], name: Text, visit: Visit) {
  spec rated = copies_in_same_role(sites, name, Visit { ..visit, role: :in_rating })
  spec left_out = copies_in_same_role(sites, name, Visit { ..visit, role: :left_out })
  spec starts = copies_in_same_role(sites, name, Visit { ..visit, role: :new_start })
  claim copies_in_any_role(sites, name, visit) == rated + left_out + starts
  claim rated >= 0 and left_out >= 0 and starts >= 0

  if sites.size > 0 {
    copies_by_role(sites[1..], name, visit)
    count_by_role(sites[0].visits, visit)
  }
}

proof fn count_by_role(visits: [Visit], visit: Visit) {
  claim visits.count(it => is_copy_in_any_role(it, visit))
    == visits.count(it => is_copy_in_same_role(it, Visit { ..visit, role: :in_rating }))
      + visits.count(it => is_copy_in_same_role(it, Visit { ..visit, role: :left_out }))
      + visits.count(it => is_copy_in_same_role(it, Visit { ..visit, role: :new_start }))

  if visits.size > 0 { count_by_role(visits[1..], visit) }
}
