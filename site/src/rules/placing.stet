// Where the visits that a restore adds go among their day's others.
import ./copies { is_same_as }
import ./logbook { Site, Visit }

// The site's visits, once those with ids from `first_added` on have been put in their places.
pub fn placed_visits(site: Site, first_added: Int, backup: Site) -> List<Visit> {
  claim is_permutation(result, site.visits)
  claim result.filter(it => it.id < first_added) == site.visits.filter(it => it.id < first_added)

  if site.visits.all(it => it.id < first_added) { return site.visits }
  kept_first = site.newest_first().sorted_by(it => it.id >= first_added)
  in_order_of_age(site.visits, first_added, ages_in(backup.newest_first(), kept_first))
}

// By its id, how far down the backup's list each of these visits is, if it's there. Both lists are
// newest first. Of several that are alike, each is matched with one in its own role if it can be,
// and then with the next that keeps the two lists in step.
fn ages_in(backup: [Visit], visits: [Visit]) -> Map<Int, Int> {
  var ages = Map<Int, Int>(), unmatched = List.filled_by(backup.size, i => i), previous = 0
  for visit in visits {
    age = unmatched
        .filter(i => is_same_as(backup[i], visit))
        .min_by(i => (backup[i].role != visit.role, i < previous, i))
      else continue
    unmatched.retain(i => i != age)
    (ages[visit.id], previous) = (age, age)
  }

  ages
}

// Whether the backup has both, with the first later on the same day.
fn follows(one: Visit, other: Visit, ages: Map<Int, Int>) -> Bool {
  one.date == other.date
    and ages.get(one.id) is some(age)
    and ages.get(other.id) is some(other_age)
    and age < other_age
}

fn in_order_of_age(visits: [Visit], first_added: Int, ages: Map<Int, Int>) -> List<Visit> {
  claim is_permutation(result, visits)
  claim result.filter(it => it.id < first_added) == visits.filter(it => it.id < first_added)

  // No visit that's added is left behind one that followed it.
  claim every later, visit in result {
    visit.id < first_added
      or every earlier in 0..later { not follows(result[earlier], visit, ages) }
  }

  var placed = visits.filter(it => it.id < first_added)
  added = visits.filter(it => it.id >= first_added)
  for i, visit in added {
    invariant is_permutation(placed, visits.filter(it => it.id < first_added) + added[..i])
    invariant placed.filter(it => it.id < first_added) == visits.filter(it => it.id < first_added)

    placed.insert(placed.find_where(it => follows(it, visit, ages)) else placed.size, visit)
  }

  placed
}
