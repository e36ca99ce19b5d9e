// Where the visits that a restore adds go among their day's others.
import ./copies { matches_in_any_role }
import ./logbook { Site, Visit }

// By a visit's id, its position in the backup's list of the site's visits, which is newest first.
type Positions = Map<Int, Int>

// The site's visits, once those with ids from `first_added` on have been put in their places.
pub fn placed_visits(site: Site, first_added: Int, backup: Site) -> List<Visit> {
  claim is_permutation(result, site.visits)
  claim result.filter(it => it.id < first_added) == site.visits.filter(it => it.id < first_added)

  if site.visits.all(it => it.id < first_added) { return site.visits }

  // Of several copies in the backup, the visits that were here are matched with theirs first. An
  // added one is then left with the copy that was missing, and goes back where that was.
  kept_first = site.newest_first().sorted_by(it => it.id >= first_added)
  insert_added(site.visits, first_added, positions_in(backup.newest_first(), kept_first))
}

// Finds each of these visits in the backup, if it's there. Of several copies, it's matched with one
// in its own role if it can be, and then with the next that keeps the two lists in step.
fn positions_in(backup: [Visit], visits: [Visit]) -> Positions {
  var positions = Map<Int, Int>(), unmatched = List.filled_by(backup.size, i => i), previous = 0
  for visit in visits {
    position = unmatched
        .filter(i => matches_in_any_role(backup[i], visit))
        .min_by(i => (backup[i].role != visit.role, i < previous, i))
      else continue
    unmatched.retain(i => i != position)
    (positions[visit.id], previous) = (position, position)
  }

  positions
}

// Whether the backup has both, with the first later on the same day.
fn follows(one: Visit, other: Visit, positions: Positions) -> Bool {
  one.date == other.date
    and positions.get(one.id) is some(position)
    and positions.get(other.id) is some(other_position)
    and position < other_position
}

fn insert_added(visits: [Visit], first_added: Int, positions: Positions) -> List<Visit> {
  claim is_permutation(result, visits)
  claim result.filter(it => it.id < first_added) == visits.filter(it => it.id < first_added)

  // No visit that's added is left behind one that followed it.
  claim every later, visit in result {
    visit.id < first_added
      or every earlier in 0..later { not follows(result[earlier], visit, positions) }
  }

  var placed = visits.filter(it => it.id < first_added)
  added = visits.filter(it => it.id >= first_added)
  for i, visit in added {
    invariant is_permutation(placed, visits.filter(it => it.id < first_added) + added[..i])
    invariant placed.filter(it => it.id < first_added) == visits.filter(it => it.id < first_added)

    placed.insert(placed.find_where(it => follows(it, visit, positions)) else placed.size, visit)
  }

  placed
}
