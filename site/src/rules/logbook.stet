// Everything that's saved: the sites, and the visits to each.
import json { Json }
import time
import ./flow { either_bank_gives_the_same_flow, total_flow }
import ./meter { Meter }
import ./section { Section }
import ./units { Flow, Level, Tape }

// The banks are named as they're seen when looking downstream.
pub type Bank = left | right
pub Bank is Json

pub fn Bank.opposite(self) -> Bank {
  if self == :left { :right } else { :left }
}

pub data Visit is Json {
  id: Int,
  date: time.Date,
  level: Level?,
  meter: Meter,
  tape_from: Bank,
  note: Text = "",
  section: Section = Section(),
}

pub fn Visit.flow(self) -> Flow? { total_flow(@section, @meter) }

// Of two visits on one day, the one that was started first is the earlier.
pub fn Visit.is_before(self, other: Visit) -> Bool {
  @date < other.date or (@date == other.date and @id < other.id)
}

pub data PastMarker { tape: Tape }

// Renumbers the readings from the other bank's marker.
pub fn Visit.turn_tape_around(edit self, span: Tape) {
  claim @flow() == old @flow()
  claim if succeeds {
    @tape_from != old @tape_from and @section == (old @section).from_opposite_bank(span)
  }

  if @section.readings.last() is some(last) and last.tape > span {
    fail PastMarker { tape: last.tape }
  }

  proof either_bank_gives_the_same_flow(@section, @meter, span)
  @section = @section.from_opposite_bank(span)
  @tape_from = @tape_from.opposite()
}

// `span` is the distance between the markers on the two banks, where the tape is tied.
pub data Site is Json { id: Int, name: Text, span: Tape? = none, visits: List<Visit> = [] }

pub fn Site.newest_first(self) -> List<Visit> {
  @visits.sorted_by(visit => (visit.date, visit.id)).reversed()
}

// Sites and visits take their ids from one counter.
pub data Logbook is Json { sites: List<Site> = [], next_id: Int = 1, last_changed: Int? = none }

fn Logbook.take_id(edit self) -> Int {
  @next_id += 1
  @next_id - 1
}

pub fn Logbook.visit_count(self) -> Int { @sites.sum(site => site.visits.size) }

pub fn Logbook.site_of(self, visit_id: Int) -> edit Site? {
  @sites.first_where(site => site.visits.any(visit => visit.id == visit_id))
}

pub fn Logbook.visit(self, id: Int) -> edit Visit? {
  (try @site_of(id)).visits.first_where(visit => visit.id == id)
}

// Adds a site with all of its visits under new ids, and returns the id of its newest visit.
pub fn Logbook.add_site(edit self, site: Site) -> Int? {
  if site.visits.is_empty() { return none }
  var added = Site { ..site, id: @take_id(), visits: [] }
  for visit in reverse site.newest_first() { added.visits.push(Visit { ..visit, id: @take_id() }) }
  @sites.push(added)
  @next_id - 1
}

// Returns the visit's new id, or none if the site has gone.
pub fn Logbook.add_visit(edit self, site_id: Int, visit: Visit) -> Int? {
  place = try @sites.find_where(site => site.id == site_id)
  id = @take_id()
  @sites[place].visits.push(Visit { ..visit, id })
  id
}

// A site goes with its last visit.
pub fn Logbook.remove_visit(edit self, id: Int) {
  for edit site in @sites { site.visits.retain(visit => visit.id != id) }
  @sites.retain(site => not site.visits.is_empty())
}

// Adds the visits in a backup that aren't here yet, and returns their ids. Sites are matched by
// name. Nothing is replaced, so a visit that has changed since the backup is then here twice.
pub fn Logbook.merge(edit self, backup: Logbook) -> List<Int> {
  var added = List<Int>()
  for incoming in backup.sites {
    for visit in reverse incoming.newest_first() {
      if @merge_visit(incoming, visit) is some(id) { added.push(id) }
    }
  }

  added
}

fn Logbook.merge_visit(edit self, incoming: Site, visit: Visit) -> Int? {
  namesakes = @sites.filter(site => site.name == incoming.name)
  if namesakes.any(site => site.visits.any(kept => kept == Visit { ..visit, id: kept.id })) {
    return none
  }

  match namesakes.first() {
    some(site) => @add_visit(site.id, visit)
    none => @add_site(Site { ..incoming, visits: [visit] })
  }
}
