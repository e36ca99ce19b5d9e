// Everything that's saved: the sites, and the visits to each.
import json { Json }
import time
import ./flow { total_flow }
import ./meter { Meter }
import ./section { Section }
import ./units { Flow, Level, Tape }

// The banks are named as they're seen when looking downstream.
pub type Bank = left | right
pub Bank is Json

pub fn Bank.opposite(self) -> Bank {
  if self == :left { :right } else { :left }
}

// The part that a visit plays in the ratings of the visits after it.
pub table Role | label: Str {
  in_rating    | "In the rating"
  left_out     | "Left out"
  new_start    | "Starts a new rating"
}

pub Role is Json

pub data Visit is Json {
  id: Int,
  date: time.Date,
  level: Level?,
  meter: Meter,
  tape_from: Bank,
  note: Text = "",
  section: Section = Section(),
  role: Role = :in_rating,
}

pub fn Visit.flow(self) -> Flow? { total_flow(@section, @meter) }

// `span` is the distance between the markers on the two banks, where the tape is tied. The visits
// of any one day are in the order that they were begun.
pub data Site is Json { id: Int, name: Text, span: Tape? = none, visits: List<Visit> = [] }

pub fn Site.is_before(self, one: Visit, other: Visit) -> Bool {
  one.date < other.date or (one.date == other.date and @place_of(one) < @place_of(other))
}

fn Site.place_of(self, visit: Visit) -> Int {
  @visits.find_where(it => it.id == visit.id) else @visits.size
}

pub fn Site.newest_first(self) -> List<Visit> {
  claim is_permutation(result, @visits)
  claim every later in 0..result.size {
    every earlier in 0..later { not @is_before(result[earlier], result[later]) }
  }

  var visits = copy @visits
  visits.sort_with((one, other) => @is_before(one, other))
  visits.reversed()
}

// The site as it was before this day.
pub fn Site.before(self, day: time.Date) -> Site {
  Site { ..self, visits: @visits.filter(visit => visit.date < day) }
}

// Sites and visits take their ids from one counter.
pub type Logbook {
  pub readonly sites: List<Site> = [],
  pub readonly next_id: Int = 1,
  pub last_changed: Int? = none,
}
  // No two sites or visits share an id, so changing or deleting one can never touch another.
  // allow(slow-guard): This is only tested when a logbook is read, and one has at most a few thousand.
  claim every later, site in @sites {
    every earlier in 0..later { share_no_id(@sites[earlier], site) }
  }
  claim every site in @sites {
    every later, visit in site.visits {
      every earlier in 0..later { site.visits[earlier].id != visit.id }
    }
  }
  claim every site in @sites {
    site.id < @next_id and every visit in site.visits { visit.id < @next_id }
  }

pub Logbook is Json

fn share_no_id(one: Site, other: Site) -> Bool {
  one.id != other.id and one.visits.all(visit => other.visits.all(it => it.id != visit.id))
}

pub fn Logbook.new() -> Logbook { Logbook {} }

data JustSites is Json { sites: List<Site> }

// A file that was edited by hand may use an id twice. It then gets new ones, so no visit is lost.
pub fn read_logbook(text: Str) -> Logbook? {
  if json.try_decode<Logbook>(text) is some(book) { return book }
  var renumbered = Logbook()
  for site in (try json.try_decode<JustSites>(text)).sites { _ = renumbered.add_site(site) }
  renumbered
}

fn Logbook.take_id(edit self) -> Int {
  @next_id += 1
  @next_id - 1
}

// None of the ids below this one will be given out.
pub fn Logbook.skip_to_id(edit self, id: Int) { @next_id = max(@next_id, id) }

pub fn Logbook.visit_count(self) -> Int { @sites.sum(site => site.visits.size) }

pub fn Logbook.site_of(self, visit_id: Int) -> read Site? {
  @sites.first_where(site => site.visits.any(visit => visit.id == visit_id))
}

pub fn Logbook.visit(self, id: Int) -> read Visit? {
  claim if result is some(found) {
    found.id == id and any site in @sites { site.visits.has(found) }
  }

  claim every site in @sites {
    every visit in site.visits { visit.id != id or result == visit }
  }

  (try @site_of(id)).visits.first_where(visit => visit.id == id)
}

// Puts a visit in place of the one that has its id.
pub fn Logbook.replace_visit(edit self, changed: Visit) {
  claim @sites.size == (old @sites).size
  claim every i, site in old @sites {
    @sites[i] == Site { ..site, visits: @sites[i].visits }
      and @sites[i].visits.size == site.visits.size
      and every j, visit in site.visits {
        @sites[i].visits[j] == if visit.id == changed.id { changed } else { visit }
      }
  }

  for edit site in @sites {
    if site.visits.find_where(visit => visit.id == changed.id) is some(place) {
      site.visits[place] = changed
    }
  }
}

// Puts the visits of the site at this place in another order.
pub fn Logbook.reorder_visits(edit self, place: Int, take visits: List<Visit>) {
  proved require 0 <= place < @sites.size and is_permutation(visits, @sites[place].visits)

  @sites[place].visits = visits
}

pub fn Logbook.describe_site(edit self, id: Int, name: Str, span: Tape?) {
  claim @sites.size == (old @sites).size
  claim every i, site in old @sites {
    @sites[i] == if site.id == id { Site { ..site, name, span } } else { site }
  }

  place = @sites.find_where(site => site.id == id) else return
  (@sites[place].name, @sites[place].span) = (name, span)
}

// They differ in nothing but their ids.
pub spec fn is_copy_in_same_role(one: Visit, other: Visit) -> Bool {
  Visit { ..one, id: 0 } == Visit { ..other, id: 0 }
}

// Adds a site with all of its visits under new ids, and returns the id of its newest visit.
pub fn Logbook.add_site(edit self, site: Site) -> Int? {
  claim (result is none) == site.visits.is_empty()
  claim if result is none { identical(self, old self) }
  claim if result is some(id) {
    @sites.last() is some(added)
      and @sites == old @sites + [added]
      and (added.name, added.span) == (site.name, site.span)
      and added.visits.size == site.visits.size
      and added.visits.last()?.id == id
      and every i, visit in site.newest_first().reversed() {
        is_copy_in_same_role(added.visits[i], visit)
      }
  }

  if site.visits.is_empty() { return none }
  var added = Site { ..site, id: @take_id(), visits: [] }
  for visit in reverse site.newest_first() {
    // The new ids run on from the site's, so they can't clash.
    invariant @next_id == added.id + 1 + added.visits.size
    invariant every i, copied in added.visits { copied.id == added.id + 1 + i }

    added.visits.push(Visit { ..visit, id: @take_id() })
  }

  @sites.push(added)
  @next_id - 1
}

// Returns the visit's new id, or none if the site has gone.
pub fn Logbook.add_visit(edit self, site_id: Int, visit: Visit) -> Int? {
  claim (result is none) == every site in old @sites { site.id != site_id }
  claim if result is none { identical(self, old self) }
  claim if result is some(id) {
    any place in 0..(old @sites).size {
      site = (old @sites)[place]
      site.id == site_id
        and @sites.size == (old @sites).size
        and @sites[place].visits == site.visits + [Visit { ..visit, id }]
        and @sites
          == (old @sites).with_item_at(place, Site { ..site, visits: @sites[place].visits })
    }
  }

  place = try @sites.find_where(site => site.id == site_id)
  id = @take_id()
  @sites[place].visits.push(Visit { ..visit, id })
  id
}

// A site goes with its last visit.
pub fn Logbook.remove_visit(edit self, id: Int) {
  claim every site in @sites {
    not site.visits.is_empty() and every visit in site.visits { visit.id != id }
  }

  // Every other visit is kept as it was, at its own site.
  claim every site in old @sites {
    every visit in site.visits {
      visit.id == id or any kept in @sites {
        (kept.id, kept.name, kept.span) == (site.id, site.name, site.span)
          and kept.visits.has(visit)
      }
    }
  }

  // And nothing is added or put in another order.
  claim every kept in @sites {
    any site in old @sites {
      kept == Site { ..site, visits: site.visits.filter(visit => visit.id != id) }
    }
  }

  for edit site in @sites { site.visits.retain(visit => visit.id != id) }
  @sites.retain(site => not site.visits.is_empty())
}

// Every site and visit is still in its place, unchanged. Any new ones come after them.
pub spec fn only_adds(before: [Site], after: [Site]) -> Bool {
  before.size <= after.size and every i, site in before {
    (after[i].id, after[i].name, after[i].span) == (site.id, site.name, site.span)
      and site.visits.is_prefix_of(after[i].visits)
  }
}
