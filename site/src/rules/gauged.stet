// The visits that can be compared with each other, or go into a rating.
import ./bed { Bed, Length }
import ./logbook { Bank, Site, Visit }
import ./manning { Manning }
import ./strips { Strip, strips_of }
import ./units { Area, Flow, Level }

// A visit that has both a water level and a total.
pub data Gauged { visit: Visit, level: Level, flow: Flow }

pub fn Gauged.of(visit: Visit) -> Gauged? {
  claim (result is none) == (visit.level is none or visit.flow() is none)
  claim if result is some(gauged) {
    gauged.visit == visit and gauged.level == visit.level and gauged.flow == visit.flow()
  }

  Gauged { visit, level: try visit.level, flow: try visit.flow() }
}

pub spec fn is_newest_first(all: [Gauged], site: Site) -> Bool {
  every later in 0..all.size {
    every earlier in 0..later { not site.is_before(all[earlier].visit, all[later].visit) }
  }
}

pub fn gauged_visits(site: Site) -> List<Gauged> {
  claim every found in result {
    site.visits.has(found.visit) and Gauged.of(found.visit) == found
  }

  claim every visit in site.visits {
    if Gauged.of(visit) is some(gauged) { result.has(gauged) }
  }

  claim is_newest_first(result, site)

  site.newest_first().filter_map(visit => Gauged.of(visit))
}

fn Gauged.strips(self) -> List<Strip> { strips_of(@visit.section, @visit.meter) }

pub fn Gauged.area(self) -> Area { @strips().sum(strip => strip.area()) }

pub fn Gauged.bed(self) -> Bed { Bed.of(@visit, @level) }

pub fn Gauged.bed_from(self, bank: Bank, marker: Length) -> Bed {
  if @visit.tape_from == bank { @bed() } else { @bed().turned(marker) }
}

pub fn Gauged.manning(self) -> Manning { Manning.of(@strips(), @level, @flow) }
