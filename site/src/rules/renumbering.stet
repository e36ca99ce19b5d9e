// Renumbers a visit's readings from the other bank's marker, or says why that can't be done.
import time
import ./flow { either_bank_gives_the_same_flow }
import ./logbook { Site, Visit }
import ./units { Tape }

// If several apply, the first of them is given.
pub type Refusal =
  | no_span
  | unfinished_reading
  | past_marker(tape: Tape, span: Tape)
  | other_past_marker(tape: Tape, date: time.Date, span: Tape)

spec fn fits_within(visit: Visit, span: Tape) -> Bool {
  every reading in visit.section.readings { reading.tape <= span }
}

// `is_typing` is whether the form has a reading that's unsaved, whose distance is on the old tape.
pub fn turn_tape_around(edit visit: Visit, site: Site, is_typing: Bool) fails Refusal {
  claim visit.flow() == old visit.flow()
  claim visit == Visit { ..old visit, tape_from: visit.tape_from, section: visit.section }
  claim if fails { visit == old visit }
  claim if succeeds and site.span is some(span) {
    visit.tape_from != old visit.tape_from
      and visit.section == (old visit.section).from_opposite_bank(span)
  }

  // No visit is moved by a distance that it shows to be wrong, or onto the tape of one that does.
  claim succeeds
    == (not is_typing
      and site.span is some(span)
      and fits_within(old visit, span)
      and every other in site.visits {
        other.tape_from == old visit.tape_from or fits_within(other, span)
      })

  span = site.span else fail Refusal.no_span
  if is_typing { fail Refusal.unfinished_reading }
  if visit.section.furthest() > span { fail Refusal.past_marker(visit.section.furthest(), span) }
  for other in site.visits {
    if other.tape_from != visit.tape_from and other.section.furthest() > span {
      fail Refusal.other_past_marker(other.section.furthest(), other.date, span)
    }
  }

  proof either_bank_gives_the_same_flow(visit.section, visit.meter, span)
  visit.section = visit.section.from_opposite_bank(span)
  visit.tape_from = visit.tape_from.opposite()
}
