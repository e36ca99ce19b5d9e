// The rules that relate one comparison to another. Nothing here is built into the page.
import ./alignment { Alignment, has_reading_past }
import ./bed { Length }
import ./comparison { compare, shows_shift }
import ./curve { Curve }
import ./flow { either_bank_gives_the_same_flow, same_sum_backward, strips_are_mirrored }
import ./gauged { Gauged }
import ./manning { flow_either_way, flow_per_depth }
import ./strips { strips_of }
import ./units { Tape }

// A rating changes no bed and no shift, which are all that `leading` goes by.
pub proof fn a_rating_changes_no_shift(earlier: Gauged, now: Gauged, span: Tape?, rating: Curve?) {
  claim if compare(earlier, now, span, rating: rating) returns rated
      and compare(earlier, now, span) returns plain {
    rated.bed == plain.bed
      and (rated.verdict == plain.verdict or not (shows_shift(rated) or shows_shift(plain)))
  }
}

// Beds from opposite banks are compared as if no distance had been entered, if a reading is past
// it.
pub proof fn an_impossible_distance_lines_up_nothing(
  earlier: Gauged,
  now: Gauged,
  span: Tape,
  rating: Curve?,
) {
  require earlier.visit.tape_from != now.visit.tape_from
  require has_reading_past(earlier, span) or has_reading_past(now, span)

  claim if compare(earlier, now, span, rating: rating) returns found
      and compare(earlier, now, none, rating: rating) returns without {
    found.alignment is :by_water(_)
      and (found.verdict, found.before, found.bed) == (without.verdict, without.before, without.bed)
  }
}

// Both have the same level and the same readings, though their tapes may start on opposite banks.
pub spec fn is_same_river(one: Gauged, other: Gauged, span: Tape) -> Bool {
  (this, that) = (one.visit, other.visit)
  one.flow == this.flow()
    and other.flow == that.flow()
    and one.level == other.level
    and this.meter == that.meter
    and if this.tape_from == that.tape_from {
      that.section == this.section
    } else {
      (every reading in this.section.readings { reading.tape <= span })
        and that.section == this.section.from_opposite_bank(span)
    }
}

// With the distance between the markers, it doesn't matter which bank either tape started from.
pub proof fn either_bank_gives_the_same_finding(
  earlier: Gauged,
  now: Gauged,
  other_earlier: Gauged,
  other_now: Gauged,
  span: Tape,
  rating: Curve?,
) {
  require is_same_river(earlier, other_earlier, span), is_same_river(now, other_now, span)
  require not has_reading_past(earlier, span), not has_reading_past(now, span)

  claim if compare(earlier, now, span, rating: rating) returns one
      and compare(other_earlier, other_now, span, rating: rating) returns other {
    one.verdict == other.verdict
      and one.expected_flow == other.expected_flow
      and one.bed.fill == other.bed.fill
      and one.bed.scour == other.bed.scour
  }

  same_river_has_same_sums(earlier, other_earlier, span)
  same_river_has_same_sums(now, other_now, span)
  same_river_has_same_bed(earlier, other_earlier, span)
  same_river_has_same_bed(now, other_now, span)
  prove Alignment.of(earlier.visit, now.visit, span) == :by_tape(span)
  prove Alignment.of(other_earlier.visit, other_now.visit, span) == :by_tape(span)

  prove if earlier.manning().scaled_to(now.level) returns one
      and other_earlier.manning().scaled_to(other_now.level) returns other {
    one == other
  }
}

// A river that's measured again and hasn't changed is steady. From the opposite bank that takes the
// distance between the markers, but it's never said to have shifted for want of that.
pub proof fn an_unchanged_river_is_steady(
  earlier: Gauged,
  now: Gauged,
  span: Tape,
  entered: Tape?,
  rating: Curve?,
) {
  require is_same_river(earlier, now, span), entered is none or entered == span

  spec is_lined_up = earlier.visit.tape_from == now.visit.tape_from or entered is not none
  claim if compare(earlier, now, entered, rating: rating) returns found {
    found.verdict == (if is_lined_up { :steady } else { :not_lined_up })
      and found.bed.fill == 0
      and found.bed.scour == 0
  }

  same_river_has_same_sums(earlier, now, span)
  same_river_has_same_bed(earlier, now, span)
  spec alignment = Alignment.of(earlier.visit, now.visit, entered)
  prove if earlier.visit.tape_from != now.visit.tape_from {
    alignment.far_marker(earlier.bed(), now.bed()).units == span.units * 1000
  }

  prove if alignment.far_marker(earlier.bed(), now.bed()) returns marker {
    earlier.bed_from(:left, marker) == now.bed_from(:left, marker)
  }
}

proof fn same_river_has_same_sums(one: Gauged, other: Gauged, span: Tape) {
  require is_same_river(one, other, span)

  spec strips = strips_of(one.visit.section, one.visit.meter)
  spec other_strips = strips_of(other.visit.section, other.visit.meter)
  claim one.flow == other.flow and one.area() == other.area()
  claim one.visit.section.wetted_width() == other.visit.section.wetted_width()
  claim one.manning() == other.manning()

  if one.visit.tape_from != other.visit.tape_from {
    either_bank_gives_the_same_flow(one.visit.section, one.visit.meter, span)
    strips_are_mirrored(one.visit.section, one.visit.meter, span)
    same_sum_backward(strips, other_strips, strip => strip.width().units)
    same_sum_backward(strips, other_strips, strip => strip.area().units)
    same_sum_backward(strips, other_strips, flow_either_way)
    same_sum_backward(strips, other_strips, flow_per_depth)
  }
}

proof fn same_river_has_same_bed(one: Gauged, other: Gauged, span: Tape) {
  require is_same_river(one, other, span)

  spec marker = Length.units(span.units * 1000)
  claim one.bed_from(:left, marker) == other.bed_from(:left, marker)
}
