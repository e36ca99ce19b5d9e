// Compares a visit with the earlier ones at similar water levels. A river that's unchanged carries
// the same flow at the same level, so a difference means that something has moved.
import ./bed { Bed, BedChange, Length, MeanHeight, far_marker }
import ./curve { Curve }
import ./flow { either_bank_gives_the_same_flow, same_sum_backward, strips_are_mirrored }
import ./logbook { Bank, Site, Visit }
import ./manning { Manning, flow_either_way, flow_per_depth }
import ./strips { Strip, strips_of }
import ./units { Area, FineMeters, Flow, Level, Tape }

// A visit that has both a water level and a total, which is all that can be compared.
pub data Gauged { visit: Visit, level: Level, flow: Flow }

pub fn Gauged.of(visit: Visit) -> Gauged? {
  claim (result is none) == (visit.level is none or visit.flow() is none)
  claim if result is some(gauged) {
    gauged.visit == visit and gauged.level == visit.level and gauged.flow == visit.flow()
  }

  Gauged { visit, level: try visit.level, flow: try visit.flow() }
}

pub spec fn is_newest_first(all: [Gauged], site: Site) -> Bool {
  every later in 0..all.size {
    every earlier in 0..later { not site.is_before(all[earlier].visit, all[later].visit) }
  }
}

pub fn gauged_visits(site: Site) -> List<Gauged> {
  claim every found in result {
    site.visits.has(found.visit) and Gauged.of(found.visit) == found
  }

  claim every visit in site.visits {
    if Gauged.of(visit) is some(gauged) { result.has(gauged) }
  }

  claim is_newest_first(result, site)

  site.newest_first().filter_map(visit => Gauged.of(visit))
}

pub fn similar_and_earlier(site: Site, now: Gauged, tolerance: FineMeters) -> List<Gauged> {
  spec all = gauged_visits(site)
  claim every found in result {
    all.has(found)
      and found.visit.date <= now.visit.date
      and found.visit != now.visit
      and now.level - tolerance <= found.level <= now.level + tolerance
  }

  claim every other in all {
    if other.visit.date < now.visit.date
        and now.level - tolerance <= other.level <= now.level + tolerance {
      result.has(other)
    }
  }

  claim is_newest_first(result, site)

  gauged_visits(site).filter(
    other => site.is_before(other.visit, now.visit) and (other.level - now.level).abs() <= tolerance
  )
}

fn Gauged.strips(self) -> List<Strip> { strips_of(@visit.section, @visit.meter) }

fn Gauged.area(self) -> Area { @strips().sum(strip => strip.area()) }

fn Gauged.bed(self) -> Bed { Bed.of(@visit, @level) }

fn Gauged.bed_from(self, bank: Bank, marker: Length) -> Bed {
  if @visit.tape_from == bank { @bed() } else { @bed().turned(marker) }
}

pub fn Gauged.manning(self) -> Manning { Manning.of(@strips(), @level, @flow) }

pub table Verdict | label: Str         | headline: Str {
  steady          | "Steady"           | "No sign of a shifting bed"
  filled          | "Bed has risen"    | "The bed has risen"
  scoured         | "Bed has dropped"  | "The bed has been scoured"
  reshaped        | "Bed has moved"    | "The bed has moved sideways"
  flow_changed    | "Flow has changed" | "The bed here is steady, but the flow has changed"
  not_lined_up    | "Not lined up"     | "The beds can't be lined up yet"
}

fn Verdict.is_shift(self) -> Bool { self is :filled | :scoured | :reshaped }

// A distance between the markers that can't be right, and the furthest reading, which is past it.
pub data ImpossibleSpan { span: Tape, furthest: Tape }

// Tapes from the same bank are lined up without the distance, so it isn't questioned then.
fn ImpossibleSpan.of(earlier: Visit, now: Visit, span: Tape?) -> ImpossibleSpan? {
  entered = try span
  furthest = max(earlier.section.furthest(), now.section.furthest())
  if earlier.tape_from == now.tape_from or furthest <= entered { return none }
  ImpossibleSpan { span: entered, furthest }
}

spec fn has_reading_past(gauged: Gauged, span: Tape) -> Bool {
  any reading in gauged.visit.section.readings { reading.tape > span }
}

// Whether it's known where both tapes lay.
spec fn can_line_up(earlier: Gauged, now: Gauged, span: Tape?) -> Bool {
  earlier.visit.tape_from == now.visit.tape_from
    or (span is some(known)
      and not has_reading_past(earlier, known)
      and not has_reading_past(now, known))
}

pub data Comparison {
  earlier: Gauged,
  // These three are on the later visit's tape.
  before: Bed,
  after: Bed,
  bed: BedChange,
  // The beds were lined up by their water, for want of the distance between the markers.
  is_roughly_aligned: Bool,
  // A distance was entered, but couldn't be used.
  impossible_span: ImpossibleSpan?,
  // The rating that scaled the earlier flow. Without one, Manning's formula did.
  scaled_by: Curve?,
  expected_flow: Flow,
  // As a fraction of the expected flow, unless that's zero.
  flow_change: F64?,
  verdict: Verdict,
}

// A steep rating can scale a mistyped flow past what a Flow can hold. This is about ten times the
// most that a sheet can total, so stopping here changes no finding.
const most_scaled_flow = 500_000_000.0

// At its own level nothing is rounded, so a flow that's off by exactly 8% is judged as that.
fn Gauged.scaled_to(self, level: Level, rating: Curve?) -> Flow {
  curve = rating else return @manning().scaled_to(level)
  if level == @level { return @flow }
  scaled = curve.scale(@flow, @level, level) else panic("the rating covers both levels")
  Flow.from_float(scaled.clamp(-most_scaled_flow, most_scaled_flow), :half_even)
    else panic("it fits")
}

// Two fair measurements of one flow can differ by 8%. Manning's formula is a guess, so a quarter of
// what that changed is allowed as well.
fn has_flow_changed(earlier: Flow, scaled: Flow, now: Flow, is_by_rating: Bool) -> Bool {
  guessed = if is_by_rating { 0 } else { (scaled - earlier).abs() }
  (now - scaled).abs() * 100 > scaled.abs() * 8 + guessed * 25
}

// A rod stands on stones, so a mean change of up to 3 cm, or a twentieth of the depth, means
// little.
fn Gauged.is_beyond_noise(self, change: MeanHeight) -> Bool {
  change > 0.03 and change.units * @visit.section.wetted_width().units * 2 > @area().units
}

// Whether a change of this many tenths of a millimeter is over 3 cm, and over a twentieth of the
// mean depth.
spec fn is_shift(change: Int, now: Gauged) -> Bool {
  area = strips_of(now.visit.section, now.visit.meter).sum(strip => strip.area()).units
  change > 300 and change * 20 * now.visit.section.wetted_width().units > area * 10
}

// The beds are always compared from the left bank, so no rounding depends on either tape.
fn bed_change(earlier: Gauged, now: Gauged, span: Tape?) -> BedChange {
  marker = far_marker(earlier.bed(), now.bed(), span)
  BedChange.between(earlier.bed_from(:left, marker), now.bed_from(:left, marker))
}

// The rating is the later visit's, if it has one.
pub fn compare(earlier: Gauged, now: Gauged, span: Tape?, rating: Curve? = none) -> Comparison {
  claim result.earlier == earlier
  claim if earlier.level == now.level { result.expected_flow == earlier.flow }

  // The page only says that a bed has stayed put if it knows where both tapes lay.
  spec is_lined_up = can_line_up(earlier, now, span)
  claim if result.verdict is :steady | :flow_changed { is_lined_up }
  claim result.is_roughly_aligned == not is_lined_up

  // A distance is never set aside in silence, and it's given with the furthest reading.
  claim (result.impossible_span is not none) == (span is not none and not is_lined_up)
  claim if result.impossible_span is some(wrong) {
    readings = earlier.visit.section.readings + now.visit.section.readings
    wrong.span == span
      and (any reading in readings { reading.tape == wrong.furthest })
      and every reading in readings { reading.tape <= wrong.furthest }
  }

  // The rating is used just where it covers both levels.
  spec is_rated = rating is some(it)
    and it.lowest <= min(earlier.level, now.level)
    and max(earlier.level, now.level) <= it.highest
  claim if is_rated { identical(result.scaled_by, rating) } else { result.scaled_by is none }

  // These are README.md's thresholds.
  spec fill = result.bed.fill.units
  spec scour = result.bed.scour.units
  spec expected = result.expected_flow.units
  spec is_flow_off = (now.flow.units - expected).abs() * 100
    > 8 * expected.abs() + (if is_rated { 0 } else { 25 * (expected - earlier.flow.units).abs() })
  claim match result.verdict {
    :filled => is_shift(fill - scour, now)
    :scoured => is_shift(scour - fill, now)
    :reshaped =>
      not is_shift((fill - scour).abs(), now) and is_shift(fill, now) and is_shift(scour, now)
    :flow_changed | :steady => not is_shift((fill - scour).abs(), now)
      and not is_shift(min(fill, scour), now)
      and (result.verdict == :flow_changed) == is_flow_off
    :not_lined_up => not is_shift((fill - scour).abs(), now)
      and not is_shift(min(fill, scour), now)
      and not is_lined_up
  }

  impossible_span = ImpossibleSpan.of(earlier.visit, now.visit, span)
  usable_span = if impossible_span is none { span } else { none }
  marker = far_marker(earlier.bed(), now.bed(), usable_span)
  change = bed_change(earlier, now, usable_span)
  is_by_rating = rating is some(curve) and curve.covers(earlier.level) and curve.covers(now.level)
  scaled_by = if is_by_rating { rating } else { none }
  expected_flow = earlier.scaled_to(now.level, scaled_by)
  is_flow_changed = has_flow_changed(earlier.flow, expected_flow, now.flow, is_by_rating)
  is_roughly_aligned = earlier.visit.tape_from != now.visit.tape_from and usable_span is none
  Comparison {
    verdict: judge(change, now, is_roughly_aligned, is_flow_changed),
    is_roughly_aligned,
    impossible_span,
    flow_change: if expected_flow == 0 {
      none
    } else {
      F64(now.flow - expected_flow) / F64(expected_flow)
    },
    scaled_by,
    expected_flow,
    earlier,
    before: earlier.bed_from(now.visit.tape_from, marker),
    after: now.bed(),
    bed: if now.visit.tape_from == :left { change } else { change.turned(marker) },
  }
}

// Compares a visit with each similar one before it, newest first.
pub fn compare_with_earlier(
  site: Site,
  now: Gauged,
  tolerance: FineMeters,
  rating: Curve?,
) -> List<Comparison> {
  spec similar = similar_and_earlier(site, now, tolerance)
  claim result.size == similar.size and is_newest_first(similar, site)
  claim every i, earlier in similar {
    result[i].verdict == compare(earlier, now, site.span, rating: rating).verdict
      and result[i].earlier == earlier
  }

  similar_and_earlier(site, now, tolerance)
    .map(earlier => compare(earlier, now, site.span, rating: rating))
}

// Of comparisons that are newest first, the one with the previous visit.
fn since_previous(comparisons: [Comparison], now: Gauged) -> Comparison? {
  claim (result is none) == comparisons.is_empty()
  claim if comparisons.all(it => it.earlier.visit.date >= now.visit.date) {
    identical(result, comparisons.first())
  }

  // A visit on the same day may be a check or a copy of this one, so it never stands in for the
  // latest from an earlier day.
  claim every i, it in comparisons {
    if it.earlier.visit.date < now.visit.date {
      any j in 0..=i {
        comparisons[j].earlier.visit.date < now.visit.date
          and identical(result, some(comparisons[j]))
      }
    }
  }

  comparisons.first_where(it => it.earlier.visit.date < now.visit.date) else comparisons.first()
}

// This is kept apart from `Verdict.is_shift`, so that a slip in either shows.
spec fn shows_shift(found: Comparison) -> Bool { found.verdict is :filled | :scoured | :reshaped }

spec fn is_shift_since_earlier_day(found: Comparison, now: Gauged) -> Bool {
  found.earlier.visit.date < now.visit.date and shows_shift(found)
}

// Of comparisons that are newest first, the one that's shown until another is chosen.
pub fn leading(comparisons: [Comparison], now: Gauged, span: Tape?) -> Comparison? {
  claim (result is none) == comparisons.is_empty()

  // The previous visit leads, unless the bed has shifted since an older one and not since it. The
  // newest of those then leads, if the bed hadn't shifted from it by the previous visit.
  claim if since_previous(comparisons, now) is some(previous) {
    if shows_shift(previous) or not comparisons.any(it => is_shift_since_earlier_day(it, now)) {
      identical(result, some(previous))
    } else {
      every i, older in comparisons {
        if is_shift_since_earlier_day(older, now)
            and (every j in 0..i { not is_shift_since_earlier_day(comparisons[j], now) })
            and compare(older.earlier, previous.earlier, span) returns by_then {
          identical(result, some(if shows_shift(by_then) { previous } else { older }))
        }
      }
    }
  }

  // The page never leads with no shift above a table that has one, unless the bed had already
  // shifted by the visit that leads.
  claim if result is some(lead) and not shows_shift(lead) {
    every i, row in comparisons {
      if is_shift_since_earlier_day(row, now) {
        any j in 0..=i {
          is_shift_since_earlier_day(comparisons[j], now)
            and if compare(comparisons[j].earlier, lead.earlier, span) returns by_then {
              shows_shift(by_then)
            }
        }
      }
    }
  }

  // A visit on the same day never leads in place of one from an earlier day.
  claim if result is some(lead) and comparisons.any(it => it.earlier.visit.date < now.visit.date) {
    lead.earlier.visit.date < now.visit.date
  }

  previous = try since_previous(comparisons, now)
  if previous.verdict.is_shift() { return previous }
  older = comparisons.first_where(
    it => it.earlier.visit.date < now.visit.date and it.verdict.is_shift()
  ) else return previous
  is_old_news = compare(older.earlier, previous.earlier, span).verdict.is_shift()
  if is_old_news { previous } else { older }
}

fn judge(bed: BedChange, now: Gauged, is_roughly_aligned: Bool, is_flow_off: Bool) -> Verdict {
  if now.is_beyond_noise(bed.mean_rise()) { return :filled }
  if now.is_beyond_noise(-bed.mean_rise()) { return :scoured }
  if now.is_beyond_noise(min(bed.fill, bed.scour)) { return :reshaped }

  // Lining beds up by their water hides a channel that has moved sideways and kept its shape.
  if is_roughly_aligned { return :not_lined_up }
  if is_flow_off { :flow_changed } else { :steady }
}

// A rating changes no bed and no shift, which are all that `leading` goes by.
pub proof fn a_rating_changes_no_shift(earlier: Gauged, now: Gauged, span: Tape?, rating: Curve?) {
  claim if compare(earlier, now, span, rating: rating) returns rated
      and compare(earlier, now, span) returns plain {
    rated.bed == plain.bed
      and (rated.verdict == plain.verdict or not (shows_shift(rated) or shows_shift(plain)))
  }
}

// Beds from opposite banks are compared as if no distance had been entered, if a reading is past
// it.
pub proof fn an_impossible_distance_lines_up_nothing(
  earlier: Gauged,
  now: Gauged,
  span: Tape,
  rating: Curve?,
) {
  require earlier.visit.tape_from != now.visit.tape_from
  require has_reading_past(earlier, span) or has_reading_past(now, span)

  claim if compare(earlier, now, span, rating: rating) returns found
      and compare(earlier, now, none, rating: rating) returns without {
    found.is_roughly_aligned
      and (found.verdict, found.before, found.bed) == (without.verdict, without.before, without.bed)
  }
}

// Both have the same level and the same readings, though their tapes may start on opposite banks.
pub spec fn is_same_river(one: Gauged, other: Gauged, span: Tape) -> Bool {
  (this, that) = (one.visit, other.visit)
  one.flow == this.flow()
    and other.flow == that.flow()
    and one.level == other.level
    and this.meter == that.meter
    and if this.tape_from == that.tape_from {
      that.section == this.section
    } else {
      (every reading in this.section.readings { reading.tape <= span })
        and that.section == this.section.from_opposite_bank(span)
    }
}

// With the distance between the markers, it doesn't matter which bank either tape started from.
pub proof fn either_bank_gives_the_same_finding(
  earlier: Gauged,
  now: Gauged,
  other_earlier: Gauged,
  other_now: Gauged,
  span: Tape,
  rating: Curve?,
) {
  require is_same_river(earlier, other_earlier, span), is_same_river(now, other_now, span)
  require not has_reading_past(earlier, span), not has_reading_past(now, span)

  claim if compare(earlier, now, span, rating: rating) returns one
      and compare(other_earlier, other_now, span, rating: rating) returns other {
    one.verdict == other.verdict
      and one.expected_flow == other.expected_flow
      and one.bed.fill == other.bed.fill
      and one.bed.scour == other.bed.scour
  }

  same_river_has_same_sums(earlier, other_earlier, span)
  same_river_has_same_sums(now, other_now, span)
  same_river_has_same_bed(earlier, other_earlier, span)
  same_river_has_same_bed(now, other_now, span)
  prove if bed_change(earlier, now, span) returns one
      and bed_change(other_earlier, other_now, span) returns other {
    one == other
  }

  prove if earlier.manning().scaled_to(now.level) returns one
      and other_earlier.manning().scaled_to(other_now.level) returns other {
    one == other
  }
}

// A river that's measured again and hasn't changed is steady. From the opposite bank that takes the
// distance between the markers, but it's never said to have shifted for want of that.
pub proof fn an_unchanged_river_is_steady(
  earlier: Gauged,
  now: Gauged,
  span: Tape,
  entered: Tape?,
  rating: Curve?,
) {
  require is_same_river(earlier, now, span), entered is none or entered == span

  spec is_lined_up = earlier.visit.tape_from == now.visit.tape_from or entered is not none
  claim if compare(earlier, now, entered, rating: rating) returns found {
    found.verdict == (if is_lined_up { :steady } else { :not_lined_up })
      and found.bed.fill == 0
      and found.bed.scour == 0
  }

  same_river_has_same_sums(earlier, now, span)
  same_river_has_same_bed(earlier, now, span)
  prove if earlier.visit.tape_from != now.visit.tape_from {
    far_marker(earlier.bed(), now.bed(), entered).units == span.units * 1000
  }

  prove if far_marker(earlier.bed(), now.bed(), entered) returns marker {
    earlier.bed_from(:left, marker) == now.bed_from(:left, marker)
  }
}

proof fn same_river_has_same_sums(one: Gauged, other: Gauged, span: Tape) {
  require is_same_river(one, other, span)

  spec strips = strips_of(one.visit.section, one.visit.meter)
  spec other_strips = strips_of(other.visit.section, other.visit.meter)
  claim one.flow == other.flow and one.area() == other.area()
  claim one.visit.section.wetted_width() == other.visit.section.wetted_width()
  claim one.manning() == other.manning()

  if one.visit.tape_from != other.visit.tape_from {
    either_bank_gives_the_same_flow(one.visit.section, one.visit.meter, span)
    strips_are_mirrored(one.visit.section, one.visit.meter, span)
    same_sum_backward(strips, other_strips, strip => strip.width().units)
    same_sum_backward(strips, other_strips, strip => strip.area().units)
    same_sum_backward(strips, other_strips, flow_either_way)
    same_sum_backward(strips, other_strips, flow_per_depth)
  }
}

proof fn same_river_has_same_bed(one: Gauged, other: Gauged, span: Tape) {
  require is_same_river(one, other, span)

  spec marker = Length.units(span.units * 1000)
  claim one.bed_from(:left, marker) == other.bed_from(:left, marker)
}
