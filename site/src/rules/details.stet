// A site's and a visit's details as they're being typed, and how they go into the logbook.
import time
import unicode
import ./logbook { Bank, Logbook, Role, Site, Visit, only_adds }
import ./meter { Coefficient, Meter, Offset, Pitch, price_aa, pygmy }
import ./section { Section }
import ./typed { read_number }
import ./units { FineMeters, Level, Meters, Tape }

pub table Model | label: Str {
  price_aa      | "Price AA"
  pygmy         | "Pygmy"
  other         | "Another meter"
}

pub fn model_of(meter: Meter) -> Model {
  if meter == price_aa { :price_aa } else if meter == pygmy { :pygmy } else { :other }
}

// All that the dialog can change about a site and a visit, which is everything but the readings.
pub data Facts { name: Text, span: Tape?, visit: Visit }

fn Facts.of(site: Site, visit: Visit) -> Facts {
  Facts { name: site.name, span: site.span, visit: Visit { ..visit, section: Section() } }
}

pub type Purpose =
  | new_site
  | new_visit(site_id: Int)
  | change(site_id: Int, visit_id: Int, shown: Facts)

pub data Details {
  purpose: Purpose,
  site_name: Text = "",
  span: Text = "",
  date: time.Date?,
  level: Text = "",
  tape_from: Bank = :left,
  model: Model = :price_aa,
  pitch: Text = "",
  offset: Text = "",
  note: Text = "",
  role: Role = :in_rating,
}

pub data Mistake { message: Text }

pub fn Details.of(site: Site, visit: Visit) -> Details {
  Details {
    purpose: :change(site.id, visit.id, Facts.of(site, visit)),
    site_name: site.name,
    span: site.span.map(span => "{span}") else "",
    date: visit.date,
    level: visit.level.map(level => "{level}") else "",
    tape_from: visit.tape_from,
    model: model_of(visit.meter),
    pitch: "{visit.meter.pitch}",
    offset: "{visit.meter.offset}",
    note: visit.note,
    role: visit.role,
  }
}

// A new visit has the same equipment as the one that's open, but nothing that was observed then.
pub fn Details.after(site: Site, visit: Visit, today: time.Date?) -> Details {
  claim result.date == today and result.level == "" and result.note == ""
  claim result.role == :in_rating

  Details {
    ..Details.of(site, visit),
    purpose: :new_visit(site.id),
    date: today,
    level: "",
    note: "",
    role: :in_rating,
  }
}

// Returns the id of the visit that was added or changed.
pub fn Details.save_in(self, edit book: Logbook) -> Int fails Mistake {
  claim if fails { identical(book, old book) }

  // A new site or visit changes nothing that was there.
  claim if @purpose is not :change(_, _, _) { only_adds(old book.sites, book.sites) }

  // A change is to one site's name and markers, and to one visit, which keeps its readings.
  claim if @purpose is :change(site_id, visit_id, _) {
    book.sites.size == (old book.sites).size and every i, site in old book.sites {
      now = book.sites[i]
      now.id == site.id
        and (site.id == site_id or (now.name, now.span) == (site.name, site.span))
        and now.visits.size == site.visits.size
        and every j, visit in site.visits {
          (now.visits[j].id, now.visits[j].section) == (visit.id, visit.section)
            and (visit.id == visit_id or now.visits[j] == visit)
        }
    }
  }

  // Nothing is replaced that the technician hasn't seen, whatever another tab has done meanwhile.
  claim if succeeds and @purpose is :change(_, _, shown) {
    every i, site in old book.sites {
      now = book.sites[i]
      ((now.name, now.span) == (site.name, site.span)
          or (site.name, site.span) == (shown.name, shown.span))
        and every j, visit in site.visits {
          now.visits[j] == visit or visit == Visit { ..shown.visit, section: visit.section }
        }
    }
  }

  // The visit is there afterward, with the details that were read from the dialog.
  claim if succeeds {
    book.visit(result) is some(saved)
      and saved == Visit { ..@read_visit(), id: result, section: saved.section }
      and (@purpose is :change(_, _, _) or saved.section.readings.is_empty())
  }

  // So is the site, with the name and the distance that were typed.
  claim if succeeds and @purpose is not :new_visit(_) {
    any site in book.sites {
      (site.name, site.span) == (@unused_name(old book), @read_span())
        and (@purpose is :new_site or site.id == @site_id())
    }
  }

  match @purpose {
    :new_site => {
      (name, span, visit) = (@unused_name(book), @read_span(), @read_visit())
      book.add_site(Site { id: 0, name, span, visits: [visit] }) else gone()
    }
    // The dialog doesn't show the site's details here, and another tab may have changed them.
    :new_visit(site_id) => book.add_visit(site_id, @read_visit()) else gone()
    :change(site_id, id, shown) => {
      (name, span, visit) = (@unused_name(book), @read_span(), @read_visit())
      site = book.sites.first_where(it => it.id == site_id) else gone()
      kept = book.visit(id) else gone()
      if Facts.of(site, kept) != shown {
        fail Mistake {
          message: "These details have been changed in another tab. Press Cancel, and open them again.",
        }
      }

      book.replace_visit(Visit { ..visit, id, section: kept.section })
      book.describe_site(site_id, name, span)
      id
    }
  }
}

fn gone() -> never fails Mistake {
  fail Mistake { message: "This has been deleted in another tab." }
}

fn Details.site_id(self) -> Int? {
  match @purpose {
    :new_site => none
    :new_visit(id) | :change(id, _, _) => id
  }
}

fn Details.unused_name(self, book: Logbook) -> Text fails Mistake {
  name = Text(unicode.trim(@site_name))
  if name.is_empty() { fail Mistake { message: "Give the site a name." } }
  if book.sites.any(site => site.name == name and site.id != @site_id()) {
    fail Mistake { message: "There's already a site with that name." }
  }

  name
}

fn Details.read_span(self) -> Tape? fails Mistake {
  if @span.is_blank() { return none }
  Tape.of(number<Meters>(@span, "distance between the markers"))
    else fail Mistake { message: "The distance between the markers must be from 0 to 5000 m." }
}

fn Details.read_level(self) -> Level? fails Mistake {
  // A blank level is a missing one, and never zero.
  claim if succeeds { (result is none) == @level.is_blank() }

  if @level.is_blank() { return none }
  Level.of(number<FineMeters>(@level, "water level"))
    else fail Mistake { message: "The water level must be from -500 to 9000 m." }
}

fn Details.read_meter(self) -> Meter fails Mistake {
  match @model {
    :price_aa => price_aa
    :pygmy => pygmy
    :other => {
      pitch = Pitch.of(number<Coefficient>(@pitch, "pitch"))
        else fail Mistake { message: "The pitch must be above 0, and at most 2 m." }
      offset = Offset.of(number<Coefficient>(@offset, "offset"))
        else fail Mistake { message: "The offset must be from 0 to 0.5 m/s." }
      Meter { pitch, offset }
    }
  }
}

fn Details.read_visit(self) -> Visit fails Mistake {
  claim if succeeds { result.role == @role }

  date = @date else fail Mistake { message: "Enter the date." }
  Visit {
    id: 0,
    date,
    level: @read_level(),
    meter: @read_meter(),
    tape_from: @tape_from,
    note: @note.trim(),
    role: @role,
  }
}

fn number<D: Decimal>(text: Str, noun: Str) -> D fails Mistake {
  read_number<D>(text) catch e { fail Mistake { message: e.explain(noun) } }
}
