// A visit's sheet and a site's rating table, for a spreadsheet.
import csv
import ./gauging { Gauging }
import ./lines { SheetLine, line_for, total_line }
import ./logbook { Site, Visit }
import ./rating { Rating, assess }
import ./units { FineMeters, Meters }
import ./wording { rated_flow_text, signed }

pub fn sheet_csv(site: Site, visit: Visit, gauging: Gauging) -> Text {
  var out = csv.Writer.for_people(',')
  out.write_row(["Site", site.name])
  out.write_row(["Date", "{visit.date}"])
  out.write_row(["Water level (m)", visit.level.map(level => "{level}") else "missing"])
  out.write_row(["Tape from", "{visit.tape_from.name} bank"])
  out.write_row(["Meter pitch (m)", "{visit.meter.pitch}"])
  out.write_row(["Meter offset (m/s)", "{visit.meter.offset}"])
  out.write_row(["Note", visit.note])
  found = assess(visit, Rating.on(site, visit.date).fit.curve())
  out.write_row(["Rated flow (m3/s)", found.rated.map(rated_flow_text) else "unknown"])
  out.write_row(["Departure", found.departure.map(it => "{signed(it, 1)}%") else "unknown"])
  out.write_row(["Shift (mm)", found.shift.map(it => signed(it, 0)) else "unknown"])
  out.write_row([
    "Tape (m)", "Depth (m)", "Turns", "Speed (m/s)", "Width (m)", "Area (m2)", "Flow (m3/s)",
    "Share",
  ])
  for strip in gauging.strips { out.write_row(cells(line_for(strip, gauging))) }
  out.write_row(cells(total_line(gauging)))
  for_excel(out.take_text())
}

// The table is for the next visit, so it takes in all that the site has.
pub fn rating_table_csv(site: Site) -> Text? {
  rating = Rating.of(site)
  curve = try rating.fit.curve()
  var out = csv.Writer.for_people(',')
  out.write_row(["Site", site.name])
  out.write_row(["Equation", curve.equation()])
  for gauged in rating.visits { out.write_row(["Visit", "{gauged.visit.date}"]) }
  out.write_row(["Water level (m)", "Flow (m3/s)"])
  for centimeters in curve.lowest.units.ceil_div(10)..=curve.highest.units.floor_div(10) {
    flow = curve.flow_at(FineMeters.units(centimeters * 10)) else panic("the level is covered")
    out.write_row(["{Meters.units(centimeters)}", rated_flow_text(flow)])
  }

  for_excel(out.take_text())
}

// Excel needs this mark to read the file as UTF-8.
fn for_excel(text: Str) -> Text { "\u{feff}{text}" }

fn cells(line: SheetLine) -> List<Text> {
  [line.tape, line.depth, line.counts, line.speed, line.width, line.area, line.flow, line.share]
}
