// A visit's sheet, for a spreadsheet.
import csv
import ./gauging { Gauging }
import ./lines { Line, line_for, total_line }
import ./logbook { Site, Visit }

pub fn sheet_csv(site: Site, visit: Visit, gauging: Gauging) -> Text {
  var out = csv.Writer.for_people(',')
  out.write_row(["Site", site.name])
  out.write_row(["Date", "{visit.date}"])
  out.write_row(["Water level (m)", visit.level.map(level => "{level}") else "missing"])
  out.write_row(["Tape from", "{visit.tape_from.name} bank"])
  out.write_row(["Meter pitch (m)", "{visit.meter.pitch}"])
  out.write_row(["Meter offset (m/s)", "{visit.meter.offset}"])
  out.write_row(["Note", visit.note])
  out.write_row([
    "Tape (m)", "Depth (m)", "Turns", "Speed (m/s)", "Width (m)", "Area (m2)", "Flow (m3/s)",
    "Share",
  ])
  for strip in gauging.strips { out.write_row(cells(line_for(strip, gauging))) }
  out.write_row(cells(total_line(gauging)))

  // Excel needs this mark to read the file as UTF-8.
  "\u{feff}{out.take_text()}"
}

fn cells(line: Line) -> List<Text> {
  [line.tape, line.depth, line.counts, line.speed, line.width, line.area, line.flow, line.share]
}
