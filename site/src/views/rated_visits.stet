// The table of the visits that a rating was made from, any of which can be opened.
import fields
import locale
import extra/data_table
import ../notebook
import ../rules/curve { Curve }
import ../rules/gauged { Gauged }
import ../rules/rating { assess }
import ../rules/wording { flow_text, signed }
import ./plain_table { number_column, one_page, text_column }

data RatedLine { id: Int, date: Text, level: Text, flow: Text, departure: Text }

pub RatedLine is fields.Fields

const columns = [
  text_column("date", "Visit"),
  number_column("level", "Level, m"),
  number_column("flow", "Flow, m³/s"),
  number_column("departure", "Departure"),
]

pub view RatedVisits(curve: Curve, visits: List<Gauged>) {
  live lines = visits.map(gauged => line_for(gauged, curve))
  live table = data_table.table(@lines, line => "{line.id}", columns, one_page(@lines.size))

  <data_table.Table table={@table} label="Visits in the rating" cards={false} class="visits">
    view cell(line, field) {
      if field == "date" {
        <button class="link row-link" on.click={notebook.open_visit(line.id)}>{line.date}</button>
      } else {
        "{@table.cell_text(line, field)}"
      }
    }
  </data_table.Table>
}

fn line_for(gauged: Gauged, curve: Curve) -> RatedLine {
  departure = assess(gauged.visit, curve).departure else panic("a rating covers its own visits")
  RatedLine {
    id: gauged.visit.id,
    date: locale.date(gauged.visit.date),
    level: "{gauged.level}",
    flow: flow_text(gauged.flow),
    departure: "{signed(departure, 1)}%",
  }
}
