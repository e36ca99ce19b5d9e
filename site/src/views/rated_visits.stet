// The table of the visits that a rating was made from, any of which can be opened.
import fields
import locale
import extra/data_table { Query, column }
import ../notebook
import ../rules/curve { Curve }
import ../rules/gauged { Gauged }
import ../rules/rating { assess }
import ../rules/wording { flow_text, signed }

data Line { id: Int, date: Text, level: Text, flow: Text, departure: Text }

pub Line is fields.Fields

const columns = [
  column("date", "Visit", sortable: false),
  column("level", "Level, m", sortable: false, numeric: true),
  column("flow", "Flow, m³/s", sortable: false, numeric: true),
  column("departure", "Departure", sortable: false, numeric: true),
]

pub view RatedVisits(curve: Curve, visits: List<Gauged>) {
  live lines = visits.map(gauged => line_for(gauged, curve))
  live table =
    data_table.table(@lines, line => "{line.id}", columns, Query { page_size: max(@lines.size, 1) })

  <data_table.Table table={@table} label="Visits in the rating" cards={false} class="visits">
    view cell(line, field) {
      if field == "date" {
        <button class="link row-link" on.click={notebook.open_visit(line.id)}>{line.date}</button>
      } else {
        "{@table.cell_text(line, field)}"
      }
    }
  </data_table.Table>
}

fn line_for(gauged: Gauged, curve: Curve) -> Line {
  departure = assess(gauged.visit, curve).departure else panic("a rating covers its own visits")
  Line {
    id: gauged.visit.id,
    date: locale.date(gauged.visit.date),
    level: "{gauged.level}",
    flow: flow_text(gauged.flow),
    departure: "{signed(departure, 1)}%",
  }
}
