// The table of readings, with the arithmetic for each strip.
import icons { Icon }
import extra/data_table
import ../entry
import ../rules/gauging { Gauging }
import ../rules/lines { line_for, total_line }
import ./plain_table { number_column, one_page, text_column }

// The lines stay in the order of the tape, since each strip depends on its neighbors.
const columns = [
  number_column("tape", "Tape, m"),
  number_column("depth", "Depth, m"),
  text_column("counts", "Turns"),
  number_column("speed", "Speed, m/s"),
  number_column("width", "Width, m"),
  number_column("area", "Area, m²"),
  number_column("flow", "Flow, m³/s"),
  number_column("share", "Share"),
  data_table.actions_column("Edit", width: 48),
]

pub view Sheet(gauging: Gauging) {
  live lines = gauging.strips.map(strip => line_for(strip, gauging))
  live table = data_table.table(@lines, line => line.tape, columns, one_page(@lines.size))

  <data_table.Table
    table={@table}
    label="Readings"
    empty="No readings yet."
    cards={false}
    class="sheet"
  >
    view row(index, row) {
      strip = gauging.strips.get(index) else return
      <data_table.TableRow
        table={@table}
        index={index}
        row={row}
        class.editing={entry.draft.original == strip.reading}
        class.edge={strip.reading.depth == 0}
        class.heavy={gauging.is_heavy(strip)}
        class.backward={strip.speed is some(speed) and speed < 0}
        class.missing={strip.flow() is none}
      >
        view cell(line, field) {
          if field == "actions" {
            <button
              class="ghost icon small row-link"
              aria-label="Edit the reading at {line.tape} m"
              on.click={entry.correct(strip.reading)}
            >
              <Icon name={icons.pencil}/>
            </button>
          } else {
            <span data-field={field}>{@table.cell_text(line, field)}</span>
          }
        }
      </data_table.TableRow>
      if index == gauging.strips.size - 1 {
        <tr class="totals">
          for i, text in @table.cell_texts(total_line(gauging), columns) key i { <td>{text}</td> }
        </tr>
      }
    }
  </data_table.Table>
}
