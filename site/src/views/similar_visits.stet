// The table of earlier visits at a similar level, from which one is chosen to be drawn.
import fields
import locale
import extra/data_table
import ../rules/comparison { Comparison }
import ../rules/wording { flow_text, rough_flow_text, signed }
import ./plain_table { number_column, one_page, text_column }

data ComparisonLine {
  id: Int,
  date: Text,
  level: Text,
  flow: Text,
  expected: Text,
  flow_change: Text,
  bed_change: Text,
  verdict: Text,
  is_warning: Bool,
}

pub ComparisonLine is fields.Fields

const columns = [
  text_column("date", "Visit"),
  number_column("level", "Level, m"),
  number_column("flow", "Flow, m³/s"),
  number_column("expected", "At this level"),
  number_column("flow_change", "Flow since"),
  number_column("bed_change", "Bed since"),
  text_column("verdict", "Finding"),
]

pub view SimilarVisits(comparisons: List<Comparison>, shown_id: Int?, on.choose: Int) {
  live lines = comparisons.map(comparison => line_for(comparison))
  live table = data_table.table(@lines, line => "{line.id}", columns, one_page(@lines.size))

  <data_table.Table table={@table} label="Similar visits" empty="There are none this close.">
    view cell(line, field) {
      if field == "date" {
        <button
          class="link row-link"
          aria-current={if line.id == shown_id { "true" }}
          on.click={on.choose(line.id)}
        >
          {line.date}
        </button>
      } else if field == "verdict" and line.is_warning {
        <span class="badge warning">{line.verdict}</span>
      } else {
        "{@table.cell_text(line, field)}"
      }
    }
  </data_table.Table>
}

fn line_for(comparison: Comparison) -> ComparisonLine {
  earlier = comparison.earlier
  ComparisonLine {
    id: earlier.visit.id,
    date: locale.date(earlier.visit.date),
    level: "{earlier.level}",
    flow: flow_text(earlier.flow),
    expected: rough_flow_text(F64(comparison.expected_flow)),
    flow_change: comparison.flow_change.map(change => "{signed(change * 100.0, 1)}%") else "–",
    bed_change: "{signed(F64(comparison.bed.mean_rise()) * 100.0, 0)} cm",
    verdict: comparison.verdict.label,
    is_warning: comparison.verdict == :not_lined_up,
  }
}
