// The parts of a table that can't be sorted, and that has all of its rows on one page.
import extra/data_table { Column, Query, column }

pub fn text_column(field: Str, label: Str) -> Column { column(field, label, sortable: false) }

pub fn number_column(field: Str, label: Str) -> Column {
  column(field, label, sortable: false, numeric: true)
}

pub fn one_page(row_count: Int) -> Query { Query { page_size: max(row_count, 1) } }
