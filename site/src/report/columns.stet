import extra/data_table { Column }

// These tables have a few rows in a meaningful order, so they can't be sorted.
pub fn plain_column(field: Str, label: Str, numeric: Bool = false) -> Column {
  data_table.column(field, label, sortable: false, numeric: numeric)
}
