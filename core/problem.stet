// Why a table can't be blended. A problem says where a cell is but never what it holds, since
// messages end up in logs.

import ./numeral { max_digits }

// `row` is an index into the table's rows.
pub data Cell { row: Size, column: Text }

pub type Problem =
  | min_size_below_one
  | no_fields
  | missing_column(Text)
  | ambiguous_column(Text)
  | repeated_field(Text)
  | wrong_width(Size)
  | not_a_number(Cell)
  | unknown_category(Cell)

Problem is Shown {
  fn text(self) -> Text {
    match self {
      :min_size_below_one => "min_size has to be at least 1"
      :no_fields => "no column was chosen to be blended"
      :missing_column(name) => "the header has no column \"{name}\""
      :ambiguous_column(name) => "the header has more than one column \"{name}\""
      :repeated_field(name) => "the column \"{name}\" was chosen more than once"
      :wrong_width(row) => "rows[{row}] doesn't have one cell for each column of the header"
      :not_a_number(cell) =>
        "\"{cell.column}\" in rows[{cell.row}] isn't a number of up to {max_digits} digits"
      :unknown_category(cell) => "\"{cell.column}\" in rows[{cell.row}] isn't in its hierarchy"
    }
  }
}
