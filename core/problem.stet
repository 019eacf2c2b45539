// Why a table can't be blended. A problem says where a cell is but never what it holds, since
// messages end up in logs.

import ./numeral { max_digits }

// `row` is an index into the table's rows.
pub data Cell { row: Size, column: Text }

pub type Problem =
  | min_size_below_one
  | no_fields
  | missing_column(Text)
  | ambiguous_column(Text)
  | repeated_field(Text)
  | wrong_width(Size)
  | not_a_number(Cell)
  | unknown_category(Cell)

Problem is Shown {
  fn text(self) -> Text {
    match self {
      :min_size_below_one => "min_size has to be at least 1"
      :no_fields => "no column was chosen to be blended"
      :missing_column(name) => "the header has no column \"{name}\""
      :ambiguous_column(name) => "the header has more than one column \"{name}\""
      :repeated_field(name) => "the column \"{name}\" was chosen more than once"
      :wrong_width(row) => "rows[{row}] doesn't have one cell for each column of the header"
      :not_a_number(cell) =>
        "\"{cell.column}\" in rows[{cell.row}] isn't a number of up to {max_digits} digits"
      :unknown_category(cell) => "\"{cell.column}\" in rows[{cell.row}] isn't in its hierarchy"
    }
  }
}

// Why a limit is refused. Each case has the name of the limit's column. These aren't cases of
// Problem, since a new one there would break every `match` that a caller has written on it.
pub type LimitProblem =
  | percent_out_of_range(Text)
  | column_not_in_header(Text)
  | column_in_header_twice(Text)
  | column_limited_twice(Text)
  | column_also_blended(Text)

LimitProblem is Shown {
  fn text(self) -> Text {
    match self {
      :percent_out_of_range(name) => "the limit on \"{name}\" isn't a percentage from 1 to 100"
      :column_not_in_header(name) => "the header has no column \"{name}\" to limit"
      :column_in_header_twice(name) => "the header has more than one column \"{name}\" to limit"
      :column_limited_twice(name) => "the column \"{name}\" has more than one limit"
      :column_also_blended(name) =>
        "the column \"{name}\" has a limit, and was chosen to be blended"
    }
  }
}
