// Why a table can't be blended. A problem says where a cell is but never what it holds, since
// messages end up in logs.

import ./numeral { max_digits }

// `row` is an index into the table's rows.
pub data Cell { row: Size, column: Text }

pub type Problem = not_a_number(Cell) | unknown_category(Cell)

Problem is Shown {
  fn text(self) -> Text {
    match self {
      :not_a_number(cell) =>
        "\"{cell.column}\" in rows[{cell.row}] isn't a number of up to {max_digits} digits"
      :unknown_category(cell) => "\"{cell.column}\" in rows[{cell.row}] isn't in its hierarchy"
    }
  }
}
