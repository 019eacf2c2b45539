// Checks the caller's limits, and reads their sensitive columns.

import ./field { Field, is_chosen }
import ./problem { LimitProblem }
import ./sensitive { Percent, Secret, Sensitive }

// No one value of `column` may be in more than `percent` of a crowd's rows, unless it's blank or
// one of the `harmless` values.
pub data Limit { column: Text, percent: Int, harmless: List<Text> = [] }

// Whether each limit has a percentage, and names a column of its own that isn't blended.
pub spec fn are_valid_limits(header: [Text], fields: [Field], limits: [Limit]) -> Bool {
  every limit in limits {
    1 <= limit.percent <= 100
      and header.count(name => name == limit.column) == 1
      and limits.count(other => other.column == limit.column) == 1
      and not is_chosen(limit.column, fields)
  }
}

// Returns an item for each limit.
pub fn read_limits(
  header: [Text],
  rows: [List<Text>],
  fields: [Field],
  limits: [Limit],
) -> List<Sensitive> fails LimitProblem {
  proved require every row in rows { row.size == header.size }
  claim succeeds == are_valid_limits(header, fields, limits)

  var sensitives = List<Sensitive>()
  for limit in limits {
    name = limit.column
    percent = Percent.of(limit.percent) else fail :percent_out_of_range(name)
    at = header.find(name) else fail :column_not_in_header(name)
    if header.count(other => other == name) > 1 { fail :column_in_header_twice(name) }
    if limits.count(other => other.column == name) > 1 { fail :column_limited_twice(name) }
    if fields.any(field => field.column == name) { fail :column_also_blended(name) }
    secrets = read_secrets(rows.map(row => row[at][..]), limit.harmless)
    sensitives.push(Sensitive { percent, secrets })
  }

  sensitives
}

fn read_secrets(cells: [Str], harmless: [Text]) -> List<Secret?> {
  unlimited = Set.of(harmless.map(value => value.trim()))
  var first_rows = Map<Str, Secret>(), secrets = List<Secret?>()
  for row, cell in cells {
    value = cell.trim()
    if value.is_empty() or unlimited.has(value) {
      secrets.push(none)
    } else {
      secrets.push(first_rows.get_or_insert(value, row))
    }
  }

  secrets
}
