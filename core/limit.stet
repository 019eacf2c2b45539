// Checks the caller's limits, and reads their sensitive columns.

import ./field { FieldWithStandIns, is_chosen }
import ./problem { LimitProblem }
import ./sensitive { Percent, Secret, Sensitive }

// No one value of `column` may be in more than `percent` of a crowd's rows, unless it's blank or
// one of the `harmless` values.
pub data Limit { column: Text, percent: Int, harmless: List<Text> = [] }

// Whether each limit has a percentage, and names a column of its own that isn't blended.
pub spec fn are_valid_limits(header: [Text], fields: [FieldWithStandIns], limits: [Limit]) -> Bool {
  every limit in limits {
    1 <= limit.percent <= 100
      and header.count(name => name == limit.column) == 1
      and limits.count(other => other.column == limit.column) == 1
      and not is_chosen(limit.column, fields)
  }
}

// What a reader sees of a sensitive cell or a harmless value: its code points, without the Unicode
// spaces and the zero-width ones at either end.
pub spec fn seen(cell: [u8]) -> [Int] {
  points = utf8_chars(cell)
  first = points.find_where(point => not is_blank_char(point)) else return []
  last = points.find_last_where(point => not is_blank_char(point)) else return []
  points[first..last + 1]
}

pub spec fn Limit.applies_to(self, cell: Str) -> Bool {
  not seen(cell).is_empty() and every value in @harmless { seen(value) != seen(cell) }
}

// Whether a row has a secret exactly if the limit applies to its cell in the column `at`, and two
// rows have the same secret exactly if those cells look the same.
pub spec fn is_read_as(limit: Limit, sensitive: Sensitive, rows: [List<Text>], at: Int) -> Bool {
  sensitive.most == limit.percent
    and sensitive.per == 100
    and sensitive.secrets.size == rows.size
    and (every row in rows { 0 <= at < row.size })
    and every a, row in rows {
      (sensitive.secrets[a] is not none) == limit.applies_to(row[at]) and every b, other in rows {
        sensitive.secrets[a] is none
          or (sensitive.secrets[a] == sensitive.secrets[b]) == (seen(row[at]) == seen(other[at]))
      }
    }
}

pub spec fn hold_limits(
  sensitives: [Sensitive],
  header: [Text],
  rows: [List<Text>],
  limits: [Limit],
) -> Bool {
  sensitives.size == limits.size and every index, limit in limits {
    sensitives[index].secrets.size == rows.size and every at, name in header {
      if name == limit.column { is_read_as(limit, sensitives[index], rows, at) }
    }
  }
}

// Returns an item for each limit.
pub fn read_limits(
  header: [Text],
  rows: [List<Text>],
  fields: [FieldWithStandIns],
  limits: [Limit],
) -> List<Sensitive> fails LimitProblem {
  proved require every row in rows { row.size == header.size }
  claim succeeds == are_valid_limits(header, fields, limits)
  claim if succeeds { hold_limits(result, header, rows, limits) }

  var sensitives = List<Sensitive>()
  for index, limit in limits {
    invariant hold_limits(sensitives, header, rows, limits[..index])

    name = limit.column
    percent = Percent.of(limit.percent) else fail :percent_out_of_range(name)
    at = header.find(name) else fail :column_not_in_header(name)
    if header.count(other => other == name) > 1 { fail :column_in_header_twice(name) }
    if limits.count(other => other.column == name) > 1 { fail :column_limited_twice(name) }
    if fields.any(field => field.column == name) { fail :column_also_blended(name) }
    secrets = read_secrets(rows.map(row => row[at][..]), limit)
    sensitive = Sensitive { most: percent, secrets: Frozen.of(secrets) }
    prove every other, column in header { column != name or other == at }
    sensitives.push(sensitive)
  }

  sensitives
}

// The values are numbered in the order that they first appear.
fn read_secrets(cells: [Str], limit: Limit) -> List<Secret?> {
  claim result.size == cells.size
  claim every a, cell in cells { (result[a] is not none) == limit.applies_to(cell) }
  claim every a, cell in cells {
    every b, other in cells {
      result[a] is none or (result[a] == result[b]) == (seen(cell) == seen(other))
    }
  }

  harmless = Set.of(limit.harmless.map(value => trimmed(value)))
  var numbers = Map<List<Int>, Secret>(), secrets = List<Secret?>()
  for row, cell in cells {
    invariant secrets.size == row
    invariant every value, number in numbers {
      number < numbers.size and every other, same in numbers { same != number or other == value }
    }

    invariant every done, secret in secrets {
      (secret is not none) == limit.applies_to(cells[done])
        and (secret is none or secret == numbers.get(trimmed(cells[done])))
    }

    value = trimmed(cell)
    if value.is_empty() or harmless.has(value) {
      secrets.push(none)
    } else {
      secrets.push(numbers.get_or_insert(value, numbers.size))
    }
  }

  secrets
}

// Neither `Str.trim` nor `unicode.trim` removes the zero-width spaces.
fn trimmed(cell: Str) -> List<Int> {
  claim never panics
  claim result == seen(cell)

  points = cell.char_list().map(char => Int(u32(char)))
  first = points.find_where(point => not is_space(point)) else return []
  last = points.find_last_where(point => not is_space(point)) else never
  points[first..last + 1]
}

fn is_space(point: Int) -> Bool {
  claim result == is_blank_char(point)

  point is 9..=13 | 32 | 0x85 | 0xa0 | 0x1680 | 0x2000..=0x200d
    or point is 0x2028 | 0x2029 | 0x202f | 0x205f | 0x2060 | 0x3000 | 0xfeff
}
