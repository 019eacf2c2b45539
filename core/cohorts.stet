// Decides which rows can be released at all.

import ./column { Column }
import ./groups { are_disjoint, is_grouped, times_grouped }

// A row's family in each chosen column. Rows can share a group only if they have the same kinship.
pub type Kinship = List<Int>

pub fn kinships(row_count: Size, columns: [Column]) -> List<Kinship> {
  proved require every row in 0..row_count {
    every column in columns { column.family_of(row) is not none }
  }

  claim result.size == row_count and are_kinships(result, columns)

  kin = List.filled_by(row_count, row => columns.map(column => column.family(row)))
  prove every row, kinship in kin {
    kinship.size == columns.size
      and every at, column in columns { column.family_of(row) == kinship[at] }
  }

  kin
}

// A cohort is all the rows with one kinship. This returns those that are large enough to form a
// group. Any other row has to be withheld.
pub fn viable_cohorts(kinships: [Kinship], min_size: Int) -> List<List<Size>> {
  claim every cohort in result { cohort.size >= min_size }
  claim are_disjoint(result)
  claim every cohort in result { have_one_kinship(cohort, kinships) }
  claim every row, kinship in kinships {
    is_grouped(row, result) == (kinships.count(other => other == kinship) >= min_size)
  }

  var cohorts = Map<Kinship, List<Size>>()
  for row, kinship in kinships {
    invariant every key, cohort in cohorts {
      cohort.size == kinships[..row].count(other => other == key)
    }

    invariant every key, cohort in cohorts {
      every member in cohort { member < row and kinships[member] == key }
    }

    invariant every member: Size { times_grouped(member, cohorts.values()) == Int(member < row) }
    invariant every done in 0..row {
      cohorts.get(kinships[done]) is some(cohort) and cohort.has(done)
    }

    cohorts.get_or_insert(kinship, []).push(row)
  }

  cohorts.values().filter(cohort => cohort.size >= min_size)
}

// Whether two rows have the same kinship exactly when they're of one family in every column.
// A proof's list has no limit, so this says that each of its indexes is a Size.
pub spec fn are_kinships(kinships: [Kinship], columns: [Column]) -> Bool {
  kinships.size <= Size.max_items()
    and (every row in 0..kinships.size {
      every column in columns { column.family_of(row) is not none }
    })
    and every a in 0..kinships.size {
      every b in 0..kinships.size {
        (kinships[a] == kinships[b])
          == every column in columns { column.family_of(a) == column.family_of(b) }
      }
    }
}

pub spec fn have_one_kinship(rows: [Size], kinships: [Kinship]) -> Bool {
  every a in rows {
    every b in rows {
      a < kinships.size and b < kinships.size and kinships[a] == kinships[b]
    }
  }
}

// Whether each group's rows are of one family in every column.
pub spec fn are_families(groups: [List<Size>], columns: [Column]) -> Bool {
  every group in groups {
    every column in columns { column.is_one_family(group) }
  }
}
