// Decides which rows can be released at all.

import ./column { Column }

// A cohort is all the rows that could share a group, because they're of one family in every chosen
// column. This returns those that are large enough to form one. Any other row has to be withheld.
pub fn viable_cohorts(row_count: Size, chosen: [Column], min_size: Int) -> List<List<Size>> {
  claim every cohort in result { cohort.size >= min_size }

  rows = List.filled_by(row_count, row => Size(row))
  cohorts = rows.group_by(row => chosen.map(column => column.family(row)))
  cohorts.values().filter(cohort => cohort.size >= min_size)
}
