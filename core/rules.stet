// What a group has to be like, apart from losing little.

import ./alike { Values }
import ./sensitive { Sensitive, keeps_limits }

// `values` has an item for each row of the table.
pub data Rules { min_size: Size, limits: [Sensitive], values: [Values] }

pub fn Rules.allow(self, group: [Size]) -> Bool {
  group.size >= @min_size and keeps_limits(group, @limits)
}

// Whether some of these rows differ in a chosen column, by however little.
pub fn Rules.is_mixed(self, group: [Size]) -> Bool {
  group.any(row => @values[row] != @values[group[0]])
}
