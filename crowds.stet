// Blends a table's records into small crowds, so that no row stands out on the chosen columns.

pub module

import ./core/hierarchy

pub type Hierarchy = hierarchy.Hierarchy
pub type HierarchyProblem = hierarchy.HierarchyProblem
