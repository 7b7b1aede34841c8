// What it means for operators to be forced onto one level.

part of forced

import ../evidence { meets_all }

// Whether operators that share one of this table's levels do so in every table that meets the
// constraints.
pub spec fn are_levels_forced(table: Table, constraints: Set<Constraint>) -> Bool {
  every level in table.levels {
    every first in level.operators {
      every second in level.operators {
        always_share_level(constraints, level.name_of(first), level.name_of(second))
      }
    }
  }
}

spec fn always_share_level(constraints: Set<Constraint>, first: Name, second: Name) -> Bool {
  every table: Table {
    if meets_all(table, constraints) { table.height(first) == table.height(second) }
  }
}

// Whether `to` is never tighter than `from`, or going up, never looser.
spec fn always_ordered(constraints: Set<Constraint>, way: Way, from: Name, to: Name) -> Bool {
  every table: Table {
    if meets_all(table, constraints) {
      if way is :down {
        table.height(to) <= table.height(from)
      } else {
        table.height(to) >= table.height(from)
      }
    }
  }
}

spec fn all_always_ordered(
  steps: Map<Name, List<Name>>,
  constraints: Set<Constraint>,
  way: Way,
) -> Bool {
  every from, next in steps {
    every to in next { always_ordered(constraints, way, from, to) }
  }
}
