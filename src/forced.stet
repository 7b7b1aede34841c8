// Checks that a table's operators only share a level where its constraints force them to. The
// undecided pairs are worked out a level at a time, so they rely on that.

import ./evidence { Constraint, meets_all }
import ./precedence { Table }

// Along the constraints, toward looser operators, or against them.
type Way = down | up

// Whether chains of constraints lead from each level's first operator to all its others, and back.
pub fn has_only_forced_levels(table: Table, constraints: Set<Constraint>) -> Bool {
  claim if result { are_levels_forced(table, constraints) }

  (down, up) =
    (steps_within_levels(table, constraints, :down), steps_within_levels(table, constraints, :up))
  for number, level in table.levels {
    invariant every done in table.levels[..number] {
      every symbol in done.operators { always_share_level(constraints, done.operators[0], symbol) }
    }

    start = level.operators.first() else continue
    (below, above) = (reached_from(start, down), reached_from(start, up))
    if not level.operators.all(symbol => below.has(symbol) and above.has(symbol)) { return false }
  }

  true
}

// For each operator, those on its own level that one constraint leads to.
fn steps_within_levels(
  table: Table,
  constraints: Set<Constraint>,
  way: Way,
) -> Map<Text, List<Text>> {
  claim all_lead(result, constraints, way)

  var steps = Map<Text, List<Text>>()
  for constraint in constraints {
    (earlier, later) = (constraint.earlier(), constraint.later())
    if table.level_of(earlier) != table.level_of(later) { continue }
    (from, to) = if way is :down { (earlier, later) } else { (later, earlier) }
    steps.get_or_insert(from, []).push(to)
  }

  steps
}

fn reached_from(start: Str, steps: Map<Text, List<Text>>) -> Set<Text> {
  claim every constraints: Set<Constraint> {
    every way: Way {
      if all_lead(steps, constraints, way) {
        every symbol in result { leads(constraints, way, start, symbol) }
      }
    }
  }

  var reached = Set<Text>(), at: Size = 0
  reached.add(start)
  while at < reached.size {
    if steps.get(reached.key_at(at)) is some(next) { reached.extend(next) }
    at += 1
  }

  reached
}

// Whether operators that share one of this table's levels do so in every table that meets the
// constraints.
pub spec fn are_levels_forced(table: Table, constraints: Set<Constraint>) -> Bool {
  every level in table.levels {
    every first in level.operators {
      every second in level.operators { always_share_level(constraints, first, second) }
    }
  }
}

spec fn always_share_level(constraints: Set<Constraint>, first: Str, second: Str) -> Bool {
  every table: Table {
    if meets_all(table, constraints) { table.height(first) == table.height(second) }
  }
}

// Whether `to` is never tighter than `from`, or going up, never looser.
spec fn leads(constraints: Set<Constraint>, way: Way, from: Str, to: Str) -> Bool {
  every table: Table {
    if meets_all(table, constraints) {
      if way is :down {
        table.height(to) <= table.height(from)
      } else {
        table.height(to) >= table.height(from)
      }
    }
  }
}

spec fn all_lead(steps: Map<Text, List<Text>>, constraints: Set<Constraint>, way: Way) -> Bool {
  every from, next in steps {
    every to in next { leads(constraints, way, from, to) }
  }
}
