// Checks that a table's operators only share a level where its constraints force them to. The
// undecided pairs are worked out a level at a time, so they rely on that.

part proofs/forced

import ./evidence { Constraint }
import ./lists { Name }
import ./precedence { Table }

// Along the constraints, toward looser operators, or against them.
type Way = down | up

// Whether chains of constraints lead from each level's first operator to all its others, and back.
pub fn has_only_forced_levels(table: Table, constraints: Set<Constraint>) -> Bool {
  claim if result { are_levels_forced(table, constraints) }

  (down, up) =
    (steps_within_levels(table, constraints, :down), steps_within_levels(table, constraints, :up))
  for number, level in table.levels {
    invariant every done in table.levels[..number] {
      every symbol in done.operators {
        always_share_level(constraints, done.name_of(done.operators[0]), done.name_of(symbol))
      }
    }

    names = level.operators.map(symbol => level.name_of(symbol))
    start = names.first() else continue
    (below, above) = (reached_from(start, down), reached_from(start, up))
    if not names.all(name => below.has(name) and above.has(name)) { return false }
  }

  true
}

// For each operator, those on its own level that one constraint leads to.
fn steps_within_levels(
  table: Table,
  constraints: Set<Constraint>,
  way: Way,
) -> Map<Name, List<Name>> {
  claim all_always_ordered(result, constraints, way)

  var steps = Map<Name, List<Name>>()
  for constraint in constraints {
    (earlier, later) = (constraint.earlier(), constraint.later())
    if table.level_number(earlier) != table.level_number(later) { continue }
    (from, to) = if way is :down { (earlier, later) } else { (later, earlier) }
    steps.get_or_insert(from, []).push(to)
  }

  steps
}

fn reached_from(start: Name, steps: Map<Name, List<Name>>) -> Set<Name> {
  claim every constraints: Set<Constraint> {
    every way: Way {
      if all_always_ordered(steps, constraints, way) {
        every name in result { always_ordered(constraints, way, start, name) }
      }
    }
  }

  var reached = Set<Name>(), at: Size = 0
  reached.add(start)
  while at < reached.size {
    if steps.get(reached.key_at(at)) is some(next) { reached.extend(next) }
    at += 1
  }

  reached
}
