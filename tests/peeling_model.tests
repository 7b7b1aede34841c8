// A model of which groupings one table can make, for languages that have too many tables to list.
// It has no graph: it looks for a table by peeling off the loosest level, again and again.

import optable { Direction }

// Operators are numbers below this one, and are written as op0, op1 and so on.
pub const max_operators = 25

pub fn operator_number(symbol: Str) -> Int { symbol[2..].to_int() else panic("not an operator") }

// One operator is at least as tight as another, and if they share a level, it has this direction.
pub data Need { tighter: Int, looser: Int, direction: Direction }

// Whether any table meets these needs.
pub fn is_possible(take needs: List<Need>) -> Bool {
  while not needs.is_empty() {
    size = needs.size
    for direction in Direction.all {
      is_loosest = loosest_level(needs, direction)
      needs.retain(need => not is_loosest[need.looser])
    }

    if needs.size == size { return false }
  }

  true
}

// The most operators that can share the loosest level, if it has this direction.
fn loosest_level(needs: [Need], direction: Direction) -> [Bool; max_operators] {
  var is_loosest = [true; max_operators]
  loop {
    before = is_loosest
    for need in needs {
      if need.direction != direction or not is_loosest[need.looser] {
        is_loosest[need.tighter] = false
      }
    }

    if is_loosest == before { return is_loosest }
  }
}
