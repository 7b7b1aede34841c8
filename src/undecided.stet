// Finds the pairs of operators whose grouping the examples leave open.
//
// Take a chain of constraints that leads from p down to q. Then p is at least as tight as q, and if
// they share a level, so does the whole chain. So a left constraint anywhere in it settles that
// "a p b q c" groups to the left, and a right one settles that "a q b p c" groups to the right.
// With no such chain, the opposite constraint closes no cycle that goes both ways, so some table
// meets it.

import bitset { BitSet }
import ./evidence { Constraint }
import ./precedence { Direction, Table }

// Two operators that may group either way when they come in this order, and an expression that will
// show which. Both can be the same operator.
pub data UndecidedPair { first: Text, second: Text, expression: Text }

// What the three operands are called in an expression to try.
data Operands { a: Text, b: Text, c: Text }

// The levels that chains from one level lead to: any chain, and those with a constraint of each
// kind.
data Reach { all: BitSet, through_left: BitSet, through_right: BitSet }

// The table has to be the solver's for these constraints, so that its operators only share a level
// where they're forced to.
pub fn undecided_pairs(table: Table, constraints: Set<Constraint>) -> List<UndecidedPair> {
  claim every pair in result { has_plain_operands(pair, table) }

  reach = reach_by_level(table, constraints)
  names = Operands {
    a: operand_name(table, "a"),
    b: operand_name(table, "b"),
    c: operand_name(table, "c"),
  }

  var pairs = List<UndecidedPair>()
  for i, first_level in table.levels {
    for j, second_level in table.levels {
      if reach[i].through_left.has(j) or reach[j].through_right.has(i) { continue }
      add_pairs(edit pairs, first_level.operators, second_level.operators, names)
    }
  }

  pairs
}

fn add_pairs(edit pairs: List<UndecidedPair>, firsts: [Text], seconds: [Text], names: Operands) {
  proved require every pair in pairs { is_written_with(pair, names) }
  claim every pair in pairs { is_written_with(pair, names) }

  for first in firsts {
    for second in seconds {
      expression = "{names.a} {first} {names.b} {second} {names.c}"
      pairs.push(UndecidedPair { first, second, expression })
    }
  }
}

fn reach_by_level(table: Table, constraints: Set<Constraint>) -> List<Reach> {
  var edges_from = List.filled(table.levels.size, Set<(Size, Direction)>())
  for constraint in constraints {
    from = table.level_of(constraint.earlier()) else panic("the table has every operator")
    to = table.level_of(constraint.later()) else panic("the table has every operator")
    edges_from[from].put((to, constraint.direction))
  }

  // An edge never leads to a tighter level, so each level only needs those that are already done.
  var done = List<Reach>()
  for level, edges in edges_from {
    var reach = Reach { all: BitSet.of([level]), through_left: BitSet(), through_right: BitSet() }
    for (to, direction) in edges {
      if to == level { continue }
      reach.all.add_all(done[to].all)
      reach.through_left.add_all(done[to].through_left)
      reach.through_right.add_all(done[to].through_right)
      edit through = if direction is :left { reach.through_left } else { reach.through_right }
      through.add_all(done[to].all)
    }

    // Any chain from here can begin with a constraint inside the level.
    if edges.has((level, :left)) { reach.through_left = reach.all }
    if edges.has((level, :right)) { reach.through_right = reach.all }
    done.push(reach)
  }

  done
}

// Avoids a name that the old system would take for an operator.
fn operand_name(table: Table, letter: Str) -> Text {
  claim not table.has(result)

  var name: Text = letter
  while table.level_of(name) is not none { name += letter }
  name
}

// Whether the pair's expression has its two operators, between three names that aren't operators.
pub spec fn has_plain_operands(pair: UndecidedPair, table: Table) -> Bool {
  any names: Operands {
    not (table.has(names.a) or table.has(names.b) or table.has(names.c))
      and is_written_with(pair, names)
  }
}

spec fn is_written_with(pair: UndecidedPair, names: Operands) -> Bool {
  pair.expression == "{names.a} {pair.first} {names.b} {pair.second} {names.c}"
}
