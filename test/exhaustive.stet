// Tries the graph search, which isn't proved, on every set of constraints on three operators.
//
// There are 18 constraints, since each of nine pairs can group in two ways. A set of them is a bit
// mask, in which pair p has bit 2p for the left and bit 2p + 1 for the right.

import optable { Conflict, Example, Solution }

const symbols: List<Text> = ["+", "*", "^"]

fn example_of(bit: Int) -> Example {
  (first, second) = (symbols[bit / 6], symbols[bit / 2 % 3])
  grouping: Text = if bit % 2 == 0 {
    "(a {first} b) {second} c"
  } else {
    "a {first} (b {second} c)"
  }

  Example { expression: "a {first} b {second} c", grouping }
}

// Every table, as the set of constraints that it meets.
fn all_tables() -> List<Int> {
  var tables = List<Int>()
  for digits in 0..27 {
    levels = [digits % 3, digits / 3 % 3, digits / 9]
    for right_levels in 0..8 {
      var met = 0
      for pair in 0..9 {
        (first, second) = (levels[pair / 3], levels[pair % 3])
        is_right = if first == second { has_bit(right_levels, first) } else { first < second }
        met += 1 << (2 * pair + if is_right { 1 } else { 0 })
      }

      tables.push_unique(met)
    }
  }

  tables
}

fn has_bit(mask: Int, bit: Int) -> Bool { ((mask >> bit) & 1) == 1 }
fn can_meet(tables: [Int], set: Int) -> Bool { tables.any(met => (met & set) == set) }

fn is_right_solution(solution: Solution, set: Int, tables: [Int]) -> Bool {
  var open = List<Text>()
  for left in 0..18 by 2 {
    if can_meet(tables, set | (1 << left)) and can_meet(tables, set | (2 << left)) {
      open.push(example_of(left).expression)
    }
  }

  can_meet(tables, set)
    and solution.undecided().map(pair => pair.expression).sorted() == open.sorted()
}

fn is_right_conflict(conflict: Conflict, bits: [Int], tables: [Int]) -> Bool {
  named = conflict.examples.map(at => 1 << bits[at])
  not can_meet(tables, named.sum()) and named.all(one => can_meet(tables, named.sum() - one))
}

fn main() {
  tables = all_tables()

  // There are 1, 6 and 6 ways to put three operators on one to three levels.
  if tables.size != 1 * 2 + 6 * 4 + 6 * 8 { panic("the model doesn't have every table") }

  no_evidence = symbols.map(op => Example { expression: "a {op} b", grouping: "a {op} b" })
  for set in 0..1 << 18 {
    bits = List.filled_by(18, bit => bit).filter(bit => has_bit(set, bit))
    is_right = match optable.infer(bits.map(example_of) + copy no_evidence) {
      :solved(solution) => is_right_solution(solution, set, tables)
      :conflict(conflict) => is_right_conflict(conflict, bits, tables)
    }

    if not is_right { panic("wrong answer for the constraints {bits}") }
  }

  Console.print("ok: every set of constraints on three operators")
}
