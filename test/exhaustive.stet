// Tries the graph search, which isn't proved, on every set of constraints on three binary
// operators, and on two binary and two prefix ones. Each set that has a solution is tried again
// with every table as the expected one.
//
// Each pair can group in two ways, so nine pairs have 18 constraints. A set of them is a bit mask,
// in which pair p has bit 2p for the left and bit 2p + 1 for the right.

import optable { Conflict, Example, OperatorLists, Solution, Table }

// Operators are numbered by their places in `binary + prefix`.
data Language { binary: List<Text>, prefix: List<Text> }

fn Language.size(self) -> Int { @binary.size + @prefix.size }
fn Language.pair_count(self) -> Int { @size() * @binary.size }
fn Language.pair(self, at: Int) -> (Int, Int) { (at / @binary.size, at % @binary.size) }

fn Language.example_of(self, bit: Int) -> Example {
  (first, second) = @pair(bit / 2)
  (start, middle, end): (Text, Text, Text) = if first < @binary.size {
    ("a {@binary[first]}", "b", "{@binary[second]} c")
  } else {
    (@prefix[first - @binary.size], "a", "{@binary[second]} b")
  }

  grouping: Text = if bit % 2 == 0 {
    "({start} {middle}) {end}"
  } else {
    "{start} ({middle} {end})"
  }

  Example { expression: "{start} {middle} {end}", grouping }
}

fn Language.bits_of(self, set: Int) -> List<Int> {
  List.filled_by(2 * @pair_count(), bit => bit).filter(bit => has_bit(set, bit))
}

// Every table, as the set of constraints that it meets.
fn Language.all_tables(self) -> List<Int> {
  var tables = List<Int>()
  for digits in 0..@size().pow(@size()) {
    levels = List.filled_by(@size(), at => digits / @size().pow(at) % @size())
    if levels[@binary.size..].any(level => levels[..@binary.size].has(level)) { continue }
    for right_levels in 0..1 << @size() {
      tables.push_unique(@met_by_levels(levels, level => has_bit(right_levels, level)))
    }
  }

  tables
}

fn Language.met_by_levels(self, levels: [Int], is_right_level: fn(Int) -> Bool) -> Int {
  var met = 0
  for at in 0..@pair_count() {
    (first, second) = (levels[@pair(at).0], levels[@pair(at).1])
    is_right = if first == second { is_right_level(first) } else { first < second }
    met += 1 << (2 * at + if is_right { 1 } else { 0 })
  }

  met
}

fn has_bit(mask: Int, bit: Int) -> Bool { ((mask >> bit) & 1) == 1 }
fn can_meet(tables: [Int], set: Int) -> Bool { tables.any(met => (met & set) == set) }

fn is_right_solution(solution: Solution, language: Language, set: Int, tables: [Int]) -> Bool {
  var open = List<Text>()
  for left in 0..2 * language.pair_count() by 2 {
    if can_meet(tables, set | (1 << left)) and can_meet(tables, set | (2 << left)) {
      open.push(language.example_of(left).expression)
    }
  }

  can_meet(tables, set)
    and solution.undecided().map(pair => pair.expression).sorted() == open.sorted()
}

fn is_right_conflict(conflict: Conflict, bits: [Int], tables: [Int]) -> Bool {
  named = conflict.examples.map(at => 1 << bits[at])
  not can_meet(tables, named.sum()) and named.all(one => can_meet(tables, named.sum() - one))
}

// The set of constraints that a table meets.
fn Language.met_by(self, table: Table) -> Int {
  levels = (
    @binary.map(op => table.level_of(op)) + @prefix.map(op => table.level_of(op, :prefix))
  ).map(level => Int(level else panic("the table lacks an operator")))
  @met_by_levels(levels, level => table.levels[level].associativity is :right)
}

// Whether it meets the set, and no other table that does agrees with the expected one on the same
// pairs and more.
fn is_right_guess(met: Int, expected: Int, set: Int, tables: [Int]) -> Bool {
  wanted = set | (met & expected)
  (met & set) == set and tables.all(other => other == met or (other & wanted) != wanted)
}

fn table_for(examples: [Example], lists: OperatorLists?, expected: Table? = none) -> Table {
  :solved(solution) = optable.infer(examples, lists, expected) else panic("expected a table")
  solution.table
}

fn try_every_set(language: Language, table_count: Int) {
  tables = language.all_tables()
  if tables.size != table_count { panic("the model doesn't have every table") }

  lists: OperatorLists? = if language.prefix.is_empty() {
    none
  } else {
    OperatorLists.new(language.binary, language.prefix)
  }

  no_evidence = language.binary.map(op => Example { expression: "a {op} b", grouping: "a {op} b" })
  expectations = tables.map(met => {
    (met, table_for(language.bits_of(met).map(bit => language.example_of(bit)), lists))
  })

  for set in 0..1 << (2 * language.pair_count()) {
    bits = language.bits_of(set)
    examples = bits.map(bit => language.example_of(bit)) + copy no_evidence
    is_right = match optable.infer(examples, lists) {
      :solved(solution) => is_right_solution(solution, language, set, tables)
        and expectations.all(((expected, table)) => {
          is_right_guess(language.met_by(table_for(examples, lists, table)), expected, set, tables)
        })
      :conflict(conflict) => is_right_conflict(conflict, bits, tables)
    }

    if not is_right {
      panic("wrong answer for the constraints {bits} on {language}")
    }
  }

  Console.print("ok: every set of constraints on {language}")
}

fn main() {
  // There are 1, 6 and 6 ways to put three operators on one to three levels.
  try_every_set(Language { binary: ["+", "*", "^"], prefix: [] }, 1 * 2 + 6 * 4 + 6 * 8)

  // Each prefix operator has two places around one binary level, or three around two.
  try_every_set(Language { binary: ["-", "*"], prefix: ["-", "not"] }, 1 * 2 * 4 + 2 * 4 * 9)
}
