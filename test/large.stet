// Runs the package on inputs far larger than any real language has.

import optable { Example, Level, OperatorLists, Table }
import ./pair_examples { grouped_left, grouped_right }

fn check(is_right: Bool, what: Str) {
  if not is_right { panic("wrong answer for {what}") }
  Console.print("ok: {what}")
}

fn long_expressions() {
  size = 1_000_000
  to_left = Example {
    expression: "x" + " - x".repeat(size),
    grouping: "(".repeat(size) + "x" + " - x)".repeat(size),
  }

  to_right = Example {
    expression: "x ^ ".repeat(size) + "x",
    grouping: "(x ^ ".repeat(size) + "x" + ")".repeat(size),
  }

  :solved(solution) = optable.infer([to_left, to_right]) else panic("expected a table")
  for example in [to_left, to_right] {
    tree = solution.table.parse(example.expression)
    check(tree.text() == example.grouping, "a chain of a million operators")
    check(solution.table.parse(example.grouping) == tree, "parentheses a million deep")
    check(
      tree.fold<Int>(_ => 1, (left, _, right) => left + right, (_, n) => n) == size + 1,
      "folding its tree",
    )
  }
}

fn long_runs_of_prefixes() {
  size = 1_000_000
  table = Table.new([
    Level { associativity: :left, operators: ["and"] },
    Level { associativity: :prefix, operators: ["not"] },
    Level { associativity: :left, operators: ["<", "<-", "<="] },
    Level { associativity: :left, operators: ["+", "-", "&&"] },
    Level { associativity: :prefix, operators: ["-", "&", "!"] },
  ])

  run = Example {
    expression: "!".repeat(size) + "a",
    grouping: "(! ".repeat(size) + "a" + ")".repeat(size),
  }

  mixed = Example {
    expression: "a + not ".repeat(size / 2) + "a and a",
    grouping: "(" + "(a + (not ".repeat(size / 2) + "a" + ")".repeat(size) + " and a)",
  }

  lists = OperatorLists.new(["+", "and"], ["!", "not"])
  :solved(solution) = optable.infer([run, mixed], lists) else panic("expected a table")
  for example in [run, mixed] {
    tree = table.parse(example.expression)
    check(tree.text() == example.grouping, "a million operators, with prefix ones")
    check(solution.table.parse(example.expression) == tree, "learning from them")
    count = tree.fold<Int>(_ => 0, (left, _, right) => left + right + 1, (_, inner) => inner + 1)
    check(count == example.grouping.count("("), "folding their tree")
  }
}

fn many_examples() {
  var examples = List<Example>()
  for i in 0..500 {
    for j in 0..500 {
      examples.push(
        if i >= j { grouped_left("op{i}", "op{j}") } else { grouped_right("op{i}", "op{j}") }
      )
    }
  }

  :solved(solution) = optable.infer(examples) else panic("expected a table")
  check(solution.table.levels.size == 500 and solution.undecided().is_empty(), "250,000 examples")

  backward = Table.new(solution.table.levels.reversed())
  check(
    optable.infer(examples, expected: backward) is :solved(found) and found.table == solution.table,
    "expecting the opposite of them",
  )

  examples.push(grouped_left("op0", "op499"))
  check(
    optable.infer(examples) is :conflict(found) and found.examples.size == 2,
    "one wrong in them",
  )
}

fn long_chain_of_operators() {
  size = 1000
  var examples = List.filled_by(size - 1, at => grouped_left("op{at}", "op{at + 1}"))
  :solved(solution) = optable.infer(examples) else panic("expected a table")
  check(solution.undecided().size == size * (size + 1) / 2, "half a million undecided pairs")

  examples.push(grouped_right("op0", "op{size - 1}"))
  check(
    optable.infer(examples) is :conflict(found) and found.examples.size == size,
    "a conflict that needs 1,000 examples",
  )
}

// Each level has this many of the operators, and the levels go left and right in turn.
fn alternating_table(operators: [Text], level_size: Size) -> Table {
  Table.new(List.filled_by(operators.size / level_size, at => Level {
    associativity: if at % 2 == 0 { :left } else { :right },
    operators: operators[at * level_size..(at + 1) * level_size],
  }))
}

fn many_expected_operators() {
  operators = List.filled_by(2000, at => "op{at}")
  lists = OperatorLists.new(operators, [])
  for level_size in [1, 40, 2000] {
    expected = alternating_table(operators, level_size)
    check(
      optable.infer([], lists, expected) is :solved(found) and found.table == expected,
      "2,000 expected operators, with {level_size} on each level",
    )
  }

  expected = alternating_table(List.filled_by(200_000, at => "op{at}"), 1)
  check(
    optable.infer([grouped_left("op3", "op1")], expected: expected) is :solved(found)
      and found.table.text() == "right op1\nright op3",
    "200,000 expected operators that aren't used",
  )
}

fn main() {
  long_expressions()
  long_runs_of_prefixes()
  many_examples()
  long_chain_of_operators()
  many_expected_operators()
}
