// Checks the times that the README gives for guessing, with a thousand operators.

import optable { Example, Level, OperatorLists, Table }
import unix { Process }

const promised = 30ms

// A slower machine may take this many times as long.
const slack = 20

// Examples that make each operator tighter than the next.
fn falling(operators: [Text]) -> List<Example> {
  var examples = List<Example>()
  for at in 1..operators.size {
    (p, q) = (operators[at - 1], operators[at])
    examples.push(Example { expression: "a {p} b {q} c", grouping: "(a {p} b) {q} c" })
    examples.push(Example { expression: "a {q} b {p} c", grouping: "a {q} (b {p} c)" })
  }

  examples
}

fn left_levels(operators: [Text], level_size: Size) -> List<Level> {
  operators.chunks(level_size).map(chunk => Level { associativity: :left, operators: chunk })
}

// This measures the processor's time, so that other work on the machine doesn't count.
fn guess_within(limit: Duration, what: Str, examples: [Example], levels: [Level]) -> Table {
  lists = OperatorLists.new(
    levels.filter(level => level.associativity is not :prefix).flat_map(level => level.operators),
    levels.filter(level => level.associativity is :prefix).flat_map(level => level.operators),
  )

  expected = Table.new(levels)
  start = Process.read_clock(:thread)
  :solved(solution) = optable.infer(examples, lists, expected) else panic("expected a table")
  taken = Duration.from_ms((Process.read_clock(:thread) - start) / 1_000_000)
  if taken > limit * slack { panic("{what} took {taken}, and the README says {limit}") }
  Console.print("ok: {what} ({taken})")
  solution.table
}

fn reversed_halves(operators: [Text]) {
  (low, high) = (operators[..500], operators[500..])
  examples = falling(low) + falling(high)
  table = guess_within(promised, "each half reversed", examples, left_levels(operators, 1))
  if table.levels != left_levels(low.reversed() + high.reversed(), 1) {
    panic("wrong answer for each half reversed")
  }
}

fn main() {
  operators = List.filled_by(1000, at => "op{at}")
  reversed_halves(operators)
}
