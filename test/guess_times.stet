// Checks the times that the README gives for guessing, with a thousand operators.

import optable { Example, Level, OperatorLists, Table }
import random
import unix { Process }
import ./pair_examples { grouped_left, grouped_right }

const if_it_fits = 30ms
const if_contradicted = 2s

// A slower machine may take this many times as long.
const slack = 20

// Examples that make each operator tighter than the next.
fn falling(operators: [Text]) -> List<Example> {
  var examples = List<Example>()
  for at in 1..operators.size {
    (tighter, looser) = (operators[at - 1], operators[at])
    examples.push(grouped_left(tighter, looser))
    examples.push(grouped_right(looser, tighter))
  }

  examples
}

fn left_levels(operators: [Text], level_size: Size) -> List<Level> {
  operators.chunks(level_size).map(chunk => Level { associativity: :left, operators: chunk })
}

// This measures the processor's time, so that other work on the machine doesn't count.
fn guess_within(limit: Duration, what: Str, examples: [Example], levels: [Level]) -> Table {
  lists = OperatorLists.new(
    levels.filter(level => level.associativity is not :prefix).flat_map(level => level.operators),
    levels.filter(level => level.associativity is :prefix).flat_map(level => level.operators),
  )

  expected = Table.new(levels)
  start = Process.read_clock(:thread)
  :solved(solution) = optable.infer(examples, lists, expected) else panic("expected a table")
  taken = Duration.from_ms((Process.read_clock(:thread) - start) / 1_000_000)
  if taken > limit * slack { panic("{what} took {taken}, and the README says {limit}") }
  Console.print("ok: {what} ({taken})")
  solution.table
}

fn reversed_halves(operators: [Text]) {
  (low, high) = (operators[..500], operators[500..])
  examples = falling(low) + falling(high)
  table = guess_within(if_contradicted, "each half reversed", examples, left_levels(operators, 1))
  if table.levels != left_levels(low.reversed() + high.reversed(), 1) {
    panic("wrong answer for each half reversed")
  }
}

fn fitting_expectations(operators: [Text]) {
  minus = Level { associativity: :prefix, operators: ["-"] }
  for level_size in [1, 40, 1000] {
    levels = left_levels(operators, level_size) + [copy minus]
    _ = guess_within(if_it_fits, "no examples, with {level_size} on each level", [], levels)
  }

  examples = falling(operators.reversed())
  _ = guess_within(if_it_fits, "examples that agree", examples, left_levels(operators, 1))
}

// The examples order each of several runs of operators, and leave the rest to guesses.
fn contradicted_expectations(operators: [Text]) {
  var rng = random.new(1)
  for run_size in [500, 334, 100] {
    for level_size in [1, 500] {
      var examples = List<Example>(), order = operators.sorted()
      if rng.chance(0.3) { rng.shuffle(edit order) }
      for run in order.chunks(run_size) {
        examples.append(falling(if rng.chance(0.3) { run.reversed() } else { copy run }))
      }

      what = "runs of {run_size}, with {level_size} on each level"
      _ = guess_within(if_contradicted, what, examples, left_levels(operators.sorted(), level_size))
    }
  }

  (prefix, binary) = (operators[..500], operators[500..])
  levels = [Level { associativity: :prefix, operators: prefix }] + left_levels(binary, 1)
  _ = guess_within(if_contradicted, "prefix operators below reversed ones", falling(binary), levels)
}

fn main() {
  operators = List.filled_by(1000, at => "op{at}")
  fitting_expectations(operators)
  contradicted_expectations(operators)
  reversed_halves(operators)
}
