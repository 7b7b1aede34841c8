// Tries languages of 12 to 25 operators, which have too many tables to list. The answers are
// compared with the peeling model's.

import optable { Direction, Example, Level, Name, Solution, Table }
import random { Rng }
import ./helpers { lists_of, random_table }
import ./peeling_model { Need, is_possible, max_operators, operator_number }

// A table of binary operators, as each numbered operator's level and each level's direction.
data NumberedTable { levels: List<Int>, directions: List<Direction> }

// An example, with all that it asks of a table.
data Sample { example: Example, needs: List<Need> }

fn random_numbered_table(edit rng: Rng) -> NumberedTable {
  size = rng.between(12, max_operators)
  level_count = rng.between(4, size)
  NumberedTable {
    levels: List.filled_by(size, _ => rng.below(level_count)),
    directions: List.filled_by(level_count, _ => if rng.chance(0.6) { :left } else { :right }),
  }
}

// Groups a chain of operators by splitting it at the loosest.
fn NumberedTable.sample(self, operators: [Int]) -> Sample {
  loosest = operators.map(operator => @levels[operator]).min()
    else return Sample { example: Example { expression: "x", grouping: "x" }, needs: [] }
  tied = List.filled_by(operators.size, at => at).filter(at => @levels[operators[at]] == loosest)
  at = if @directions[loosest] is :right { tied[0] } else { tied[tied.size - 1] }
  (root, left, right) = (operators[at], @sample(operators[..at]), @sample(operators[at + 1..]))
  var needs = left.needs + right.needs
  for i, operator in operators {
    direction: Direction = if i < at { :left } else { :right }
    if i != at {
      needs.push(Need { tighter: operator, looser: root, direction })
    }
  }

  example = Example {
    expression: "{left.example.expression} op{root} {right.example.expression}",
    grouping: "({left.example.grouping} op{root} {right.example.grouping})",
  }

  Sample { example, needs }
}

fn NumberedTable.random_sample(self, edit rng: Rng) -> Sample {
  @sample(List.filled_by(rng.between(2, 5), _ => rng.below(@levels.size)))
}

// One example for each operator, with no evidence, and then this many random ones.
fn NumberedTable.random_samples(self, edit rng: Rng, count: Int) -> List<Sample> {
  List.filled_by(@levels.size, operator => @sample([operator]))
    + List.filled_by(count, _ => @random_sample(edit rng))
}

fn needs_of(samples: [Sample]) -> List<Need> { samples.flat_map(sample => sample.needs) }

fn solve(samples: [Sample]) -> Solution {
  :solved(solution) =
    optable.infer(samples.map(sample => sample.example)) else panic("the hidden table fits")
  solution
}

test "the undecided pairs are those that the model can group either way" {
  set_time_limit(120s)

  var rng = random.new(each(0..6))
  hidden = random_numbered_table(edit rng)
  samples = hidden.random_samples(edit rng, each(5, 20, 60))
  needs = needs_of(samples)
  var open = List<Text>()
  for first in 0..hidden.levels.size {
    for second in 0..hidden.levels.size {
      if is_possible(needs + [Need { tighter: first, looser: second, direction: :left }])
          and is_possible(needs + [Need { tighter: second, looser: first, direction: :right }]) {
        open.push("a op{first} b op{second} c")
      }
    }
  }

  expect solve(samples).undecided().map(pair => pair.expression).sorted() == open.sorted()
}

test "a level only associates to the right if the model can't have it go to the left" (seed: u64) {
  var rng = random.new(seed)
  samples = random_numbered_table(edit rng).random_samples(edit rng, 20)
  for level in solve(samples).table.levels {
    operator = operator_number(level.operators[0])
    to_left = Need { tighter: operator, looser: operator, direction: :left }
    expect (level.associativity is :left) == is_possible(needs_of(samples) + [to_left])
  }
}

test "asking until nothing is undecided recovers the language" {
  set_time_limit(120s)

  var rng = random.new(each(0..10))
  hidden = random_numbered_table(edit rng)
  var samples = hidden.random_samples(edit rng, 5)
  while rng.choice(solve(samples).undecided()) is some(pair) {
    answer = hidden.sample([operator_number(pair.first), operator_number(pair.second)])
    expect not samples.has(answer)
    samples.push(answer)
  }

  table = solve(samples).table
  expect table.levels.size == Set.of(hidden.levels).size
  for _ in 0..100 {
    example = hidden.random_sample(edit rng).example
    expect table.parse(example.expression).text() == example.grouping
  }
}

test "examples from another language conflict when the model says so, and all are needed" {
  set_time_limit(120s)

  var rng = random.new(each(0..4)), sizes = Set<Int>()
  for _ in 0..400 {
    hidden = random_numbered_table(edit rng)
    var other = copy hidden
    rng.shuffle(edit other.levels)
    samples = hidden.random_samples(edit rng, 15) + other.random_samples(edit rng, 2)
    blamed: List<Size> = match optable.infer(samples.map(sample => sample.example)) {
      :solved(_) => []
      :conflict(conflict) => conflict.examples
    }

    sizes.add(blamed.size)
    expect blamed.is_empty() == is_possible(needs_of(samples))
    expect blamed.is_empty() or not is_possible(blamed.flat_map(at => samples[at].needs))
    for left_out in blamed {
      expect is_possible(blamed.filter(at => at != left_out).flat_map(at => samples[at].needs))
    }
  }

  expect [0, 2, 3, 4].all(size => sizes.has(size))
}

// The hidden language is one of the package's own tables here, whose parser tests/model.tests
// checks.
test "asking until nothing is undecided recovers a language with prefix operators" {
  set_time_limit(120s)

  var rng = random.new(each(0..10))
  (binary, prefix) = (List.filled_by(15, at => "op{at}"), List.filled_by(6, at => "op{at + 12}"))
  names = binary.map(symbol => Name { kind: :binary, symbol })
    + prefix.map(symbol => Name { kind: :prefix, symbol })
  (hidden, lists) = (random_table(edit rng, names, left: 5, right: 3, prefix: 3), lists_of(names))

  var examples = List<Example>()
  while optable.infer(examples, lists) is :solved(solution) {
    if rng.choice(solution.undecided()) is some(pair) {
      expect examples.all(example => example.expression != pair.expression)
      examples.push(Example {
        expression: pair.expression,
        grouping: hidden.parse(pair.expression).text(),
      })

      continue
    }

    for _ in 0..100 {
      var text = "x"
      for _ in 0..6 {
        text += " {binary[rng.below(binary.size)]} "
        while rng.chance(0.4) { text += "{prefix[rng.below(prefix.size)]} " }
        text += "x"
      }

      expect solution.table.parse(text) == hidden.parse(text)
    }

    return
  }

  panic("the hidden table fits")
}

// The package's own table, with only these of the operators.
fn NumberedTable.to_table(self, operators: [Int]) -> Table {
  Table.new(List.filled_by(@directions.size, level => Level {
    associativity: if @directions[level] is :left { :left } else { :right },
    operators: operators.filter(each => @levels[each] == level).map(each => "op{each}"),
  }))
}

test "a guess is only missed if the model can't add it to the examples and the other guesses" {
  set_time_limit(120s)

  var rng = random.new(each(0..10))
  hidden = random_numbered_table(edit rng)
  size = hidden.levels.size
  samples = hidden.random_samples(edit rng, each(5, 20))

  // What's expected has some operators on the wrong levels, and lacks a few.
  var similar = copy hidden
  for _ in 0..each(1, 4, 25) {
    similar.levels[rng.below(size)] = rng.below(hidden.directions.size)
  }

  known = List.filled_by(size, at => at).filter(_ => rng.chance(0.9))
  :solved(solution) = optable.infer(
    samples.map(sample => sample.example),
    expected: similar.to_table(known),
  ) else panic("the hidden table fits")
  for sample in samples {
    expect solution.table.parse(sample.example.expression).text() == sample.example.grouping
  }

  expect solution.undecided() == solve(samples).undecided()

  // Operators that the examples lack make no difference, wherever they are.
  var levels = similar.to_table(known).levels
  for at, edit level in levels { level.operators.insert(0, "other{at}") }
  levels.insert(rng.below(levels.size), Level { associativity: :prefix, operators: ["op0"] })
  expect optable.infer(samples.map(sample => sample.example), expected: Table.new(levels))
      is :solved(again)
    and again.table == solution.table

  var kept = needs_of(samples), missed = List<Need>()
  for pair in solution.undecided() {
    operators = [operator_number(pair.first), operator_number(pair.second)]
    if not operators.all(operator => known.has(operator)) { continue }
    Sample { example, needs } = similar.sample(operators)
    if solution.table.parse(example.expression).text() == example.grouping {
      kept.append(needs)
    } else {
      missed.append(needs)
    }
  }

  for need in missed { expect not is_possible(kept + [need]) }
}
