// Compares the package with a model that knows nothing of constraints. The model lists every table
// of four operators, and tries each one with a parser that splits at the loosest operator.

import optable { Conflict, Example, Level, Solution, Table }
import random { Rng }

const symbols: List<Text> = ["+", "*", "^", "or"]

// Each operator's level, and whether each level associates to the right.
data Model { levels: List<Int>, is_right: List<Bool> }

fn all_models() -> List<Model> {
  var models = List<Model>()
  for digits in 0..256 {
    levels = List.filled_by(4, at => (digits >> (2 * at)) & 3)
    count = Set.of(levels).size
    if levels.any(level => level >= count) { continue }
    for bits in 0..1 << count {
      models.push(Model { levels, is_right: List.filled_by(count, at => ((bits >> at) & 1) == 1) })
    }
  }

  models
}

fn Model.to_table(self) -> Table {
  Table.new(List.filled_by(@is_right.size, level => Level {
    associativity: if @is_right[level] { :right } else { :left },
    operators: symbols.filter(symbol => @level(symbol) == level),
  }))
}

fn Model.level(self, symbol: Str) -> Int {
  @levels[symbols.find_where(each => each == symbol) else panic("not an operator")]
}

// The tokens have to have spaces between them.
fn Model.parse(self, text: Str) -> Text { @parse_tokens(text.words().list()) }

fn Model.parse_tokens(self, tokens: [Str]) -> Text {
  if tokens.size == 1 { return tokens[0] }
  outside = outside_parentheses(tokens)
  loosest = outside.map(at => @level(tokens[at])).min()
    else return @parse_tokens(tokens[1..tokens.size - 1])
  tied = outside.filter(at => @level(tokens[at]) == loosest)
  at = if @is_right[loosest] { tied[0] } else { tied[tied.size - 1] }
  "({@parse_tokens(tokens[..at])} {tokens[at]} {@parse_tokens(tokens[at + 1..])})"
}

fn Model.fits(self, example: Example) -> Bool { @parse(example.expression) == example.grouping }

// The positions of the operators that no parentheses enclose.
fn outside_parentheses(tokens: [Str]) -> List<Int> {
  var positions = List<Int>(), depth = 0
  for at, token in tokens {
    if token == "(" { depth += 1 }
    if token == ")" { depth -= 1 }
    if depth == 0 and symbols.any(symbol => symbol == token) { positions.push(at) }
  }

  positions
}

// A random example with this many operators. Its grouping is one that its parentheses allow.
fn random_example(edit rng: Rng, size: Int) -> Example {
  var example = Example { expression: "x{rng.below(9)}", grouping: "" }
  example.grouping = example.expression
  if size > 0 {
    left_size = rng.below(size)
    left = random_example(edit rng, left_size)
    right = random_example(edit rng, size - 1 - left_size)
    symbol = symbols[rng.below(symbols.size)]
    example.expression = "{left.expression} {symbol} {right.expression}"
    example.grouping = "({left.grouping} {symbol} {right.grouping})"
  }

  if rng.chance(0.15) { example.expression = "( {example.expression} )" }
  example
}

fn check_solution(solution: Solution, examples: [Example], fitting: [Model]) {
  for example in examples {
    expect solution.table.parse(example.expression).text() == example.grouping
  }

  used = symbols.filter(symbol => examples.any(example => example.expression.contains(symbol)))
  expect solution.table.levels.flat_map(level => level.operators).sorted() == used.sorted()

  var open = List<Text>()
  for first in used {
    for second in used {
      text = "a {first} b {second} c"
      one_way = fitting[0].parse(text)
      if fitting.any(model => model.parse(text) != one_way) { open.push(text) }
    }
  }

  undecided = solution.undecided()
  expect undecided.map(pair => pair.expression).sorted() == open.sorted()
  expect undecided.all(pair => pair.expression == "a {pair.first} b {pair.second} c")
}

fn check_conflict(conflict: Conflict, examples: [Example], models: [Model]) {
  expect not models.any(model => conflict.examples.all(at => model.fits(examples[at])))
  for left_out in conflict.examples {
    expect models.any(
      model => conflict.examples.all(at => at == left_out or model.fits(examples[at]))
    )
  }

  // Each finding really follows from its example.
  for finding in conflict.cycle {
    (first, second) = (finding.constraint.first, finding.constraint.second)
    expect conflict.examples.has(finding.example)
    expect models.all(model => {
      is_left = model.parse("a {first} b {second} c").starts_with("((")
      is_left == (finding.constraint.direction is :left)
        or not model.fits(examples[finding.example])
    })
  }
}

test "the model has every table" {
  // There are 1, 14, 36 and 24 ways to put four operators on one to four levels.
  expect all_models().size == 1 * 2 + 14 * 4 + 36 * 8 + 24 * 16
}

test "the parser agrees with the model's, for every table" {
  var rng = random.new(1)
  for model in all_models() {
    table = model.to_table()
    for size in 0..10 {
      text = random_example(edit rng, size).expression
      expect table.parse(text).text() == model.parse(text)
    }
  }
}

test "tables, undecided pairs and conflicts agree with trying every table" {
  set_time_limit(120s)

  var rng = random.new(each(0..8)), solved = 0, conflicts_of_several = 0
  models = all_models()
  for _ in 0..50 {
    // Most examples come from one table, or nearly every set would conflict.
    hidden = models[rng.below(models.size)]
    var examples = List<Example>()
    for _ in 0..rng.between(1, 8) {
      size = rng.between(1, 5)
      var example = random_example(edit rng, size)
      if rng.chance(0.6) { example.grouping = hidden.parse(example.expression) }
      examples.push(example)
    }

    match optable.infer(examples) {
      :solved(solution) => {
        check_solution(solution, examples, models.filter(m => examples.all(each => m.fits(each))))
        solved += 1
      }
      :conflict(conflict) => {
        check_conflict(conflict, examples, models)
        if conflict.examples.size > 1 { conflicts_of_several += 1 }
      }
    }
  }

  expect solved >= 5 and conflicts_of_several >= 5
}

test "trying the undecided expressions one at a time recovers any table" {
  set_time_limit(120s)

  for hidden in all_models() {
    var examples = symbols.map(op => Example { expression: "a {op} b", grouping: "a {op} b" })
    loop {
      :solved(solution) = optable.infer(examples) else panic("the hidden table fits")
      undecided = solution.undecided()
      if undecided.first() is some(pair) {
        expect examples.all(example => example.expression != pair.expression)
        examples.push(Example {
          expression: pair.expression,
          grouping: hidden.parse(pair.expression),
        })
      } else {
        expect solution.table == hidden.to_table()
        break
      }
    }
  }
}
