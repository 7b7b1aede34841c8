// Compares the package with a model that knows nothing of constraints. The model lists every table
// of four operators, and tries each one with a parser that follows the README's words.

import optable { Conflict, Example, Kind, Level, Name, OperatorLists, Solution, Table }
import random { Rng }

// Four operators. They're only given as lists if some are prefix ones.
data Language { binary: List<Text>, prefix: List<Text> = [] }

const languages: List<Language> = [
  Language { binary: ["+", "*", "^", "or"] },
  Language { binary: ["-", "*", "^"], prefix: ["-"] },
  Language { binary: ["-", "*"], prefix: ["-", "not"] },
]

fn Language.names(self) -> List<Name> {
  @binary.map(symbol => Name { kind: :binary, symbol })
    + @prefix.map(symbol => Name { kind: :prefix, symbol })
}

fn Language.lists(self) -> OperatorLists? {
  if @prefix.is_empty() { none } else { OperatorLists.new(@binary, @prefix) }
}

// Each operator's level, and whether each level associates to the right.
data Model { names: List<Name>, levels: List<Int>, is_right: List<Bool> }

fn all_models(language: Language) -> List<Model> {
  var models = List<Model>()
  for digits in 0..256 {
    levels = List.filled_by(4, at => (digits >> (2 * at)) & 3)
    count = Set.of(levels).size
    (binary, prefix) = (levels[..language.binary.size], levels[language.binary.size..])
    if levels.any(level => level >= count) or prefix.any(level => binary.has(level)) { continue }
    for bits in 0..1 << count {
      is_right = List.filled_by(count, at => ((bits >> at) & 1) == 1)
      if prefix.any(level => is_right[level]) { continue }
      models.push(Model { names: language.names(), levels, is_right })
    }
  }

  models
}

fn Model.to_table(self) -> Table {
  Table.new(List.filled_by(@is_right.size, level => {
    names = @names.filter(name => @level(name.kind, name.symbol) == level)
    Level {
      associativity: if names[0].kind is :prefix {
        :prefix
      } else if @is_right[level] {
        :right
      } else {
        :left
      },
      operators: names.map(name => name.symbol),
    }
  }))
}

fn Model.level(self, kind: Kind, symbol: Str) -> Int {
  @levels[
    @names.find_where(name => name.kind == kind and name.symbol == symbol)
      else panic("not an operator")
  ]
}

// The tokens have to have spaces between them.
fn Model.parse(self, text: Str) -> Text { @parse_tokens(text.words().map(word => "{word}")) }

// Replaces one group by its printed form, which then counts as an operand, and starts again.
fn Model.parse_tokens(self, tokens: [Text]) -> Text {
  if tokens.size == 1 { return tokens[0] }
  if tokens.find(")") is some(close) {
    open = tokens[..close].find_last_where(token => token == "(") else panic("it's never opened")
    return @parse_tokens(
      tokens[..open] + [@parse_tokens(tokens[open + 1..close])] + tokens[close + 1..]
    )
  }

  operators = List
    .filled_by(tokens.size, at => at)
    .filter(at => @names.any(name => name.symbol == tokens[at]))

  // The last prefix operator takes in what follows, up to the first looser binary operator.
  if operators.last_where(at => at == 0 or operators.has(at - 1)) is some(start) {
    level = @level(:prefix, tokens[start])
    end = operators.first_where(at => at > start and @level(:binary, tokens[at]) < level)
      else tokens.size
    group = "({tokens[start]} {@parse_tokens(tokens[start + 1..end])})"
    return @parse_tokens(tokens[..start] + [group] + tokens[end..])
  }

  loosest = operators.map(at => @level(:binary, tokens[at])).min() else panic("no operator")
  tied = operators.filter(at => @level(:binary, tokens[at]) == loosest)
  at = if @is_right[loosest] { tied[0] } else { tied[tied.size - 1] }
  "({@parse_tokens(tokens[..at])} {tokens[at]} {@parse_tokens(tokens[at + 1..])})"
}

fn Model.fits(self, example: Example) -> Bool { @parse(example.expression) == example.grouping }

fn probe(first: Name, second: Name) -> Text {
  if first.kind is :prefix {
    "{first.symbol} a {second.symbol} b"
  } else {
    "a {first.symbol} b {second.symbol} c"
  }
}

// A random example with this many operators. Its grouping is one that its parentheses allow.
fn random_example(edit rng: Rng, names: [Name], size: Int) -> Example {
  var example = Example { expression: "x{rng.below(9)}", grouping: "" }
  example.grouping = example.expression
  if size > 0 {
    Name { kind, symbol } = names[rng.below(names.size)]
    left_size = if kind is :prefix { 0 } else { rng.below(size) }
    left = random_example(edit rng, names, left_size)
    right = random_example(edit rng, names, size - 1 - left_size)
    if kind is :prefix {
      example.expression = "{symbol} {right.expression}"
      example.grouping = "({symbol} {right.grouping})"
    } else {
      example.expression = "{left.expression} {symbol} {right.expression}"
      example.grouping = "({left.grouping} {symbol} {right.grouping})"
    }
  }

  if rng.chance(0.15) { example.expression = "( {example.expression} )" }
  example
}

fn check_solution(solution: Solution, language: Language, examples: [Example], fitting: [Model]) {
  for example in examples {
    expect solution.table.parse(example.expression).text() == example.grouping
  }

  used = language.names().filter(name => {
    not language.prefix.is_empty() or examples.any(each => each.expression.contains(name.symbol))
  })

  levels = solution.table.levels
  expect levels.sum(level => level.operators.size) == used.size
  expect used.all(name => solution.table.level_of(name.symbol, name.kind) is not none)
  expect levels.all(level => level.associativity is not :prefix or level.operators.size == 1)

  var open = List<Text>()
  for first in used {
    for second in used.filter(name => name.kind is :binary) {
      text = probe(first, second)
      one_way = fitting[0].parse(text)
      if fitting.any(model => model.parse(text) != one_way) { open.push(text) }
    }
  }

  undecided = solution.undecided()
  expect undecided.map(pair => pair.expression).sorted() == open.sorted()
  expect undecided.all(pair => pair.expression == probe(pair.first_name(), pair.second_name()))
}

fn check_conflict(conflict: Conflict, examples: [Example], models: [Model]) {
  expect not models.any(model => conflict.examples.all(at => model.fits(examples[at])))
  for left_out in conflict.examples {
    expect models.any(
      model => conflict.examples.all(at => at == left_out or model.fits(examples[at]))
    )
  }

  // It speaks of one level exactly if its operators could share one.
  names =
    conflict.cycle.flat_map(each => [each.constraint.first_name(), each.constraint.second_name()])
  expect conflict.text().contains("on one level")
    == models.any(model => Set.of(names.map(name => model.level(name.kind, name.symbol))).size == 1)

  // Each finding really follows from its example.
  for finding in conflict.cycle {
    text = probe(finding.constraint.first_name(), finding.constraint.second_name())
    expect conflict.examples.has(finding.example)
    expect models.all(model => {
      is_left = model.parse(text).starts_with("((")
      is_left == (finding.constraint.direction is :left)
        or not model.fits(examples[finding.example])
    })
  }
}

test "the model has every table" {
  // There are 1, 14, 36 and 24 ways to put four operators on one to four levels.
  expect all_models(languages[0]).size == 1 * 2 + 14 * 4 + 36 * 8 + 24 * 16

  // Prefix levels go anywhere among the levels of three binary operators, or of two.
  expect all_models(languages[1]).size == 1 * 2 * 2 + 6 * 4 * 3 + 6 * 8 * 4
  expect all_models(languages[2]).size == 1 * 2 * (2 + 2 * 3) + 2 * 4 * (3 + 3 * 4)
}

test "the parser agrees with the model's, for every table" {
  set_time_limit(120s)

  var rng = random.new(1)
  for model in all_models(languages[each(0..3)]) {
    names = model.names
    table = model.to_table()
    for size in 0..10 {
      text = random_example(edit rng, names, size).expression
      expect table.parse(text).text() == model.parse(text)
    }
  }
}

test "what a refusal says that the table lacks, it does lack" {
  table = all_models(languages[each(0..3)])[0].to_table()
  symbols = ["+", "-", "*", "^", "or", "not", "--", "*-", "^-"]
  text = "a {symbols[each(0..9)]} {each("", "- ", "not ")}b {symbols[each(0..9)]} c"
  message = table.parse(text).text() catch e { "{e}" }
  lacked = (message.strip_prefix("the table has no ") else return).words().list()

  // A message that names no kind is about both.
  kinds = Kind.all.filter(kind => lacked[0] == kind.name or lacked[0] == "operator")
  symbol = lacked[lacked.size - 4]
  expect not kinds.is_empty()
  for kind in kinds {
    expect (message, table.level_of(symbol, kind)) == (message, none)
  }
}

test "tables, undecided pairs and conflicts agree with trying every table" {
  set_time_limit(120s)

  var rng = random.new(each(0..8)), solved = 0, conflicts_of_several = 0
  language = languages[each(0..3)]
  (models, names) = (all_models(language), language.names())
  for _ in 0..50 {
    // Most examples come from one table, or nearly every set would conflict.
    hidden = models[rng.below(models.size)]
    var examples = List<Example>()
    for _ in 0..rng.between(1, 8) {
      size = rng.between(1, 5)
      var example = random_example(edit rng, names, size)
      if rng.chance(0.6) { example.grouping = hidden.parse(example.expression) }
      examples.push(example)
    }

    match optable.infer(examples, language.lists()) {
      :solved(solution) => {
        check_solution(
          solution,
          language,
          examples,
          models.filter(m => examples.all(each => m.fits(each))),
        )
        solved += 1
      }
      :conflict(conflict) => {
        check_conflict(conflict, examples, models)
        if conflict.examples.size > 1 { conflicts_of_several += 1 }
      }
    }
  }

  expect solved >= 5 and conflicts_of_several >= 5
}

test "trying the undecided expressions one at a time recovers any table" {
  set_time_limit(120s)

  var rng = random.new(1)
  language = languages[each(0..3)]
  for hidden in all_models(language) {
    var examples =
      language.binary.map(op => Example { expression: "a {op} b", grouping: "a {op} b" })
    loop {
      :solved(solution) =
        optable.infer(examples, language.lists()) else panic("the hidden table fits")
      undecided = solution.undecided()
      if undecided.first() is some(pair) {
        expect examples.all(example => example.expression != pair.expression)
        examples.push(Example {
          expression: pair.expression,
          grouping: hidden.parse(pair.expression),
        })
      } else {
        // No expression shows the order of two prefix operators with no binary one between them.
        if language.prefix.size < 2 { expect solution.table == hidden.to_table() }
        for size in 0..10 {
          text = random_example(edit rng, hidden.names, size).expression
          expect solution.table.parse(text).text() == hidden.parse(text)
        }

        break
      }
    }
  }
}

// Up to six examples, most of which come from one table.
fn random_examples(edit rng: Rng, hidden: Model) -> List<Example> {
  List.filled_by(rng.below(7), _ => {
    size = rng.between(1, 4)
    var example = random_example(edit rng, hidden.names, size)
    if rng.chance(0.85) { example.grouping = hidden.parse(example.expression) }
    example
  })
}

// `expected` may be a table of another language.
fn check_guesses(solution: Solution, expected: Model, fitting: [Model]) {
  texts = solution.undecided()
    .filter(
      pair => expected.names.has(pair.first_name()) and expected.names.has(pair.second_name())
    )
    .map(pair => pair.expression)
  kept = texts.filter(text => solution.table.parse(text).text() == expected.parse(text))
  missed = texts.filter(text => not kept.has(text))

  // No table makes the same guesses and one more, so none is missed if a table can make them all.
  for model in fitting {
    if missed.any(text => model.parse(text) == expected.parse(text)) {
      expect kept.any(text => model.parse(text) != expected.parse(text))
    }
  }
}

test "an expected table guides every guess that it can, and changes no other answer" {
  set_time_limit(120s)

  var rng = random.new(each(0..2)), changed = 0, conflicts = 0
  (language, expectations) = (languages[each(0..3)], all_models(languages[each(0..3)]))
  (models, lists) = (all_models(language), language.lists())
  for _ in 0..60 {
    hidden = models[rng.below(models.size)]
    examples = random_examples(edit rng, hidden)
    expected = expectations[rng.below(expectations.size)]
    match (optable.infer(examples, lists), optable.infer(examples, lists, expected.to_table())) {
      (:solved(unguided), :solved(guided)) => {
        fitting = models.filter(model => examples.all(example => model.fits(example)))
        check_solution(guided, language, examples, fitting)
        check_guesses(guided, expected, fitting)
        expect guided.undecided() == unguided.undecided()
        if guided.table != unguided.table { changed += 1 }
      }
      (:conflict(unguided), :conflict(guided)) => {
        expect guided == unguided
        conflicts += 1
      }
      else => panic("only one of them has a conflict")
    }
  }

  expect changed >= 5 and conflicts >= 1
}

test "any table that's expected and fits the examples gives its own parser" {
  set_time_limit(120s)

  var rng = random.new(1)
  language = languages[each(0..3)]
  for hidden in all_models(language) {
    texts = language.binary.map(op => "a {op} b")
      + List.filled_by(rng.below(4), _ => random_example(edit rng, hidden.names, 3).expression)
    examples = texts.map(expression => Example { expression, grouping: hidden.parse(expression) })
    :solved(solution) = optable.infer(examples, language.lists(), hidden.to_table())
      else panic("the hidden table fits")
    if language.prefix.size < 2 { expect solution.table == hidden.to_table() }
    for size in 0..10 {
      text = random_example(edit rng, hidden.names, size).expression
      expect solution.table.parse(text).text() == hidden.parse(text)
    }
  }
}
