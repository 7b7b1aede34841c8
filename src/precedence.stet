// An operator table, and the parser that uses it.

part proofs/precedence

import ./expression { Expression, Operator, SyntaxError, is_operator }
import ./lists { BadTable }
import ./tree { Rank, Span, Tree, is_nested }

// Which way "a + b + c" groups: `left` is "(a + b) + c", and `right` is "a + (b + c)".
pub type Direction = left | right

// Operators that bind equally tightly.
pub data Level { associativity: Direction, operators: List<Text> }

// The levels go from the loosest to the tightest.
pub type Table { pub readonly levels: List<Level>, level_numbers: Map<Text, Size> }
  // The parser goes by exactly the levels that a caller sees.
  claim every symbol, number in @level_numbers {
    number < @levels.size and @levels[number].operators.has(symbol)
  }

  claim every number, level in @levels {
    every symbol in level.operators { @level_numbers.get(symbol) == number }
  }

Table is Equal

// Makes a table from its levels, loosest first.
pub fn Table.new(take levels: List<Level>) -> Table fails BadTable {
  claim if succeeds { result.levels == old levels }
  claim if succeeds {
    every level in old levels {
      every symbol in level.operators { is_operator(symbol) }
    }
  }

  claim if succeeds {
    every symbol: Text { times_listed(old levels, symbol) <= 1 }
  }

  claim if fails BadTable(problem) {
    match problem {
      :not_an_operator(symbol) => not is_operator(symbol)
        and any level in old levels { level.operators.has(symbol) }
      :listed_twice(symbol) => times_listed(old levels, symbol) > 1
    }
  }

  var level_numbers = Map<Text, Size>()
  for number, level in levels {
    invariant every each: Text {
      times_listed(levels[..number], each) == if level_numbers.has(each) { 1 } else { 0 }
    }

    for at, symbol in level.operators {
      invariant every each: Text {
        times_listed(levels[..number], each) + level.operators[..at].count(other => other == each)
          == if level_numbers.has(each) { 1 } else { 0 }
      }

      if not is_operator(symbol) { fail :not_an_operator(symbol) }
      if level_numbers.has(symbol) { fail :listed_twice(symbol) }
      level_numbers[symbol] = number
    }
  }

  Table { levels, level_numbers }
}

// The operator's index in `levels`, so that a higher number binds more tightly.
pub fn Table.level_of(self, operator: Str) -> Size? {
  claim if result is some(number) { number < @levels.size }
  claim every number, level in @levels {
    (result == number) == level.operators.any(symbol => symbol == operator)
  }

  try @level_numbers.get(operator)
}

// Groups an expression by its own parentheses, and then by this table.
pub fn Table.parse(self, text: Str) -> Tree fails SyntaxError {
  claim never panics
  claim terminates
  claim if Expression.read(text) returns expression {
    if @knows(expression.operators) { succeeds and @gives(expression, result) } else { fails }
  }

  claim if Expression.read(text) fails { fails }

  // Nothing is lost or moved, and no table overrides the text's parentheses.
  claim if succeeds and Expression.read(text) returns expression { result.respects(expression) }

  expression = Expression.read(text)
  Tree.of(expression, @ranks(expression.operators))
}

fn Table.ranks(self, operators: [Operator]) -> List<Rank> fails SyntaxError {
  claim succeeds == @knows(operators)
  claim if succeeds { result.size == operators.size }
  claim if succeeds {
    every j in 0..operators.size {
      every i in 0..j {
        (result[i] >= result[j]) == @goes_first(operators[i], operators[j])
      }
    }
  }

  var ranks = List<Rank>()
  for at, operator in operators {
    invariant every i in 0..at {
      @has(operators[i].name.symbol) and ranks[i] == @rank(operators[i], i)
    }

    ranks.push(@rank(operator, at))
  }

  ranks
}

// On a level that associates to the right, a later position ranks higher.
fn Table.rank(self, operator: Operator, position: Size) -> Rank fails SyntaxError {
  level = @level_of(operator.name.symbol) else fail operator.unknown()
  tiebreak = if @levels[level].associativity is :right { position } else { 0 }
  Rank { depth: operator.depth, level, tiebreak }
}

Table is Shown {
  // A line for each level, loosest first, such as "left  + -".
  fn text(self) -> Text {
    lines =
      @levels.map(level => "{level.associativity.name.pad_end(5)} {level.operators.join(" ")}")
    lines.join("\n")
  }
}

// What a table means, for the claims.

spec fn times_listed(levels: [Level], symbol: Str) -> Int {
  levels.sum(level => level.operators.count(each => each == symbol))
}

pub spec fn Table.has(self, operator: Str) -> Bool { @level_of(operator) is not none }

// The operator's level as a plain number, which is -1 if the table lacks it.
internal spec fn Table.height(self, operator: Str) -> Int { @level_of(operator) else -1 }

// Whether it has all the other table's operators.
pub spec fn Table.covers(self, other: Table) -> Bool {
  every symbol: Text {
    if other.has(symbol) { @has(symbol) }
  }
}

internal spec fn Table.knows(self, operators: [Operator]) -> Bool {
  every operator in operators { @has(operator.name.symbol) }
}

// Which way "a FIRST b SECOND c" groups, or none if the table lacks one of them.
pub spec fn Table.direction(self, first: Str, second: Str) -> Direction? {
  (left, right) = (try @level_of(first), try @level_of(second))
  if left == right { @levels[left].associativity } else if left > right { :left } else { :right }
}

// Whether an operator is applied before one that's further right, if they compete for an operand.
internal spec fn Table.goes_first(self, first: Operator, second: Operator) -> Bool {
  if first.depth == second.depth {
    @direction(first.name.symbol, second.name.symbol) == :left
  } else {
    first.depth > second.depth
  }
}

// Whether this is the expression's tree. Each operator is applied after all the others in its
// group, and before the ones just outside it.
internal spec fn Table.gives(self, expression: Expression, tree: Tree) -> Bool {
  operators = expression.operators
  @knows(operators) and tree.has_tokens_of(expression) and every at, span in tree.spans {
    (every i in span.first..at { @goes_first(operators[i], operators[at]) })
      and (every i in at + 1..span.last { not @goes_first(operators[at], operators[i]) })
      and @keeps_together(operators, at, span)
  }
}

// Whether an operator is applied before the ones just outside its group.
internal spec fn Table.keeps_together(self, operators: [Operator], at: Int, span: Span) -> Bool {
  (span.first == 0 or not @goes_first(operators[span.first - 1], operators[at]))
    and (span.last == operators.size or @goes_first(operators[at], operators[span.last]))
}
