// An operator table, and the parser that uses it.

import ./expression { Expression, Operator, SyntaxError, is_operator }
import ./tree { Rank, Tree }

// Which way "a + b + c" groups: `left` is "(a + b) + c", and `right` is "a + (b + c)".
pub type Direction = left | right

// Operators that bind equally tightly.
pub data Level { associativity: Direction, operators: List<Text> }

// The levels go from the loosest to the tightest.
pub type Table { pub readonly levels: List<Level>, level_numbers: Map<Text, Size> }

Table is Equal

pub type BadTable = not_an_operator(Text) | listed_twice(Text)

BadTable is Shown {
  fn text(self) -> Text {
    match self {
      :not_an_operator(symbol) => "\"{symbol}\" isn't one word or one run of symbols"
      :listed_twice(symbol) => "the operator {symbol} is listed twice"
    }
  }
}

// Makes a table from its levels, loosest first.
pub fn Table.new(take levels: List<Level>) -> Table fails BadTable {
  var level_numbers = Map<Text, Size>()
  for number, level in levels {
    for symbol in level.operators {
      if not is_operator(symbol) { fail :not_an_operator(symbol) }
      if level_numbers.has(symbol) { fail :listed_twice(symbol) }
      level_numbers[symbol] = number
    }
  }

  Table { levels, level_numbers }
}

// The operator's index in `levels`, so that a higher number binds more tightly.
pub fn Table.level_of(self, operator: Str) -> Size? { try @level_numbers.get(operator) }

// Groups an expression by its own parentheses, and then by this table.
pub fn Table.parse(self, text: Str) -> Tree fails SyntaxError {
  expression = Expression.read(text)
  var ranks = List<Rank>()
  for at, operator in expression.operators { ranks.push(@rank(operator, at)) }
  Tree.of(expression, ranks)
}

// On a level that associates to the right, a later position ranks higher.
fn Table.rank(self, operator: Operator, position: Size) -> Rank fails SyntaxError {
  level = @level_of(operator.symbol)
    else fail SyntaxError { offset: operator.offset, reason: :unknown_operator(operator.symbol) }

  tiebreak = if @levels[level].associativity is :right { position } else { 0 }
  Rank { depth: operator.depth, level, tiebreak }
}

Table is Shown {
  // A line for each level, loosest first, such as "left  + -".
  fn text(self) -> Text {
    lines =
      @levels.map(level => "{level.associativity.name.pad_end(5)} {level.operators.join(" ")}")
    lines.join("\n")
  }
}
