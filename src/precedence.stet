// An operator table, and the parser that uses it.

part proofs/precedence

import ./expression { Expression, Operator, SyntaxError, is_operator }
import ./lists { BadTable, Kind, Name, OperatorLists }
import ./tree { Rank, Tree }

// Which way "a + b + c" groups: `left` is "(a + b) + c", and `right` is "a + (b + c)".
pub type Direction = left | right

// A level has binary operators that group to the left or to the right, or else prefix operators.
pub type Associativity = left | right | prefix

// Operators that bind equally tightly.
pub data Level { associativity: Associativity, operators: List<Text> }

internal fn Level.kind(self) -> Kind {
  if @associativity is :prefix { :prefix } else { :binary }
}

internal fn Level.name_of(self, symbol: Str) -> Name { Name { kind: @kind(), symbol } }

// The associativity of a level of binary operators.
internal fn associativity_of(direction: Direction) -> Associativity {
  if direction is :left { :left } else { :right }
}

// The levels go from the loosest to the tightest.
pub type Table {
  pub readonly levels: List<Level>,
  level_numbers: Map<Name, Size>,
  // The same operators, which text is read by.
  lists: OperatorLists,
}
  // The parser goes by exactly the levels that a caller sees.
  claim every name, number in @level_numbers { number < @levels.size and @levels[number].has(name) }

  claim every number, level in @levels {
    every symbol in level.operators { @level_numbers.get(level.name_of(symbol)) == number }
  }

  claim every name: Name { @lists.has(name) == @level_numbers.has(name) }

Table is Equal

// Makes a table from its levels, loosest first. A spelling may be on a binary and a prefix level.
pub fn Table.new(take levels: List<Level>) -> Table fails BadTable {
  claim if succeeds { result.levels == old levels }
  claim if succeeds {
    every level in old levels {
      every symbol in level.operators { is_operator(symbol) }
    }
  }

  claim if succeeds {
    every name: Name { times_listed(old levels, name) <= 1 }
  }

  claim if fails BadTable(problem) {
    match problem {
      :not_an_operator(symbol) => not is_operator(symbol)
        and any level in old levels { level.operators.has(symbol) }
      :listed_twice(symbol) => times_listed(old levels, Name { kind: :binary, symbol }) > 1
        or times_listed(old levels, Name { kind: :prefix, symbol }) > 1
    }
  }

  var level_numbers = Map<Name, Size>()
  level_numbers.reserve(levels.sum(level => level.operators.size))
  for number, level in levels {
    invariant every each: Name {
      times_listed(levels[..number], each) == if level_numbers.has(each) { 1 } else { 0 }
    }

    invariant every done in levels[..number] {
      every symbol in done.operators { is_operator(symbol) }
    }

    for at, symbol in level.operators {
      invariant every done in level.operators[..at] { is_operator(done) }
      invariant every each: Name {
        times_listed(levels[..number], each)
            + level.operators[..at].count(other => level.name_of(other) == each)
          == if level_numbers.has(each) { 1 } else { 0 }
      }

      if not is_operator(symbol) { fail :not_an_operator(symbol) }
      name = level.name_of(symbol)
      if level_numbers.has(name) {
        prove times_listed(levels, name) > 1
        fail :listed_twice(symbol)
      }

      level_numbers[name] = number
    }
  }

  lists = OperatorLists.of_keys(level_numbers)
  Table { levels, level_numbers, lists }
}

// The operator's index in `levels`, so that a higher number binds more tightly.
pub fn Table.level_of(self, operator: Str, kind: Kind = :binary) -> Size? {
  claim if result is some(number) { number < @levels.size }
  claim every number, level in @levels {
    (result == number)
      == (level.kind() == kind and level.operators.any(symbol => symbol == operator))
  }

  @level_number(Name { kind, symbol: operator })
}

internal fn Table.level_number(self, name: Name) -> Size? {
  claim if result is some(number) { number < @levels.size }
  claim every number, level in @levels { (result == number) == level.has(name) }

  try @level_numbers.get(name)
}

// The operators, from the loosest to the tightest.
internal fn Table.names(self) -> List<Name> {
  claim every name: Name { result.has(name) == @has(name) }

  @level_numbers.keys()
}

// Groups an expression by its own parentheses, and then by this table.
pub fn Table.parse(self, text: Str) -> Tree fails SyntaxError {
  claim never panics
  claim terminates
  claim if @read(text) returns expression { succeeds and @gives(expression, result) }
  claim if succeeds { @read(text) returns _ }

  claim if succeeds {
    every name in result.operators { @has(name) }
  }

  // Nothing is lost or moved, and no table overrides the text's parentheses.
  claim if succeeds and @read(text) returns expression { result.respects(expression) }

  expression = @read(text)
  spec as_read = expression
  operators = expression.operators
  tree = Tree.of(expression.operands, operators, @ranks(operators))

  // The ranks put each operator in order with its neighbors, and the rest follows from that.
  prove every at, span in tree.spans { @keeps_together(operators, at, span) }
  proof neighbors_are_enough(self, as_read, tree)
  proof keeps_the_parentheses(self, as_read, tree)
  tree
}

// Reads the text as the table's lists do. The map is only a quicker way to look an operator up.
internal fn Table.read(self, text: Str) -> Expression fails SyntaxError {
  claim if succeeds {
    Expression.read(text, @lists) returns _ and @knows(result.operators)
  }

  claim if Expression.read(text, @lists) returns listed { succeeds and identical(result, listed) }

  Expression.read_known(text, @lists, name => @level_numbers.has(name))
}

fn Table.ranks(self, operators: [Operator]) -> List<Rank> {
  proved require @knows(operators)
  claim result.size == operators.size
  claim every j in 0..operators.size {
    every i in 0..j {
      (operators[j].name.kind is :binary and result[i] >= result[j])
        == @goes_first(operators[i], operators[j])
    }
  }

  var ranks = List<Rank>()
  for at, operator in operators {
    invariant every i in 0..at {
      @has(operators[i].name) and ranks[i] == @rank(operators[i], i)
    }

    ranks.push(@rank(operator, at))
  }

  ranks
}

// On a level that associates to the right, a later position ranks higher.
fn Table.rank(self, operator: Operator, position: Size) -> Rank {
  proved require @has(operator.name)

  level = @level_numbers[operator.name]
  tiebreak = if @levels[level].associativity is :right { position } else { 0 }
  Rank { depth: operator.depth, level, tiebreak }
}

Table is Shown {
  // A line for each level, loosest first, such as "left  + -" or "prefix -".
  fn text(self) -> Text {
    lines =
      @levels.map(level => "{level.associativity.name.pad_end(5)} {level.operators.join(" ")}")
    lines.join("\n")
  }
}
