// An operator table, and the parser that uses it.

part proofs/precedence

import ./expression { Expression, Operator, SyntaxError, for_cutting, is_operator, permits }
import ./lists { BadTable, Kind, Name, OperatorLists, is_listed, same_operators_make_same_lists }
import ./tree {
  Rank, Span, Tree, has_no_deeper_neighbor, is_joined, is_nested, neighbors_show_respect,
}

// Which way "a + b + c" groups: `left` is "(a + b) + c", and `right` is "a + (b + c)".
pub type Direction = left | right

// A level has binary operators that group to the left or to the right, or else prefix operators.
pub type Associativity = left | right | prefix

// Operators that bind equally tightly.
pub data Level { associativity: Associativity, operators: List<Text> }

internal fn Level.kind(self) -> Kind {
  if @associativity is :prefix { :prefix } else { :binary }
}

internal fn Level.name_of(self, symbol: Str) -> Name { Name { kind: @kind(), symbol } }

// The associativity of a level of binary operators.
internal fn associativity_of(direction: Direction) -> Associativity {
  if direction is :left { :left } else { :right }
}

// The levels go from the loosest to the tightest.
pub type Table {
  pub readonly levels: List<Level>,
  level_numbers: Map<Name, Size>,
  // The same operators, which text is read by.
  lists: OperatorLists,
}
  // The parser goes by exactly the levels that a caller sees.
  claim every name, number in @level_numbers { number < @levels.size and @levels[number].has(name) }

  claim every number, level in @levels {
    every symbol in level.operators { @level_numbers.get(level.name_of(symbol)) == number }
  }

  claim every name: Name { @lists.has(name) == @level_numbers.has(name) }

Table is Equal

// Makes a table from its levels, loosest first. A spelling may be on a binary and a prefix level.
pub fn Table.new(take levels: List<Level>) -> Table fails BadTable {
  claim if succeeds { result.levels == old levels }
  claim if succeeds {
    every level in old levels {
      every symbol in level.operators { is_operator(symbol) }
    }
  }

  claim if succeeds {
    every name: Name { times_listed(old levels, name) <= 1 }
  }

  claim if fails BadTable(problem) {
    match problem {
      :not_an_operator(symbol) => not is_operator(symbol)
        and any level in old levels { level.operators.has(symbol) }
      :listed_twice(symbol) => times_listed(old levels, Name { kind: :binary, symbol }) > 1
        or times_listed(old levels, Name { kind: :prefix, symbol }) > 1
    }
  }

  var level_numbers = Map<Name, Size>()
  level_numbers.reserve(levels.sum(level => level.operators.size))
  for number, level in levels {
    invariant every each: Name {
      times_listed(levels[..number], each) == if level_numbers.has(each) { 1 } else { 0 }
    }

    invariant every done in levels[..number] {
      every symbol in done.operators { is_operator(symbol) }
    }

    for at, symbol in level.operators {
      invariant every done in level.operators[..at] { is_operator(done) }
      invariant every each: Name {
        times_listed(levels[..number], each)
            + level.operators[..at].count(other => level.name_of(other) == each)
          == if level_numbers.has(each) { 1 } else { 0 }
      }

      if not is_operator(symbol) { fail :not_an_operator(symbol) }
      name = level.name_of(symbol)
      if level_numbers.has(name) {
        prove times_listed(levels, name) > 1
        fail :listed_twice(symbol)
      }

      level_numbers[name] = number
    }
  }

  lists = OperatorLists.of_keys(level_numbers)
  Table { levels, level_numbers, lists }
}

// The operator's index in `levels`, so that a higher number binds more tightly.
pub fn Table.level_of(self, operator: Str, kind: Kind = :binary) -> Size? {
  claim if result is some(number) { number < @levels.size }
  claim every number, level in @levels {
    (result == number)
      == (level.kind() == kind and level.operators.any(symbol => symbol == operator))
  }

  @level_number(Name { kind, symbol: operator })
}

internal fn Table.level_number(self, name: Name) -> Size? {
  claim if result is some(number) { number < @levels.size }
  claim every number, level in @levels { (result == number) == level.has(name) }

  try @level_numbers.get(name)
}

// The operators, from the loosest to the tightest.
internal fn Table.names(self) -> List<Name> {
  claim every name: Name { result.has(name) == @has(name) }

  @level_numbers.keys()
}

// Groups an expression by its own parentheses, and then by this table.
pub fn Table.parse(self, text: Str) -> Tree fails SyntaxError {
  claim never panics
  claim terminates
  claim if @read(text) returns expression { succeeds and @gives(expression, result) }
  claim if succeeds { @read(text) returns _ }

  claim if succeeds {
    every name in result.operators { @has(name) }
  }

  // Nothing is lost or moved, and no table overrides the text's parentheses.
  claim if succeeds and @read(text) returns expression { result.respects(expression) }

  expression = @read(text)
  spec as_read = expression
  operators = expression.operators
  tree = Tree.of(expression.operands, operators, @ranks(operators))

  // The ranks put each operator in order with its neighbors, and the rest follows from that.
  prove every at, span in tree.spans { @keeps_together(operators, at, span) }
  proof neighbors_are_enough(self, as_read, tree)
  proof keeps_the_parentheses(self, as_read, tree)
  tree
}

// Reads the text as the table's lists do. The map is only a quicker way to look an operator up.
internal fn Table.read(self, text: Str) -> Expression fails SyntaxError {
  claim if succeeds {
    Expression.read(text, @lists) returns _ and @knows(result.operators)
  }

  claim if Expression.read(text, @lists) returns listed { succeeds and identical(result, listed) }

  Expression.read_known(text, @lists, name => @level_numbers.has(name))
}

fn Table.ranks(self, operators: [Operator]) -> List<Rank> {
  proved require @knows(operators)
  claim result.size == operators.size
  claim every j in 0..operators.size {
    every i in 0..j {
      (operators[j].name.kind is :binary and result[i] >= result[j])
        == @goes_first(operators[i], operators[j])
    }
  }

  var ranks = List<Rank>()
  for at, operator in operators {
    invariant every i in 0..at {
      @has(operators[i].name) and ranks[i] == @rank(operators[i], i)
    }

    ranks.push(@rank(operator, at))
  }

  ranks
}

// On a level that associates to the right, a later position ranks higher.
fn Table.rank(self, operator: Operator, position: Size) -> Rank {
  proved require @has(operator.name)

  level = @level_numbers[operator.name]
  tiebreak = if @levels[level].associativity is :right { position } else { 0 }
  Rank { depth: operator.depth, level, tiebreak }
}

Table is Shown {
  // A line for each level, loosest first, such as "left  + -" or "prefix -".
  fn text(self) -> Text {
    lines =
      @levels.map(level => "{level.associativity.name.pad_end(5)} {level.operators.join(" ")}")
    lines.join("\n")
  }
}

// What a table means, for the claims.

internal spec fn Level.has(self, name: Name) -> Bool {
  @kind() == name.kind and @operators.has(name.symbol)
}

spec fn times_listed(levels: [Level], name: Name) -> Int {
  levels.sum(level => level.operators.count(each => level.name_of(each) == name))
}

pub spec fn Table.has(self, operator: Name) -> Bool { @level_number(operator) is not none }

// The operator's level as a plain number, which is -1 if the table lacks it.
internal spec fn Table.height(self, operator: Name) -> Int { @level_number(operator) else -1 }

// Whether it has all the other table's operators.
pub spec fn Table.covers(self, other: Table) -> Bool {
  every name: Name {
    if other.has(name) { @has(name) }
  }
}

// Whether it has exactly the listed operators, or if there are no lists, no prefix operator.
pub spec fn Table.suits(self, lists: OperatorLists?) -> Bool {
  every name: Name {
    if @has(name) { permits(lists, name) } else { not is_listed(lists, name) }
  }
}

internal spec fn Table.knows(self, operators: [Operator]) -> Bool {
  every operator in operators { @has(operator.name) }
}

// Which way "a FIRST b SECOND c" groups, or "FIRST a SECOND b" if the first is a prefix operator.
// It's none if the table lacks one of them, or the second isn't binary.
pub spec fn Table.direction(self, first: Name, second: Name) -> Direction? {
  (left, right) = (try @level_number(first), try @level_number(second))
  if second.kind is :prefix { return none }
  if left > right or (left == right and @levels[left].associativity is :left) {
    :left
  } else {
    :right
  }
}

// Whether an operator is applied before one that's further right, if they compete for an operand.
// A prefix operator never competes for what's on its left.
internal spec fn Table.goes_first(self, first: Operator, second: Operator) -> Bool {
  second.name.kind is :binary
    and if first.depth == second.depth {
      @direction(first.name, second.name) == :left
    } else {
      first.depth > second.depth
    }
}

// Whether this is the expression's tree. Each operator is applied after all the others in its
// group, and before the ones just outside it. Its group only has one that it would go before if a
// later prefix operator has taken that in.
internal spec fn Table.gives(self, expression: Expression, tree: Tree) -> Bool {
  operators = expression.operators
  @knows(operators) and tree.has_tokens_of(expression) and every at, span in tree.spans {
    (every i in span.first..at { @goes_first(operators[i], operators[at]) })
      and (every i in at + 1..span.last {
        not @goes_first(operators[at], operators[i]) or is_taken_in(operators, tree.spans, at, i)
      })
      and @keeps_together(operators, at, span)
  }
}

// Whether operator i is in the group of a prefix operator that comes after operator `at`.
spec fn is_taken_in(operators: [Operator], spans: [Span], at: Int, i: Int) -> Bool {
  0 <= at and i <= spans.size == operators.size and any between in at + 1..i {
    operators[between].name.kind is :prefix and spans[between].last > i
  }
}

// Whether an operator is applied before the ones just outside its group.
internal spec fn Table.keeps_together(self, operators: [Operator], at: Int, span: Span) -> Bool {
  (span.first == 0 or not @goes_first(operators[span.first - 1], operators[at]))
    and (span.last == operators.size or @goes_first(operators[at], operators[span.last]))
}
