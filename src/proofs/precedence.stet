// What a table means, for the claims, and then the lemmas about that.

part of precedence

import ../expression { for_cutting, permits }
import ../lists { is_listed, same_operators_make_same_lists }
import ../tree { Span, has_no_deeper_neighbor, is_joined, is_nested, neighbors_show_respect }

internal spec fn Level.has(self, name: Name) -> Bool {
  @kind() == name.kind and @operators.has(name.symbol)
}

spec fn times_listed(levels: [Level], name: Name) -> Int {
  levels.sum(level => level.operators.count(each => level.name_of(each) == name))
}

pub spec fn Table.has(self, operator: Name) -> Bool { @level_number(operator) is not none }

// The operator's level as a plain number, which is -1 if the table lacks it.
internal spec fn Table.height(self, operator: Name) -> Int { @level_number(operator) else -1 }

// Whether it has all the other table's operators.
pub spec fn Table.covers(self, other: Table) -> Bool {
  every name: Name {
    if other.has(name) { @has(name) }
  }
}

// Whether it has exactly the listed operators, or if there are no lists, no prefix operator.
pub spec fn Table.suits(self, lists: OperatorLists?) -> Bool {
  every name: Name {
    if @has(name) { permits(lists, name) } else { not is_listed(lists, name) }
  }
}

internal spec fn Table.knows(self, operators: [Operator]) -> Bool {
  every operator in operators { @has(operator.name) }
}

// Which way "a FIRST b SECOND c" groups, or "FIRST a SECOND b" if the first is a prefix operator.
// It's none if the table lacks one of them, or the second isn't binary.
pub spec fn Table.direction(self, first: Name, second: Name) -> Direction? {
  (left, right) = (try @level_number(first), try @level_number(second))
  if second.kind is :prefix { return none }
  if left > right or (left == right and @levels[left].associativity is :left) {
    :left
  } else {
    :right
  }
}

// Whether an operator is applied before one that's further right, if they compete for an operand.
// A prefix operator never competes for what's on its left.
internal spec fn Table.goes_first(self, first: Operator, second: Operator) -> Bool {
  second.name.kind is :binary
    and if first.depth == second.depth {
      @direction(first.name, second.name) == :left
    } else {
      first.depth > second.depth
    }
}

// Whether this is the expression's tree. Each operator is applied after all the others in its
// group, and before the ones just outside it. Its group only has one that it would go before if a
// later prefix operator has taken that in.
internal spec fn Table.gives(self, expression: Expression, tree: Tree) -> Bool {
  operators = expression.operators
  @knows(operators) and tree.has_tokens_of(expression) and every at, span in tree.spans {
    (every i in span.first..at { @goes_first(operators[i], operators[at]) })
      and (every i in at + 1..span.last {
        not @goes_first(operators[at], operators[i]) or is_taken_in(operators, tree.spans, at, i)
      })
      and @keeps_together(operators, at, span)
  }
}

// Whether operator i is in the group of a prefix operator that comes after operator `at`.
spec fn is_taken_in(operators: [Operator], spans: [Span], at: Int, i: Int) -> Bool {
  0 <= at and i <= spans.size == operators.size and any between in at + 1..i {
    operators[between].name.kind is :prefix and spans[between].last > i
  }
}

// Whether an operator is applied before the ones just outside its group.
internal spec fn Table.keeps_together(self, operators: [Operator], at: Int, span: Span) -> Bool {
  (span.first == 0 or not @goes_first(operators[span.first - 1], operators[at]))
    and (span.last == operators.size or @goes_first(operators[at], operators[span.last]))
}

// Comparing each operator with its group's two neighbors settles the whole tree. That's why an
// example needs only two constraints for each operator.
internal proof fn neighbors_are_enough(table: Table, expression: Expression, tree: Tree) {
  require table.knows(expression.operators), tree.has_tokens_of(expression)
  require every at, span in tree.spans { table.keeps_together(expression.operators, at, span) }
  claim table.gives(expression, tree)

  operators = expression.operators
  prove every at, span in tree.spans {
    every i in span.first..at { table.goes_first(operators[i], operators[at]) }
  } by {
    left_side_goes_first(table, operators, tree.spans, at, i)
  }

  prove every at, span in tree.spans {
    every i in at + 1..span.last {
      not table.goes_first(operators[at], operators[i]) or is_taken_in(operators, tree.spans, at, i)
    }
  } by {
    right_side_goes_first(table, operators, tree.spans, at, i)
  }
}

proof fn left_side_goes_first(table: Table, operators: [Operator], spans: [Span], at: Int, i: Int) {
  require spans.size == operators.size, is_nested(spans), table.knows(operators)
  require every k, span in spans { table.keeps_together(operators, k, span) }
  require 0 <= at < spans.size, spans[at].first <= i < at
  decreases at - i
  claim table.goes_first(operators[i], operators[at])

  if spans[i].last < at {
    left_side_goes_first(table, operators, spans, at, spans[i].last)
  }
}

proof fn right_side_goes_first(
  table: Table,
  operators: [Operator],
  spans: [Span],
  at: Int,
  i: Int,
) {
  require spans.size == operators.size, is_nested(spans), table.knows(operators)
  require every k, span in spans { table.keeps_together(operators, k, span) }
  require every k, span in spans { operators[k].name.kind is :binary or span.first == k }
  require is_joined(spans)
  require 0 <= at < spans.size, at < i < spans[at].last
  decreases i - at
  claim not table.goes_first(operators[at], operators[i]) or is_taken_in(operators, spans, at, i)

  if spans[i].first - 1 > at {
    right_side_goes_first(table, operators, spans, at, spans[i].first - 1)
  }
}

// Parentheses come before the table, so no table's tree breaks them up.
proof fn keeps_the_parentheses(table: Table, expression: Expression, tree: Tree) {
  require table.gives(expression, tree)
  claim tree.respects(expression)

  neighbors_show_respect(tree, expression)
}

// A table that suits the lists parses the expression that they read.
pub proof fn reads_as_the_lists_do(table: Table, lists: OperatorLists?, text: Str) {
  require table.suits(lists)
  claim if Expression.read(text, lists) returns expression and table.knows(expression.operators) {
    not (table.parse(text) fails)
  }

  claim if table.parse(text) returns tree {
    Expression.read(text, lists) returns expression
      and table.gives(expression, tree)
      and tree.respects(expression)
  }

  cuts_as_the_lists_do(table, lists)
}

proof fn cuts_as_the_lists_do(table: Table, lists: OperatorLists?) {
  require table.suits(lists)
  claim identical(for_cutting(table.lists), for_cutting(lists))

  if lists is some(listed) {
    same_operators_make_same_lists(table.lists, listed)
  } else if table.lists.prefix.first() is some(symbol) {
    prove table.has(Name { kind: :prefix, symbol })
  }
}

// An expression has only one tree. Two groups of one operator can't begin in different places, and
// where they all begin says where they end.
internal proof fn gives_one_tree(table: Table, expression: Expression, tree: Tree, other: Tree) {
  require table.gives(expression, tree), table.gives(expression, other)
  claim tree == other

  prove every at, span in tree.spans { span.first == other.spans[at].first }
}

// How a table groups each pair of operators is all that its parser goes by.
pub proof fn pairs_decide_the_parser(table: Table, other: Table, lists: OperatorLists?, text: Str) {
  require other.covers(table), table.suits(lists), other.suits(lists)
  require every first: Name {
    every second: Name {
      if table.has(first) and table.has(second) and second.kind is :binary {
        other.direction(first, second) == table.direction(first, second)
      }
    }
  }

  claim if table.parse(text) returns tree {
    not (other.parse(text) fails) and if other.parse(text) returns other_tree { other_tree == tree }
  }

  cuts_as_the_lists_do(table, lists)
  cuts_as_the_lists_do(other, lists)
  if table.parse(text) returns tree and table.read(text) returns expression {
    prove other.gives(expression, tree)
    if other.parse(text) returns other_tree { gives_one_tree(other, expression, tree, other_tree) }
  }
}

// Two tables with the same levels accept the same texts, and parse them into the same trees.
pub proof fn the_levels_are_all_that_counts(table: Table, other: Table, text: Str) {
  require table.levels == other.levels
  claim if table.parse(text) returns tree {
    not (other.parse(text) fails) and if other.parse(text) returns other_tree { other_tree == tree }
  }

  prove every name: Name { table.level_number(name) == other.level_number(name) }

  pairs_decide_the_parser(table, other, table.lists, text)
}

// The table that has the operators of level i on level `places[i]` instead, and a level for each of
// `associativities`. Only proofs call it, to show that a table exists, but a spec can't build a
// Map.
internal fn Table.rearranged(self, places: [Int], associativities: [Associativity]) -> Table {
  require places.size == @levels.size, associativities.size <= 1 << 40
  require every place in places { 0 <= place < associativities.size }
  proved require every name: Name {
    if @level_number(name) is some(number) {
      (associativities[places[number]] is :prefix) == (name.kind is :prefix)
    }
  }

  claim never panics
  claim terminates
  claim result.levels.size == associativities.size
  claim every number, level in result.levels { level.associativity == associativities[number] }
  claim every name: Name {
    result.height(name) == if @level_number(name) is some(number) { places[number] } else { -1 }
  }

  names = @level_numbers.keys()
  var level_numbers = Map<Name, Size>()
  for at, name in names {
    invariant level_numbers.size <= at
    invariant every key, number in level_numbers {
      @level_number(key) is some(was) and number == places[was]
    }

    invariant every i in 0..at { level_numbers.has(names[i]) }

    level_numbers[name] = places[@level_numbers[name]]
  }

  levels = List.filled_by(associativities.size, number => Level {
    associativity: associativities[number],
    operators: names.filter(name => level_numbers.get(name) == number).map(name => name.symbol),
  })

  Table { levels, level_numbers, lists: @lists }
}
