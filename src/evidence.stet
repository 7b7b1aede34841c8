// Turns an example into the constraints that it puts on a table.

part proofs/evidence

import ./expression { Expression, Operator, SyntaxError, has_no_prefix_after_group, permits }
import ./lists { Kind, Name, OperatorLists }
import ./precedence { Direction, Table, neighbors_are_enough }
import ./tree { Span, Tree, has_no_deeper_neighbor, is_joined, is_nested, neighbors_show_respect }

// An expression, and the fully parenthesized form that the old system gives it.
pub data Example { expression: Text, grouping: Text }

// Says that "a FIRST b SECOND c" groups in this direction. So the operator on that side either
// binds more tightly than the other, or shares a level with it that associates that way. If the
// first is a prefix operator, it's about "FIRST a SECOND b". The second is always binary.
pub data Constraint { first: Text, first_kind: Kind = :binary, second: Text, direction: Direction }

pub fn Constraint.first_name(self) -> Name { Name { kind: @first_kind, symbol: @first } }
pub fn Constraint.second_name(self) -> Name { Name { kind: :binary, symbol: @second } }

// The operator that's applied first, which is at least as tight as the other.
internal fn Constraint.earlier(self) -> Name {
  if @direction is :left { @first_name() } else { @second_name() }
}

internal fn Constraint.later(self) -> Name {
  if @direction is :left { @second_name() } else { @first_name() }
}

Constraint is Shown {
  fn text(self) -> Text {
    start: Text = if @first_kind is :prefix { @first } else { "_ {@first}" }
    match @direction {
      :left => "({start} _) {@second} _"
      :right => "{start} (_ {@second} _)"
    }
  }
}

// All that one example asks of a table. The table parses it into its grouping exactly if it has
// these operators and meets these constraints.
pub data Evidence { operators: Set<Name>, constraints: Set<Constraint> }

// A constraint, with the index of an example that it comes from.
pub data Finding { example: Size, constraint: Constraint }

// What's wrong with an example, whatever the table.
pub type Flaw =
  | in_expression(SyntaxError)
  | in_grouping(SyntaxError)
  | different_tokens
  | breaks_parentheses

Flaw is Shown {
  fn text(self) -> Text {
    match self {
      :in_expression(error) => "in its expression, {error}"
      :in_grouping(error) => "in its grouping, {error}"
      :different_tokens => "its grouping doesn't have the expression's operands and operators"
      :breaks_parentheses => "its grouping breaks up parentheses that the expression has"
    }
  }
}

pub fn Evidence.of(example: Example, lists: OperatorLists? = none) -> Evidence fails Flaw {
  claim never panics
  claim terminates
  claim succeeds == is_usable(example, lists)
  claim if succeeds {
    every table: Table { result.allows(table) == fits(table, example, lists) }
  }

  claim if succeeds {
    every name in result.operators { permits(lists, name) }
  }

  claim if succeeds {
    every constraint in result.constraints {
      permits(lists, constraint.first_name()) and permits(lists, constraint.second_name())
    }
  }

  expression = Expression.read(example.expression, lists) catch e { fail :in_expression(e) }
  tree = Tree.read(example.grouping, lists) catch e { fail :in_grouping(e) }
  operators = expression.operators
  if tree.operands != expression.operands or tree.operators != operators.map(each => each.name) {
    fail :different_tokens
  }

  proof neighbors_show_respect(tree, expression)
  evidence = Evidence {
    operators: Set.of(tree.operators),
    constraints: constraints_of(operators, tree.spans),
  }

  prove every table: Table { evidence.allows(table) == table.gives(expression, tree) } by {
    if table.knows(operators)
        and (every at, span in tree.spans { table.keeps_together(operators, at, span) }) {
      neighbors_are_enough(table, expression, tree)
    }
  }

  evidence
}

// Each operator has to be applied before the ones just outside its group. A prefix operator
// always is applied before the one on its left, so that shows nothing.
fn constraints_of(operators: [Operator], spans: [Span]) -> Set<Constraint> fails Flaw {
  proved require spans.size == operators.size and is_nested(spans) and is_joined(spans)
  proved require has_no_prefix_after_group(operators)
  proved require every at, span in spans { operators[at].name.kind is :binary or span.first == at }
  claim succeeds == every at, span in spans { has_no_deeper_neighbor(operators, at, span) }
  claim if succeeds {
    every table: Table {
      if table.knows(operators) {
        meets_all(table, result)
          == (every at, span in spans { table.keeps_together(operators, at, span) })
      }
    }
  }

  claim if succeeds { is_about(result, operators) }

  var constraints = Set<Constraint>()
  for at, span in spans {
    invariant every table: Table {
      if table.knows(operators) {
        meets_all(table, constraints)
          == (every i in 0..at { table.keeps_together(operators, i, spans[i]) })
      }
    }

    if span.first > 0 and operators[at].name.kind is :binary {
      note_grouping(edit constraints, operators[span.first - 1], operators[at], :right)
    }

    if span.last < operators.size {
      note_grouping(edit constraints, operators[at], operators[span.last], :left)
    }
  }

  constraints
}

// Notes that of two operators, the one in this direction is applied first. If parentheses separate
// them, those have decided it, and any table would do.
fn note_grouping(
  edit constraints: Set<Constraint>,
  first: Operator,
  second: Operator,
  direction: Direction,
) fails Flaw {
  proved require second.name.kind is :binary
  claim every constraint in constraints {
    (old constraints).has(constraint)
      or (constraint.first_name() == first.name and constraint.second_name() == second.name)
  }

  claim if first.depth != second.depth { identical(constraints, old constraints) }
  claim if succeeds {
    every table: Table {
      if table.has(first.name) and table.has(second.name) {
        meets_all(table, constraints)
          == (meets_all(table, old constraints)
            and table.goes_first(first, second) == (direction is :left))
      }
    }
  }

  if first.depth == second.depth {
    constraints.put(Constraint {
      first: first.name.symbol,
      first_kind: first.name.kind,
      second: second.name.symbol,
      direction,
    })

    return
  }

  deeper: Direction = if first.depth > second.depth { :left } else { :right }
  if direction != deeper { fail :breaks_parentheses }
}
