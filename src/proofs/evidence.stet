// What it means for a table to fit an example, and the lemma that ties that to the parser.

part of evidence

import ../precedence { gives_one_tree, reads_as_the_lists_do }

spec fn is_about(constraints: Set<Constraint>, operators: [Operator]) -> Bool {
  every constraint in constraints {
    (any operator in operators { operator.name == constraint.first_name() })
      and any operator in operators { operator.name == constraint.second_name() }
  }
}

// Whether both texts can be read, and the grouping has the expression's operands and operators and
// keeps its parentheses.
pub spec fn is_usable(example: Example, lists: OperatorLists?) -> Bool {
  if Expression.read(example.expression, lists) returns expression
      and Tree.read(example.grouping, lists) returns tree {
    return tree.respects(expression)
  }

  false
}

// Whether the table gives the example's expression exactly its grouping, as the lists read them.
pub spec fn fits(table: Table, example: Example, lists: OperatorLists?) -> Bool {
  if Expression.read(example.expression, lists) returns expression
      and Tree.read(example.grouping, lists) returns tree {
    return table.gives(expression, tree)
  }

  false
}

// Whether this is one of the example's constraints.
pub spec fn asks_for(example: Example, lists: OperatorLists?, constraint: Constraint) -> Bool {
  Evidence.of(example, lists) returns evidence and evidence.constraints.has(constraint)
}

pub spec fn fits_all(
  table: Table,
  examples: [Example],
  lists: OperatorLists?,
  chosen: [Size],
) -> Bool {
  every at in chosen { at < examples.size and fits(table, examples[at], lists) }
}

pub spec fn Evidence.allows(self, table: Table) -> Bool {
  (every name in @operators { table.has(name) }) and meets_all(table, @constraints)
}

internal spec fn meets(table: Table, constraint: Constraint) -> Bool {
  table.direction(constraint.first_name(), constraint.second_name()) == constraint.direction
}

pub spec fn meets_all(table: Table, constraints: Set<Constraint>) -> Bool {
  every constraint in constraints { meets(table, constraint) }
}

// `fits` is about the real parser: it accepts the expression, and returns the grouping's tree.
pub proof fn fits_means_parses_alike(table: Table, example: Example, lists: OperatorLists?) {
  require table.suits(lists)
  claim if fits(table, example, lists) { not (table.parse(example.expression) fails) }
  claim if table.parse(example.expression) returns tree
      and Tree.read(example.grouping, lists) returns wanted {
    not (Expression.read(example.expression, lists) fails)
      and fits(table, example, lists) == (tree == wanted)
  }

  reads_as_the_lists_do(table, lists, example.expression)
  if table.parse(example.expression) returns tree
      and Expression.read(example.expression, lists) returns expression
      and Tree.read(example.grouping, lists) returns wanted {
    if table.gives(expression, wanted) { gives_one_tree(table, expression, tree, wanted) }
  }
}
