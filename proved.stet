// The package's promises, in terms of the calls that a user makes. This file is only here for its
// proofs. The tables that they speak of are those that `suit` the lists: they have exactly the
// listed operators, or without lists, any binary ones. Another table could read a text as other
// operators.

import ./optable { BadExample, Direction, Example, Name, OperatorLists, Table, Tree }
import ./src/evidence { fits, fits_means_parses_alike }
import ./src/expression { Expression }
import ./src/guess { guesses_alike }
import ./src/precedence {
  pairs_decide_the_parser, reads_as_the_lists_do, the_levels_are_all_that_counts,
}
import ./src/undecided { UndecidedPair, has_pair }

// The table accepts every example's expression, and parses it into exactly the example's grouping.
pub proof fn a_solution_parses_every_example(
  examples: [Example],
  lists: OperatorLists?,
  expected: Table?,
  at: Size,
) {
  require at < examples.size
  claim if optable.infer(examples, lists, expected) returns :solved(solution) {
    Tree.read(examples[at].grouping, lists) returns wanted
      and not (solution.table.parse(examples[at].expression) fails)
      and if solution.table.parse(examples[at].expression) returns tree { tree == wanted }
  }

  // `infer` claims `fits`, and this lemma ties that to the parser.
  if optable.infer(examples, lists, expected) returns :solved(solution) {
    fits_means_parses_alike(solution.table, examples[at], lists)
  }
}

spec fn parses_as_given(table: Table, example: Example, lists: OperatorLists?) -> Bool {
  if table.parse(example.expression) returns tree
      and Tree.read(example.grouping, lists) returns wanted {
    return tree == wanted
  }

  false
}

// Whatever the table, there's an example in the conflict that it doesn't parse into its grouping.
pub proof fn no_table_parses_a_conflict(
  examples: [Example],
  lists: OperatorLists?,
  expected: Table?,
  table: Table,
) {
  require table.suits(lists)
  claim if optable.infer(examples, lists, expected) returns :conflict(conflict) {
    any at in conflict.examples { not parses_as_given(table, examples[at], lists) }
  }

  if optable.infer(examples, lists, expected) returns :conflict(conflict) {
    prove every at in conflict.examples {
      if parses_as_given(table, examples[at], lists) { fits(table, examples[at], lists) }
    } by {
      fits_means_parses_alike(table, examples[at], lists)
    }
  }
}

// Without any one example of a conflict, there's a table that fits all its others.
pub proof fn a_conflict_needs_every_example(
  examples: [Example],
  lists: OperatorLists?,
  expected: Table?,
  left_out: Size,
) {
  claim if optable.infer(examples, lists, expected) returns :conflict(conflict)
      and conflict.examples.has(left_out) {
    any table: Table {
      table.suits(lists)
        and every at in conflict.examples { at == left_out or fits(table, examples[at], lists) }
    }
  }
}

// An example is never refused as a bad one if there's a table that parses it into its grouping.
pub proof fn a_possible_example_is_not_refused(
  examples: [Example],
  lists: OperatorLists?,
  expected: Table?,
  table: Table,
) {
  require table.suits(lists)
  claim if optable.infer(examples, lists, expected) fails BadExample(bad)
      and table.parse(examples[bad.example].expression) returns tree {
    // The fault isn't in the expression, then. It's in the grouping.
    not (Expression.read(examples[bad.example].expression, lists) fails)
      and if Tree.read(examples[bad.example].grouping, lists) returns wanted { tree != wanted }
  }

  if optable.infer(examples, lists, expected) fails BadExample(bad) {
    reads_as_the_lists_do(table, lists, examples[bad.example].expression)
  }
}

// Once no pair is undecided, there's nothing left to ask. Any table that fits the examples, such as
// the old system's, parses every expression that the returned table accepts into the same tree.
pub proof fn nothing_undecided_means_one_parser(
  examples: [Example],
  lists: OperatorLists?,
  expected: Table?,
  other: Table,
  text: Str,
) {
  require other.suits(lists), every example in examples { fits(other, example, lists) }
  claim if optable.infer(examples, lists, expected) returns :solved(solution)
      and solution.undecided() returns pairs
      and pairs.is_empty()
      and solution.table.parse(text) returns tree {
    not (other.parse(text) fails) and if other.parse(text) returns other_tree { other_tree == tree }
  }

  if optable.infer(examples, lists, expected) returns :solved(solution)
      and solution.undecided() returns pairs
      and pairs.is_empty() {
    pairs_decide_the_parser(solution.table, other, lists, text)
  }
}

// Whether a table that fits every example groups "a FIRST b SECOND c" in this direction.
spec fn allow(
  examples: [Example],
  lists: OperatorLists?,
  first: Name,
  second: Name,
  direction: Direction,
) -> Bool {
  any table: Table {
    table.suits(lists)
      and table.direction(first, second) == direction
      and every example in examples { fits(table, example, lists) }
  }
}

// Two of the examples' operators are listed as undecided exactly if the examples allow both of
// their groupings. No other pair is listed.
pub proof fn the_undecided_pairs_are_exact(
  examples: [Example],
  lists: OperatorLists?,
  expected: Table?,
  first: Name,
  second: Name,
) {
  claim if optable.infer(examples, lists, expected) returns :solved(solution)
      and solution.undecided() returns pairs {
    has_pair(pairs, first, second)
      == (solution.table.has(first)
        and solution.table.has(second)
        and allow(examples, lists, first, second, :left)
        and allow(examples, lists, first, second, :right))
  }
}

// A table that's made from another's levels accepts the same texts, and gives the same trees.
pub proof fn a_remade_table_parses_alike(table: Table, text: Str) {
  claim if Table.new(table.levels) returns remade {
    (table.parse(text) fails) == (remade.parse(text) fails)
      and if table.parse(text) returns tree and remade.parse(text) returns other { other == tree }
  }

  if Table.new(table.levels) returns remade {
    the_levels_are_all_that_counts(table, remade, text)
    the_levels_are_all_that_counts(remade, table, text)
  }
}

// What's expected is never evidence. The bad example, the conflict, the table's operators and the
// undecided pairs are all the same as without it.
pub proof fn what_is_expected_is_no_evidence(
  examples: [Example],
  lists: OperatorLists?,
  expected: Table,
) {
  claim if optable.infer(examples, lists) fails BadExample(_) {
    not (optable.infer(examples, lists, expected) returns _)
  }

  claim if optable.infer(examples, lists, expected) fails BadExample(_) {
    not (optable.infer(examples, lists) returns _)
  }

  claim if optable.infer(examples, lists) fails BadExample(bad)
      and optable.infer(examples, lists, expected) fails BadExample(other) {
    other == bad
  }

  claim if optable.infer(examples, lists) returns unguided
      and optable.infer(examples, lists, expected) returns guided {
    match unguided {
      :conflict(conflict) => guided is :conflict(other) and other == conflict
      :solved(solution) => guided is :solved(other)
        and other.table.covers(solution.table)
        and solution.table.covers(other.table)
    }
  }

  claim if optable.infer(examples, lists) returns :solved(unguided)
      and optable.infer(examples, lists, expected) returns :solved(guided)
      and unguided.undecided() returns pairs
      and guided.undecided() returns guided_pairs {
    every first: Name {
      every second: Name {
        has_pair(guided_pairs, first, second) == has_pair(pairs, first, second)
      }
    }
  }
}

// If the expected table has exactly the operators and fits every example, the returned table
// accepts the same texts, and gives the same trees.
pub proof fn a_fitting_expectation_gives_its_parser(
  examples: [Example],
  lists: OperatorLists?,
  expected: Table,
  text: Str,
) {
  require expected.suits(lists), every example in examples { fits(expected, example, lists) }
  claim if optable.infer(examples, lists, expected) returns :solved(solution)
      and solution.table.covers(expected) {
    (solution.table.parse(text) fails) == (expected.parse(text) fails)
      and if solution.table.parse(text) returns tree and expected.parse(text) returns wanted {
        tree == wanted
      }
  }

  if optable.infer(examples, lists, expected) returns :solved(solution)
      and solution.table.covers(expected) {
    pairs_decide_the_parser(solution.table, expected, lists, text)
    pairs_decide_the_parser(expected, solution.table, lists, text)
  }
}

// Whether the table groups as expected each of these pairs that the expected table has.
spec fn guesses_as_expected(table: Table, pairs: [UndecidedPair], expected: Table) -> Bool {
  every pair in pairs {
    if expected.direction(pair.first_name(), pair.second_name()) is some(direction) {
      table.direction(pair.first_name(), pair.second_name()) == direction
    }
  }
}

// If any table that fits the examples guesses every undecided pair as expected, the returned one
// does.
pub proof fn every_guess_is_as_expected_if_it_can_be(
  examples: [Example],
  lists: OperatorLists?,
  expected: Table,
  other: Table,
) {
  require other.suits(lists), every example in examples { fits(other, example, lists) }
  claim if optable.infer(examples, lists, expected) returns :solved(solution)
      and solution.undecided() returns pairs
      and guesses_as_expected(other, pairs, expected) {
    guesses_as_expected(solution.table, pairs, expected)
  }

  if optable.infer(examples, lists, expected) returns :solved(solution)
      and solution.undecided() returns pairs
      and guesses_as_expected(other, pairs, expected) {
    prove solution.allows(other) and solution.allows(solution.table)
    prove every first: Name {
      every second: Name {
        if solution.table.direction(first, second) is some(direction)
            and expected.direction(first, second) == direction {
          other.direction(first, second) == direction
        }
      }
    }

    prove guesses_alike(other, solution.table, expected, :all)
    prove every pair in pairs { has_pair(pairs, pair.first_name(), pair.second_name()) }
  }
}
