// Guesses the undecided pairs as an expected table groups them.
//
// Each pair can go either way by itself, but a guess may settle other pairs. So they're guessed one
// at a time, and a pair is skipped once it's settled. If any table can make all the guesses, none
// of them is ever settled the wrong way.

import ./evidence { Constraint, Evidence, meets_all }
import ./lists { Name, OperatorLists }
import ./precedence { Table }
import ./reach { add_constraint, reach_by_level, settles }
import ./solver
import ./verify

// Rearranges the solver's table for these constraints, so that it makes the expected guesses.
pub fn guided_table(
  table: Table,
  constraints: Set<Constraint>,
  lists: OperatorLists?,
  expected: Table,
) -> Table {
  proved require meets_all(table, constraints)

  shared = expected.names().filter(name => table.number_of(name) is not none)

  // The solver keeps this order within a level, so a level is printed as it was expected.
  var operators = Set.of(shared)
  operators.extend(table.names())
  guessed = Evidence { operators, constraints: with_guesses(table, constraints, expected, shared) }
  :fits(guided) = solver.solve([guessed], lists) else panic("only an open pair is guessed")
  guided
}

// Adds guesses until every pair of the shared operators is settled. Those that are nearest in the
// expected table come first, so that where guesses clash, its levels tend to stay together.
fn with_guesses(
  table: Table,
  take constraints: Set<Constraint>,
  expected: Table,
  shared: [Name],
) -> Set<Constraint> {
  proved require meets_all(table, constraints)

  var reach = reach_by_level(table, constraints)
  levels = shared.map(name => table.number_of(name) else panic("the table has a shared operator"))
  for distance in 0..shared.size {
    for at in distance..shared.size {
      for (i, j) in [(at - distance, at), (at, at - distance)] {
        if shared[j].kind is :prefix or settles(reach, levels[i], levels[j]) { continue }
        guess = expected_grouping(expected, shared[i], shared[j])
        add_constraint(edit reach, table, guess)
        constraints.put(guess)
      }
    }
  }

  constraints
}

fn expected_grouping(expected: Table, first: Name, second: Name) -> Constraint {
  left = Constraint {
    first: first.symbol,
    first_kind: first.kind,
    second: second.symbol,
    direction: :left,
  }

  if verify.is_met(expected, left) { left } else { Constraint { ..left, direction: :right } }
}
