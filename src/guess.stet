// Guesses the undecided pairs as an expected table groups them.
//
// Each pair can go either way by itself, but a guess may settle other pairs. So they're guessed one
// at a time, and a pair is skipped once it's settled. If any table can make all the guesses, none
// of them is ever settled the wrong way.

import ./evidence { Constraint, Evidence, meets, meets_all }
import ./forced { are_levels_forced }
import ./lists { Name, OperatorLists }
import ./precedence { Table }
import ./reach {
  Reach, a_settled_pair_is_fixed, add_constraint, chains_follow_from_constraints, follows_from,
  has_one_grouping, reach_by_level, settles, settles_pair,
}
import ./solver
import ./verify

// Rearranges the solver's table for these constraints, so that it makes the expected guesses.
pub fn guided_table(
  table: Table,
  constraints: Set<Constraint>,
  lists: OperatorLists?,
  expected: Table,
) -> Table {
  proved require meets_all(table, constraints) and are_levels_forced(table, constraints)
  proved require table.suits(lists)
  claim meets_all(result, constraints) and result.covers(table) and table.covers(result)
  claim every other: Table {
    if other.covers(table)
        and meets_all(other, constraints)
        and keeps_guesses(other, result, expected) {
      guesses_alike(other, result, expected)
    }
  }

  shared = expected.names().filter(name => table.number_of(name) is not none)

  // The solver keeps this order within a level, so a level is printed as it was expected.
  var operators = Set.of(shared)
  operators.extend(table.names())
  guessed = Evidence { operators, constraints: with_guesses(table, constraints, expected, shared) }
  spec with_guessed = guessed.constraints
  :fits(guided) = solver.solve([guessed], lists) else panic("only an open pair is guessed")
  prove every other: Table {
    if meets_all(other, constraints) and keeps_guesses(other, guided, expected) {
      meets_all(other, with_guessed)
    }
  }

  prove every first: Name {
    every second: Name {
      if guided.has(first) and guided.has(second) and expected.has(first) and expected.has(second) {
        shared.has(first)
          and shared.has(second)
          and has_one_grouping(table, with_guessed, first, second)
      }
    }
  }

  prove guided.covers(table) and meets_all(guided, with_guessed)
  guided
}

// Adds guesses until every pair of the shared operators is settled. Those that are nearest in the
// expected table come first, so that where guesses clash, its levels tend to stay together.
fn with_guesses(
  table: Table,
  take constraints: Set<Constraint>,
  expected: Table,
  shared: [Name],
) -> Set<Constraint> {
  proved require meets_all(table, constraints) and are_levels_forced(table, constraints)
  proved require every name in shared { table.has(name) and expected.has(name) }
  claim every constraint in old constraints { result.has(constraint) }
  claim every constraint in result {
    (old constraints).has(constraint)
      or (meets(expected, constraint)
        and table.has(constraint.first_name())
        and table.has(constraint.second_name()))
  }

  claim every first in shared {
    every second in shared { has_one_grouping(table, result, first, second) }
  }

  var reach = reach_by_level(table, constraints)
  proof chains_follow_from_constraints(reach, table, constraints)
  levels = shared.map(name => table.number_of(name) else panic("the table has a shared operator"))
  for distance in 0..shared.size {
    invariant is_settled_up_to(reach, table, shared, distance, 0)

    for at in distance..shared.size {
      invariant is_settled_up_to(reach, table, shared, distance, at)

      for order, (i, j) in [(at - distance, at), (at, at - distance)] {
        invariant order < 1 or settles_pair(reach, table, shared[at - distance], shared[at])
        invariant order < 2 or settles_pair(reach, table, shared[at], shared[at - distance])
        invariant follows_from(reach, table, constraints)

        if shared[j].kind is :prefix or settles(reach, levels[i], levels[j]) { continue }
        guess = expected_grouping(expected, shared[i], shared[j])
        add_constraint(edit reach, table, guess)
        constraints.put(guess)
      }
    }
  }

  prove every first in shared {
    every second in shared { has_one_grouping(table, constraints, first, second) }
  } by {
    a_settled_pair_is_fixed(reach, table, constraints, first, second)
  }

  constraints
}

fn expected_grouping(expected: Table, first: Name, second: Name) -> Constraint {
  proved require expected.has(first) and expected.has(second) and second.kind is :binary
  claim result.first_name() == first and result.second_name() == second and meets(expected, result)

  left = Constraint {
    first: first.symbol,
    first_kind: first.kind,
    second: second.symbol,
    direction: :left,
  }

  if verify.is_met(expected, left) { left } else { Constraint { ..left, direction: :right } }
}

// Whether the other table groups as expected every pair that this one does.
pub spec fn keeps_guesses(other: Table, table: Table, expected: Table) -> Bool {
  every first: Name {
    every second: Name {
      if table.direction(first, second) is some(direction)
          and expected.direction(first, second) == direction {
        other.direction(first, second) == direction
      }
    }
  }
}

// Whether the other table agrees with this one on each of its pairs that the expected table has.
pub spec fn guesses_alike(other: Table, table: Table, expected: Table) -> Bool {
  every first: Name {
    every second: Name {
      if table.has(first) and table.has(second) and expected.has(first) and expected.has(second) {
        other.direction(first, second) == table.direction(first, second)
      }
    }
  }
}

// Whether the pairs are settled that are nearer than this, or as near and both before `at`.
spec fn is_settled_up_to(
  reach: [Reach],
  table: Table,
  shared: [Name],
  distance: Int,
  at: Int,
) -> Bool {
  every i, first in shared {
    every j, second in shared {
      if (i - j).abs() < distance or ((i - j).abs() == distance and i < at and j < at) {
        settles_pair(reach, table, first, second)
      }
    }
  }
}
