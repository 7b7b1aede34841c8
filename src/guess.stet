// Guesses the undecided pairs as an expected table groups them.
//
// Each pair can go either way by itself, but a guess may settle other pairs. So they're guessed one
// at a time, and a pair is skipped once it's settled. If any table can make all the guesses, none
// of them is ever settled the wrong way.
//
// Otherwise the earlier guess wins, so they're made in the README's order:
// 1. Each operator's own associativity.
// 2. Pairs of binary operators on one expected level.
// 3. Other pairs of binary operators, nearest levels first, and of those the loosest first.
// 4. Pairs with a prefix operator, in that same order.

part proofs/guess

import ./evidence { Constraint, meets, meets_all }
import ./forced { are_levels_forced }
import ./lists { Name, OperatorLists }
import ./precedence { Level, Table }
import ./reach {
  Reach, chains_follow_from_constraints, extend_chains, reach_by_level, settles, settles_pair,
}
import ./solver
import ./verify

// Just the pairs of two binary operators, or all of them.
pub type Pairs = binary | all

fn Pairs.can_have(self, name: Name) -> Bool { self is :all or name.kind is :binary }

// Rearranges the solver's table for these constraints, so that it makes the expected guesses.
pub fn guided_table(
  table: Table,
  constraints: Set<Constraint>,
  lists: OperatorLists?,
  expected: Table,
) -> Table {
  proved require meets_all(table, constraints) and are_levels_forced(table, constraints)
  proved require table.suits(lists)
  claim meets_all(result, constraints) and result.covers(table) and table.covers(result)
  claim guesses_all_it_can(result, table, constraints, expected, :all)
  claim guesses_all_it_can(result, table, constraints, expected, :binary)

  // Steps 1 to 3. The binary operators are settled among themselves first, so no prefix one can
  // disturb them.
  var guesses = Guesses.of(table, constraints)
  binary_round = Round.of(table, expected, :binary)
  guesses.add_associativities(binary_round)
  guesses.add_nearest_first(binary_round)
  spec after_binary = guesses

  // Step 4. This round has the binary operators too, since each of its pairs needs one, and levels
  // of both kinds count toward nearness. It passes over the pairs of two binary operators, which
  // are all settled by now.
  prefix_round = Round.of(table, expected, :all)
  if table.names().any(name => name.kind is :prefix) { guesses.add_nearest_first(prefix_round) }
  spec after_prefix = guesses

  // The examples and the guesses together are solved as the examples alone were.
  solved = solver.table_meeting(guesses.constraints, prefix_round.operators_in_order(), lists)
    else panic("only an open pair is guessed")
  guided = with_operators_in_expected_order(solved, expected)
  prove every constraint in constraints { after_prefix.constraints.has(constraint) }
  prove meets_all(guided, after_prefix.constraints) and meets_all(guided, constraints)
  proof no_table_guesses_more(guided, constraints, binary_round, after_binary)
  proof no_table_guesses_more(guided, constraints, prefix_round, after_prefix)
  guided
}

// A round of guessing, which settles these pairs of the operators that both tables have.
type Round {
  table: read Table,
  expected: read Table,
  pairs: Pairs,
  // The expected levels that have any of the round's operators. Nearness is counted in these.
  levels: List<List<ExpectedOperator>>,
}
  claim every level in @levels { @has_all(level) }
  claim every name: Name {
    if @has(name) { is_among(name, @levels) }
  }

// An operator of the expected table that the solver's table has too, with its level there.
data ExpectedOperator { name: Name, solver_level: Size }

// Each level is sorted by spelling, so that the order in which it was written can't reach a guess.
fn Round.of(table: Table, expected: Table, pairs: Pairs) -> Round {
  claim identical(result.table, table) and identical(result.expected, expected)
  claim result.pairs == pairs

  levels = expected.levels
    .map(level => level.operators.sorted().filter_map(symbol => {
      name = level.name_of(symbol)
      if not pairs.can_have(name) { return none }
      ExpectedOperator { name, solver_level: try table.level_number(name) }
    }))
    .filter(level => not level.is_empty())
  Round { table, expected, pairs, levels }
}

// The examples' constraints and the guesses so far, and where their chains lead.
type Guesses { constraints: Set<Constraint>, reach: List<Reach> }

fn Guesses.of(table: Table, constraints: Set<Constraint>) -> Guesses {
  proved require meets_all(table, constraints) and are_levels_forced(table, constraints)
  claim result.has_true_chains(table) and identical(result.constraints, constraints)

  reach = reach_by_level(table, constraints)
  proof chains_follow_from_constraints(reach, table, constraints)
  Guesses { constraints, reach }
}

// Settles each operator with itself.
fn Guesses.add_associativities(edit self, round: Round) {
  proved require @has_true_chains(round.table)
  claim @has_true_chains(round.table) and @extends(old self, round)

  for level in round.levels {
    invariant @has_true_chains(round.table) and @extends(old self, round)

    for each in level {
      invariant @has_true_chains(round.table) and @extends(old self, round)

      @add(round, each, each)
    }
  }
}

// Settles the round's pairs: those on one level, which are at a distance of 0, and then those of
// the nearest levels, loosest first.
fn Guesses.add_nearest_first(edit self, round: Round) {
  proved require @has_true_chains(round.table)
  claim @has_true_chains(round.table) and @extends(old self, round)
  claim @settles_all(round)

  levels = round.levels
  for distance in 0..levels.size {
    invariant @has_true_chains(round.table) and @extends(old self, round)
    invariant @settles_up_to(round.table, levels, distance, 0)

    for at in distance..levels.size {
      invariant @has_true_chains(round.table) and @extends(old self, round)
      invariant @settles_up_to(round.table, levels, distance, at)

      @add_between(round, levels[at - distance], levels[at])
    }
  }
}

fn Guesses.add_between(
  edit self,
  round: Round,
  looser: [ExpectedOperator],
  tighter: [ExpectedOperator],
) {
  proved require @has_true_chains(round.table) and round.has_all(looser) and round.has_all(tighter)
  claim @has_true_chains(round.table) and @extends(old self, round)
  claim @settles_between(round.table, looser, tighter)

  for i, low in looser {
    invariant @has_true_chains(round.table) and @extends(old self, round)
    invariant every done in looser[..i] {
      every each in tighter { @settles_both(round.table, done, each) }
    }

    for j, high in tighter {
      invariant @has_true_chains(round.table) and @extends(old self, round)
      invariant every done in looser[..i] {
        every each in tighter { @settles_both(round.table, done, each) }
      }

      invariant every done in tighter[..j] { @settles_both(round.table, low, done) }

      @add(round, low, high)
      @add(round, high, low)
    }
  }
}

// Guesses the pair as expected, unless it's already settled.
fn Guesses.add(edit self, round: Round, first: ExpectedOperator, second: ExpectedOperator) {
  proved require @has_true_chains(round.table)
    and round.has_operator(first)
    and round.has_operator(second)
  claim @has_true_chains(round.table) and @extends(old self, round)
  claim settles_pair(@reach, round.table, first.name, second.name)

  if second.name.kind is :prefix or settles(@reach, first.solver_level, second.solver_level) {
    return
  }

  guess = expected_grouping(round.expected, first.name, second.name)
  extend_chains(edit @reach, round.table, guess)
  @constraints.put(guess)
}

fn expected_grouping(expected: Table, first: Name, second: Name) -> Constraint {
  proved require expected.has(first) and expected.has(second) and second.kind is :binary
  claim result.first_name() == first and result.second_name() == second and meets(expected, result)

  left = Constraint {
    first: first.symbol,
    first_kind: first.kind,
    second: second.symbol,
    direction: :left,
  }

  if verify.is_met(expected, left) { left } else { Constraint { ..left, direction: :right } }
}

// All of the table's operators, with the round's own first. The solver goes by this order when it
// places an operator that wasn't expected.
fn Round.operators_in_order(self) -> Set<Name> {
  claim every name: Name { result.has(name) == @table.has(name) }

  var operators = Set<Name>()
  for level in @levels {
    invariant every name in operators { @table.has(name) }

    for each in level { operators.put(each.name) }
  }

  operators.extend(@table.names())
  operators
}

// The same table, with each level's operators in the expected order, and any others after them.
fn with_operators_in_expected_order(table: Table, expected: Table) -> Table {
  claim every name: Name { result.level_number(name) == table.level_number(name) }
  claim every first: Name {
    every second: Name {
      result.direction(first, second) == table.direction(first, second)
    }
  }

  order = Set.of(expected.names())
  levels = table.levels.map(level => Level {
    ..level,
    operators: level.operators.sorted_by(
      symbol => order.position(level.name_of(symbol)) else order.size
    ),
  })

  Table.new(levels) catch e { panic("these are a table's own levels: {e}") }
}
