// Guesses the undecided pairs as an expected table groups them.
//
// Each pair can go either way by itself, but a guess may settle other pairs. So they're guessed one
// at a time, and a pair is skipped once it's settled. If any table can make all the guesses, none
// of them is ever settled the wrong way.

part proofs/guess

import ./evidence { Constraint, Evidence, meets, meets_all }
import ./forced { are_levels_forced }
import ./lists { Name, OperatorLists }
import ./precedence { Level, Table }
import ./reach {
  Reach, a_settled_pair_is_fixed, add_constraint, chains_follow_from_constraints, follows_from,
  has_one_grouping, reach_by_level, settles, settles_pair, starts_at_each_level,
}
import ./solver
import ./verify

// Just the pairs of two binary operators, or all of them.
pub type Pairs = binary | all

fn Pairs.can_have(self, name: Name) -> Bool { self is :all or name.kind is :binary }

// Rearranges the solver's table for these constraints, so that it makes the expected guesses.
pub fn guided_table(
  table: Table,
  constraints: Set<Constraint>,
  lists: OperatorLists?,
  expected: Table,
) -> Table {
  proved require meets_all(table, constraints) and are_levels_forced(table, constraints)
  proved require table.suits(lists)
  claim meets_all(result, constraints) and result.covers(table) and table.covers(result)
  claim guesses_all_it_can(result, table, constraints, expected, :all)
  claim guesses_all_it_can(result, table, constraints, expected, :binary)

  // The binary operators are settled among themselves first, so no prefix one can disturb them.
  binary = Round { table, expected, pairs: :binary }
  all = Round { table, expected, pairs: :all }
  var guesses = Guesses.of(table, constraints)
  guesses.add_nearest_first(binary)
  spec after_binary = guesses
  if table.names().any(name => name.kind is :prefix) { guesses.add_nearest_first(all) }
  spec after_all = guesses
  guided = listed_as(solved(guesses.constraints, table, lists, all.levels()), expected)
  prove meets_all(guided, after_all.constraints) and guided.covers(table) and table.covers(guided)
  proof no_table_guesses_more(guided, constraints, binary, after_binary)
  proof no_table_guesses_more(guided, constraints, all, after_all)
  guided
}

// A round of guessing, which settles these pairs of the operators that both tables have.
type Round { table: read Table, expected: read Table, pairs: Pairs }

// An operator that both tables have, with its level in the solver's.
data Shared { name: Name, level: Size }

// The expected levels that have any of the round's operators. Each is sorted by spelling, so that
// the order in which it was written can't reach a guess.
fn Round.levels(self) -> List<List<Shared>> {
  claim every level in result { @has_all(level) }
  claim every name: Name {
    if @has(name) { is_among(name, result) }
  }

  @expected.levels
    .map(level => level.operators.sorted().filter_map(symbol => {
      name = level.name_of(symbol)
      if not @pairs.can_have(name) { return none }
      Shared { name, level: try @table.number_of(name) }
    }))
    .filter(level => not level.is_empty())
}

// A table of the same operators that meets these constraints.
fn solved(
  take constraints: Set<Constraint>,
  table: Table,
  lists: OperatorLists?,
  levels: [List<Shared>],
) -> Table {
  proved require table.suits(lists)
  proved require every level in levels {
    every each in level { table.has(each.name) }
  }

  claim meets_all(result, old constraints) and result.covers(table) and table.covers(result)

  // The order of these decides where the solver puts an operator that wasn't expected.
  var operators = Set<Name>()
  for level in levels {
    invariant every name in operators { table.has(name) }

    for each in level { operators.put(each.name) }
  }

  operators.extend(table.names())
  :fits(guided) = solver.solve([Evidence { operators, constraints }], lists)
    else panic("only an open pair is guessed")
  guided
}

// The same table, with each level's operators in the expected order, and any others after them.
fn listed_as(table: Table, expected: Table) -> Table {
  claim every name: Name { result.number_of(name) == table.number_of(name) }
  claim every first: Name {
    every second: Name {
      result.direction(first, second) == table.direction(first, second)
    }
  }

  order = Set.of(expected.names())
  levels = table.levels.map(level => Level {
    ..level,
    operators: level.operators.sorted_by(
      symbol => order.position(level.name_of(symbol)) else order.size
    ),
  })

  Table.new(levels) catch e { panic("these are a table's own levels: {e}") }
}

// The examples' constraints and the guesses so far, and where their chains lead.
type Guesses { constraints: Set<Constraint>, reach: List<Reach> }

fn Guesses.of(table: Table, constraints: Set<Constraint>) -> Guesses {
  proved require meets_all(table, constraints) and are_levels_forced(table, constraints)
  claim result.is_sound(table) and identical(result.constraints, constraints)

  reach = reach_by_level(table, constraints)
  proof chains_follow_from_constraints(reach, table, constraints)
  Guesses { constraints, reach }
}

// Settles the round's pairs: each operator with itself, then those on one level, and then the
// nearest levels, loosest first.
fn Guesses.add_nearest_first(edit self, round: Round) {
  proved require @is_sound(round.table)
  claim @is_sound(round.table) and @extends(old self, round)
  claim @settles_all(round)

  levels = round.levels()
  for level in levels {
    invariant @is_sound(round.table) and @extends(old self, round)

    for each in level {
      invariant @is_sound(round.table) and @extends(old self, round)

      @add(round, each, each)
    }
  }

  for distance in 0..levels.size {
    invariant @is_sound(round.table) and @extends(old self, round)
    invariant @settles_up_to(round.table, levels, distance, 0)

    for at in distance..levels.size {
      invariant @is_sound(round.table) and @extends(old self, round)
      invariant @settles_up_to(round.table, levels, distance, at)

      @add_between(round, levels[at - distance], levels[at])
    }
  }
}

fn Guesses.add_between(edit self, round: Round, looser: [Shared], tighter: [Shared]) {
  proved require @is_sound(round.table) and round.has_all(looser) and round.has_all(tighter)
  claim @is_sound(round.table) and @extends(old self, round)
  claim @settles_between(round.table, looser, tighter)

  for i, low in looser {
    invariant @is_sound(round.table) and @extends(old self, round)
    invariant every done in looser[..i] {
      every each in tighter { @settles_both(round.table, done, each) }
    }

    for j, high in tighter {
      invariant @is_sound(round.table) and @extends(old self, round)
      invariant every done in looser[..i] {
        every each in tighter { @settles_both(round.table, done, each) }
      }

      invariant every done in tighter[..j] { @settles_both(round.table, low, done) }

      @add(round, low, high)
      @add(round, high, low)
    }
  }
}

// Guesses the pair as expected, unless it's already settled.
fn Guesses.add(edit self, round: Round, first: Shared, second: Shared) {
  proved require @is_sound(round.table) and round.has_shared(first) and round.has_shared(second)
  claim @is_sound(round.table) and @extends(old self, round)
  claim settles_pair(@reach, round.table, first.name, second.name)

  if second.name.kind is :prefix or settles(@reach, first.level, second.level) { return }
  guess = expected_grouping(round.expected, first.name, second.name)
  add_constraint(edit @reach, round.table, guess)
  @constraints.put(guess)
}

fn expected_grouping(expected: Table, first: Name, second: Name) -> Constraint {
  proved require expected.has(first) and expected.has(second) and second.kind is :binary
  claim result.first_name() == first and result.second_name() == second and meets(expected, result)

  left = Constraint {
    first: first.symbol,
    first_kind: first.kind,
    second: second.symbol,
    direction: :left,
  }

  if verify.is_met(expected, left) { left } else { Constraint { ..left, direction: :right } }
}

// Whether no table that meets the constraints makes the same guesses for these pairs, and more.
spec fn guesses_all_it_can(
  guided: Table,
  table: Table,
  constraints: Set<Constraint>,
  expected: Table,
  pairs: Pairs,
) -> Bool {
  every other: Table {
    if other.covers(table)
        and meets_all(other, constraints)
        and keeps_guesses(other, guided, expected, pairs) {
      guesses_alike(other, guided, expected, pairs)
    }
  }
}

// Whether the other table groups as expected each of these pairs that this one does.
pub spec fn keeps_guesses(other: Table, table: Table, expected: Table, pairs: Pairs) -> Bool {
  every first: Name {
    every second: Name {
      if pairs.can_have(first)
          and table.direction(first, second) is some(direction)
          and expected.direction(first, second) == direction {
        other.direction(first, second) == direction
      }
    }
  }
}

// Whether the other table agrees with this one on each of these pairs that the expected table has.
pub spec fn guesses_alike(other: Table, table: Table, expected: Table, pairs: Pairs) -> Bool {
  every first: Name {
    every second: Name {
      if pairs.can_have(first)
          and table.has(first)
          and table.has(second)
          and expected.has(first)
          and expected.has(second) {
        other.direction(first, second) == table.direction(first, second)
      }
    }
  }
}
