// Finds the pairs of operators whose grouping the examples leave open: those that no chain of
// constraints `settles`.

part proofs/undecided

import ./evidence { Constraint, meets_all }
import ./lists { Kind, Name }
import ./precedence { Level, Table }
import ./proofs/chains { is_settled }
import ./reach { reach_by_level, settles }

// Two operators that may group either way when they come in this order, and an expression that will
// show which. Both can be the same operator. The second is always binary, since "a ^ - b" groups
// only one way.
pub data UndecidedPair { first: Text, first_kind: Kind = :binary, second: Text, expression: Text }

pub fn UndecidedPair.first_name(self) -> Name { Name { kind: @first_kind, symbol: @first } }
pub fn UndecidedPair.second_name(self) -> Name { Name { kind: :binary, symbol: @second } }

// What the three operands are called in an expression to try.
data Operands { a: Text, b: Text, c: Text }

// The table has to be the solver's for these constraints, so that its operators only share a level
// where they're forced to.
pub fn undecided_pairs(table: Table, constraints: Set<Constraint>) -> List<UndecidedPair> {
  proved require meets_all(table, constraints)
  claim every pair in result { has_plain_operands(pair, table) }
  claim every first: Name {
    every second: Name {
      has_pair(result, first, second)
        == (table.has(first)
          and table.has(second)
          and second.kind is :binary
          and not is_settled(table, constraints, first, second))
    }
  }

  reach = reach_by_level(table, constraints)
  names = Operands {
    a: operand_name(table, "a"),
    b: operand_name(table, "b"),
    c: operand_name(table, "c"),
  }

  var pairs = List<UndecidedPair>()
  for i, first_level in table.levels {
    invariant is_listed_up_to(pairs, table, constraints, i, 0)

    for j, second_level in table.levels {
      invariant is_listed_up_to(pairs, table, constraints, i, j)

      if second_level.kind() is :prefix { continue }
      if settles(reach, i, j) { continue }
      add_pairs(edit pairs, first_level, second_level, names)
    }
  }

  pairs
}

fn add_pairs(edit pairs: List<UndecidedPair>, firsts: Level, seconds: Level, names: Operands) {
  proved require seconds.kind() is :binary
  proved require every pair in pairs { is_written_with(pair, names) }
  claim every pair in pairs { is_written_with(pair, names) }
  claim every first: Name {
    every second: Name {
      has_pair(pairs, first, second)
        == (has_pair(old pairs, first, second) or (firsts.has(first) and seconds.has(second)))
    }
  }

  first_kind = firsts.kind()
  for i, first in firsts.operators {
    invariant every one: Name {
      every other: Name {
        has_pair(pairs, one, other)
          == (has_pair(old pairs, one, other)
            or (one.kind == first_kind
              and firsts.operators[..i].has(one.symbol)
              and seconds.has(other)))
      }
    }

    spec before = pairs
    for j, second in seconds.operators {
      invariant every one: Name {
        every other: Name {
          has_pair(pairs, one, other)
            == (has_pair(before, one, other)
              or (one == firsts.name_of(first)
                and other.kind is :binary
                and seconds.operators[..j].has(other.symbol)))
        }
      }

      expression: Text = match first_kind {
        :binary => "{names.a} {first} {names.b} {second} {names.c}"
        :prefix => "{first} {names.a} {second} {names.b}"
      }

      pairs.push(UndecidedPair { first, first_kind, second, expression })
    }
  }
}

// Avoids a name that the old system would take for an operator.
fn operand_name(table: Table, letter: Str) -> Text {
  claim is_plain(result, table)

  var name: Text = letter
  while table.level_of(name) is not none or table.level_of(name, :prefix) is not none {
    name += letter
  }

  name
}
