// The terms in the claims about undecided pairs.

part of undecided

// Whether the pair's expression has its two operators, among names that aren't operators.
pub spec fn has_plain_operands(pair: UndecidedPair, table: Table) -> Bool {
  any names: Operands {
    is_plain(names.a, table)
      and is_plain(names.b, table)
      and is_plain(names.c, table)
      and is_written_with(pair, names)
  }
}

spec fn is_plain(operand: Str, table: Table) -> Bool {
  table.level_of(operand) is none and table.level_of(operand, :prefix) is none
}

spec fn is_written_with(pair: UndecidedPair, names: Operands) -> Bool {
  match pair.first_kind {
    :binary => pair.expression == "{names.a} {pair.first} {names.b} {pair.second} {names.c}"
    :prefix => pair.expression == "{pair.first} {names.a} {pair.second} {names.b}"
  }
}

pub spec fn has_pair(pairs: [UndecidedPair], first: Name, second: Name) -> Bool {
  any pair in pairs { pair.first_name() == first and pair.second_name() == second }
}

// Whether these are the unsettled pairs whose two levels come before (i, j).
spec fn is_listed_up_to(
  pairs: [UndecidedPair],
  table: Table,
  constraints: Set<Constraint>,
  i: Int,
  j: Int,
) -> Bool {
  every first: Name {
    every second: Name {
      has_pair(pairs, first, second)
        == (table.has(first)
          and table.has(second)
          and second.kind is :binary
          and (table.height(first) < i or (table.height(first) == i and table.height(second) < j))
          and not is_settled(table, constraints, first, second))
    }
  }
}
