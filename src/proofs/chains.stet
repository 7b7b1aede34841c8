// What chains of constraints say about a pair of operators. Unlike the other files here, this is a
// module of its own, since it has no running code to be a part of.

import ../evidence { Constraint, meets, meets_all }
import ../forced { are_levels_forced }
import ../lists { Name, OperatorLists }
import ../precedence { Direction, Table, associativity_of }

// The most nodes that the solver's graph can have. A proof needs room for twice as many levels.
pub const max_levels = 1 << 30

// Whether a chain of constraints leads from one of the table's levels down to another, or they're
// the same.
pub spec fn leads(table: Table, constraints: Set<Constraint>, from: Int, to: Int) -> Bool {
  decreases max(from, 0)

  from == to or any constraint in constraints {
    next = table.height(constraint.later())
    table.height(constraint.earlier()) == from
      and 0 <= next < from
      and leads(table, constraints, next, to)
  }
}

// Whether such a chain has a constraint in this direction.
pub spec fn leads_through(
  table: Table,
  constraints: Set<Constraint>,
  from: Int,
  to: Int,
  direction: Direction,
) -> Bool {
  decreases max(from, 0)
  claim if result { leads(table, constraints, from, to) }

  any constraint in constraints {
    next = table.height(constraint.later())
    table.height(constraint.earlier()) == from
      and 0 <= next <= from
      and ((constraint.direction == direction and leads(table, constraints, next, to))
        or (next < from and leads_through(table, constraints, next, to, direction)))
  }
}

// Whether a chain says how "a FIRST b SECOND c" groups.
pub spec fn is_settled(
  table: Table,
  constraints: Set<Constraint>,
  first: Name,
  second: Name,
) -> Bool {
  (i, j) = (table.height(first), table.height(second))
  leads_through(table, constraints, i, j, :left) or leads_through(table, constraints, j, i, :right)
}

// Whether some table with these operators meets the constraints, and groups "a FIRST b SECOND c" in
// this direction.
pub spec fn can_group(
  table: Table,
  lists: OperatorLists?,
  constraints: Set<Constraint>,
  first: Name,
  second: Name,
  direction: Direction,
) -> Bool {
  any other: Table {
    other.suits(lists)
      and other.covers(table)
      and meets_all(other, constraints)
      and other.direction(first, second) == direction
  }
}

// The chains settle a pair exactly if the tables that meet the constraints can't group it both
// ways.
pub proof fn settled_means_one_grouping(
  table: Table,
  lists: OperatorLists?,
  constraints: Set<Constraint>,
  first: Name,
  second: Name,
) {
  require meets_all(table, constraints), are_levels_forced(table, constraints)
  require table.levels.size <= max_levels, table.suits(lists)
  claim if table.has(first) and table.has(second) and second.kind is :binary {
    is_settled(table, constraints, first, second)
      != (can_group(table, lists, constraints, first, second, :left)
        and can_group(table, lists, constraints, first, second, :right))
  }

  if table.has(first) and table.has(second) and second.kind is :binary {
    if is_settled(table, constraints, first, second) {
      a_settled_pair_has_one_grouping(table, lists, constraints, first, second)
    } else {
      an_unsettled_pair_has_both_groupings(table, lists, constraints, first, second)
    }
  }
}

proof fn a_settled_pair_has_one_grouping(
  table: Table,
  lists: OperatorLists?,
  constraints: Set<Constraint>,
  first: Name,
  second: Name,
) {
  require meets_all(table, constraints), are_levels_forced(table, constraints)
  require table.has(first), table.has(second), second.kind is :binary
  require is_settled(table, constraints, first, second)
  claim not (can_group(table, lists, constraints, first, second, :left)
    and can_group(table, lists, constraints, first, second, :right))

  is_left = leads_through(table, constraints, table.height(first), table.height(second), :left)
  prove every other: Table {
    if meets_all(other, constraints) {
      other.direction(first, second) != if is_left { :right } else { :left }
    }
  } by {
    chains_bind_every_table(table, constraints, other, first, second, :left)
    chains_bind_every_table(table, constraints, other, second, first, :right)
  }
}

// A chain between two of the solver's levels orders their operators in any other table too.
pub proof fn chains_bind_every_table(
  table: Table,
  constraints: Set<Constraint>,
  other: Table,
  high: Name,
  low: Name,
  direction: Direction,
) {
  require meets_all(table, constraints), are_levels_forced(table, constraints)
  require meets_all(other, constraints), table.has(high), table.has(low)
  decreases table.height(high)
  claim if leads(table, constraints, table.height(high), table.height(low)) {
    other.height(high) >= other.height(low)
  }

  claim if leads_through(table, constraints, table.height(high), table.height(low), direction) {
    other.height(high) > other.height(low) or other.direction(high, high) == direction
  }

  prove every name: Name {
    if table.height(name) == table.height(high) { other.height(name) == other.height(high) }
  }

  to = table.height(low)
  prove every constraint in constraints {
    next = table.height(constraint.later())
    if table.height(constraint.earlier()) == table.height(high) and 0 <= next < table.height(high) {
      (if leads(table, constraints, next, to) {
        other.height(constraint.later()) >= other.height(low)
      })
        and if leads_through(table, constraints, next, to, direction) {
          other.height(constraint.later()) > other.height(low)
            or other.direction(constraint.later(), constraint.later()) == direction
        }
    }
  } by {
    if 0 <= table.height(constraint.later()) < table.height(high) {
      chains_bind_every_table(table, constraints, other, constraint.later(), low, direction)
    }
  }
}

proof fn an_unsettled_pair_has_both_groupings(
  table: Table,
  lists: OperatorLists?,
  constraints: Set<Constraint>,
  first: Name,
  second: Name,
) {
  require meets_all(table, constraints), table.levels.size <= max_levels, table.suits(lists)
  require table.has(first), table.has(second), second.kind is :binary
  require not is_settled(table, constraints, first, second)
  claim can_group(table, lists, constraints, first, second, :left)
  claim can_group(table, lists, constraints, first, second, :right)

  can_go_first(table, lists, constraints, first, second, :left)
  can_go_first(table, lists, constraints, second, first, :right)
}

// If no chain from `low` to `high` groups the other way, some table applies `high` earlier when it
// stands on this side.
proof fn can_go_first(
  table: Table,
  lists: OperatorLists?,
  constraints: Set<Constraint>,
  high: Name,
  low: Name,
  side: Direction,
) {
  require meets_all(table, constraints), table.levels.size <= max_levels, table.suits(lists)
  require table.has(high), table.has(low), (if side is :left { low } else { high }).kind is :binary
  require not leads_through(
    table,
    constraints,
    table.height(low),
    table.height(high),
    if side is :left { :right } else { :left },
  )
  claim if side is :left { can_group(table, lists, constraints, high, low, :left) }
  claim if side is :right { can_group(table, lists, constraints, low, high, :right) }

  (from, to) = (table.height(low), table.height(high))
  prove every name: Name {
    if table.has(name) and name.kind is :prefix {
      not (leads(table, constraints, from, table.height(name))
        and leads(table, constraints, table.height(name), to))
    }
  } by {
    if table.has(name) and name.kind is :prefix {
      chains_turn_at_a_prefix(table, constraints, from, table.height(name), to)
    }
  }

  places = range_list(0, table.levels.size).map(level => place(table, constraints, from, to, level))
  associativities = table.levels.map(level => level.associativity)
  other = table.rearranged(places, associativities + [associativity_of(side)] + associativities)
  prove every name: Name {
    if table.has(name) {
      other.height(name) == place(table, constraints, from, to, table.height(name))
    }
  }

  prove other.covers(table) and other.suits(lists)
  prove every constraint in constraints { meets(other, constraint) } by {
    chains_join(table, constraints, from, constraint, to)
    chains_join(table, constraints, table.height(constraint.earlier()), constraint, to)
  }
}

// Where a level goes in that table. The levels on chains from `from` to `to` are merged into one.
// The others that `from` leads to stay below it, and the rest move above it, in their old order.
spec fn place(table: Table, constraints: Set<Constraint>, from: Int, to: Int, level: Int) -> Int {
  merged = table.levels.size
  if not leads(table, constraints, from, level) { return merged + 1 + level }
  if leads(table, constraints, level, to) { merged } else { level }
}

// Only left constraints leave a prefix level, and only right ones enter it. So a chain through one
// has a left constraint unless it ends there, and a right one unless it starts there.
proof fn chains_turn_at_a_prefix(
  table: Table,
  constraints: Set<Constraint>,
  from: Int,
  level: Int,
  to: Int,
) {
  require meets_all(table, constraints)
  require 0 <= level < table.levels.size, table.levels[level].kind() is :prefix
  decreases max(from, 0)
  claim if leads(table, constraints, from, level) and leads(table, constraints, level, to) {
    leads(table, constraints, from, to)
      and (level == to or leads_through(table, constraints, from, to, :left))
      and (level == from or leads_through(table, constraints, from, to, :right))
  }

  prove every next in 0..from {
    if leads(table, constraints, next, level) and leads(table, constraints, level, to) {
      leads(table, constraints, next, to)
        and (level == to or leads_through(table, constraints, next, to, :left))
        and (level == next or leads_through(table, constraints, next, to, :right))
    }
  } by {
    chains_turn_at_a_prefix(table, constraints, next, level, to)
  }
}

// A chain to a constraint, the constraint itself, and a chain on from it make one chain.
proof fn chains_join(
  table: Table,
  constraints: Set<Constraint>,
  from: Int,
  link: Constraint,
  to: Int,
) {
  require constraints.has(link), meets(table, link)
  decreases max(from, 0)
  claim if leads(table, constraints, from, table.height(link.earlier())) {
    leads(table, constraints, from, table.height(link.later()))
      and if leads(table, constraints, table.height(link.later()), to) {
        leads_through(table, constraints, from, to, link.direction)
      }
  }

  prove every next in 0..from {
    if leads(table, constraints, next, table.height(link.earlier())) {
      leads(table, constraints, next, table.height(link.later()))
        and if leads(table, constraints, table.height(link.later()), to) {
          leads_through(table, constraints, next, to, link.direction)
        }
    }
  } by {
    chains_join(table, constraints, next, link, to)
  }
}
