// What a Reach means, for the claims, and lemmas about what its chains say of other tables.

part of reach

import ./chains { chains_bind_every_table }
import ../forced { are_levels_forced }

spec fn is_reach_of(reach: Reach, table: Table, constraints: Set<Constraint>, from: Int) -> Bool {
  every to: Int {
    reach.all.has(to) == leads(table, constraints, from, to)
      and reach.through_left.has(to) == leads_through(table, constraints, from, to, :left)
      and reach.through_right.has(to) == leads_through(table, constraints, from, to, :right)
  }
}

spec fn Reach.has_through(self, to: Int, direction: Direction) -> Bool {
  if direction is :left { @through_left.has(to) } else { @through_right.has(to) }
}

// Whether a chain that starts down this edge has a constraint in this direction.
spec fn Edge.starts_chain_through(self, looser: [Reach], to: Int, direction: Direction) -> Bool {
  looser.get(@to) is some(reach)
    and (reach.has_through(to, direction) or (@direction == direction and reach.all.has(to)))
}

spec fn Reach.is_join_of(
  self,
  before: Reach,
  level: Int,
  direction: Direction,
  onward: Reach,
) -> Bool {
  every to: Int {
    @all.has(to) == (before.all.has(to) or (before.all.has(level) and onward.all.has(to)))
      and every way: Direction {
        @has_through(to, way)
          == (before.has_through(to, way)
            or (before.all.has(level)
              and if way == direction or before.has_through(level, way) {
                onward.all.has(to)
              } else {
                onward.has_through(to, way)
              }))
      }
  }
}

// Whether each of the table's levels has a reach, which includes that level.
pub spec fn starts_at_each_level(reach: [Reach], table: Table) -> Bool {
  reach.size == table.levels.size and every level, each in reach { each.all.has(level) }
}

// Whether the pair can group only one way, as it does if the second is a prefix operator.
pub spec fn settles_pair(reach: [Reach], table: Table, first: Name, second: Name) -> Bool {
  (i, j) = (table.height(first), table.height(second))
  second.kind is :prefix
    or (0 <= i < reach.size
      and 0 <= j < reach.size
      and (reach[i].through_left.has(j) or reach[j].through_right.has(i)))
}

// Whether another table orders this one's operators as the chains between its levels do.
spec fn obeys(other: Table, table: Table, reach: [Reach]) -> Bool {
  every high: Name {
    every low: Name { obeys_between(other, table, reach, high, low) }
  }
}

spec fn obeys_between(other: Table, table: Table, reach: [Reach], high: Name, low: Name) -> Bool {
  (from, to) = (table.height(high), table.height(low))
  if 0 <= from < reach.size and 0 <= to {
    (if reach[from].all.has(to) { other.height(high) >= other.height(low) })
      and (if reach[from].through_left.has(to) { is_above(other, high, low, :left) })
      and if reach[from].through_right.has(to) { is_above(other, high, low, :right) }
  }
}

// Whether one operator is tighter than another, or they share a level that has this direction.
spec fn is_above(table: Table, high: Name, low: Name, direction: Direction) -> Bool {
  table.height(high) > table.height(low)
    or (table.height(high) == table.height(low) and table.direction(high, high) == direction)
}

// Whether every table that meets the constraints obeys these chains.
pub spec fn follows_from(reach: [Reach], table: Table, constraints: Set<Constraint>) -> Bool {
  every other: Table {
    if meets_all(other, constraints) { obeys(other, table, reach) }
  }
}

// Whether all the tables that have these operators and meet the constraints group a pair alike.
pub spec fn has_one_grouping(
  table: Table,
  constraints: Set<Constraint>,
  first: Name,
  second: Name,
) -> Bool {
  every one: Table {
    every other: Table {
      if one.covers(table)
          and other.covers(table)
          and meets_all(one, constraints)
          and meets_all(other, constraints) {
        one.direction(first, second) == other.direction(first, second)
      }
    }
  }
}

pub proof fn chains_follow_from_constraints(
  reach: [Reach],
  table: Table,
  constraints: Set<Constraint>,
) {
  require meets_all(table, constraints), are_levels_forced(table, constraints)
  require every level, each in reach { is_reach_of(each, table, constraints, level) }
  claim follows_from(reach, table, constraints)

  prove every other: Table {
    every high: Name {
      every low: Name {
        if meets_all(other, constraints) { obeys_between(other, table, reach, high, low) }
      }
    }
  } by {
    if table.has(high) and table.has(low) {
      chains_bind_every_table(table, constraints, other, high, low, :left)
      chains_bind_every_table(table, constraints, other, high, low, :right)
    }
  }
}

// A new chain is an old one to the constraint, the constraint itself, and an old one on from it.
proof fn joined_chains_bind(
  other: Table,
  table: Table,
  before: [Reach],
  after: [Reach],
  link: Constraint,
) {
  require before.size == after.size == table.levels.size
  require table.has(link.earlier()), table.has(link.later())
  require every level, each in after {
    each.is_join_of(
      before[level],
      table.height(link.earlier()),
      link.direction,
      before[table.height(link.later())],
    )
  }

  require obeys(other, table, before), meets(other, link)
  claim obeys(other, table, after)

  prove every high: Name {
    every low: Name { obeys_between(other, table, after, high, low) }
  } by {
    prove obeys_between(other, table, before, high, low)
    prove obeys_between(other, table, before, high, link.earlier())
    prove obeys_between(other, table, before, link.later(), low)
    prove is_above(other, link.earlier(), link.later(), link.direction)
  }
}

pub proof fn a_settled_pair_is_fixed(
  reach: [Reach],
  table: Table,
  constraints: Set<Constraint>,
  first: Name,
  second: Name,
) {
  require follows_from(reach, table, constraints), settles_pair(reach, table, first, second)
  claim has_one_grouping(table, constraints, first, second)

  prove every other: Table {
    if meets_all(other, constraints) {
      obeys_between(other, table, reach, first, second)
        and obeys_between(other, table, reach, second, first)
    }
  }
}
