// Lemmas about what the chains say of other tables.

part of reach

pub proof fn chains_follow_from_constraints(
  reach: [Reach],
  table: Table,
  constraints: Set<Constraint>,
) {
  require meets_all(table, constraints), are_levels_forced(table, constraints)
  require every level, each in reach { is_reach_of(each, table, constraints, level) }
  claim follows_from(reach, table, constraints)

  prove every other: Table {
    every high: Name {
      every low: Name {
        if meets_all(other, constraints) { obeys_between(other, table, reach, high, low) }
      }
    }
  } by {
    if table.has(high) and table.has(low) {
      chains_bind_every_table(table, constraints, other, high, low, :left)
      chains_bind_every_table(table, constraints, other, high, low, :right)
    }
  }
}

// A new chain is an old one to the constraint, the constraint itself, and an old one on from it.
proof fn joined_chains_bind(
  other: Table,
  table: Table,
  before: [Reach],
  after: [Reach],
  link: Constraint,
) {
  require before.size == after.size == table.levels.size
  require table.has(link.earlier()), table.has(link.later())
  require every level, each in after {
    each.is_join_of(
      before[level],
      table.height(link.earlier()),
      link.direction,
      before[table.height(link.later())],
    )
  }

  require obeys(other, table, before), meets(other, link)
  claim obeys(other, table, after)

  prove every high: Name {
    every low: Name { obeys_between(other, table, after, high, low) }
  } by {
    prove obeys_between(other, table, before, high, low)
    prove obeys_between(other, table, before, high, link.earlier())
    prove obeys_between(other, table, before, link.later(), low)
    prove is_above(other, link.earlier(), link.later(), link.direction)
  }
}

pub proof fn a_settled_pair_is_fixed(
  reach: [Reach],
  table: Table,
  constraints: Set<Constraint>,
  first: Name,
  second: Name,
) {
  require follows_from(reach, table, constraints), settles_pair(reach, table, first, second)
  claim has_one_grouping(table, constraints, first, second)

  prove every other: Table {
    if meets_all(other, constraints) {
      obeys_between(other, table, reach, first, second)
        and obeys_between(other, table, reach, second, first)
    }
  }
}
