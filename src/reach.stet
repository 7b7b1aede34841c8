// Works out where chains of constraints lead from each of a table's levels.

part proofs/reach

import bitset { BitSet }
import ./evidence { Constraint, meets, meets_all }
import ./lists { Name }
import ./precedence { Direction, Table }
import ./proofs/chains { leads, leads_through }

// A constraint, as seen from the level of the operator that it applies earlier.
data Edge { to: Size, direction: Direction }

// The levels that chains from one level lead to: any chain, and those with a constraint in each
// direction.
pub data Reach { all: BitSet, through_left: BitSet, through_right: BitSet }

pub fn reach_by_level(table: Table, constraints: Set<Constraint>) -> List<Reach> {
  proved require meets_all(table, constraints)
  claim result.size == table.levels.size
  claim every level, reach in result { is_reach_of(reach, table, constraints, level) }

  // An edge never leads to a tighter level, so each level only needs those that are already done.
  var done = List<Reach>()
  for level, edges in edges_by_level(table, constraints) {
    invariant done.size == level
    invariant every i in 0..level { is_reach_of(done[i], table, constraints, i) }

    reach = Reach.of(level, edges, done)
    prove every to: Int { reach.all.has(to) == leads(table, constraints, level, to) }
    prove every to: Int {
      reach.through_left.has(to) == leads_through(table, constraints, level, to, :left)
    }

    prove every to: Int {
      reach.through_right.has(to) == leads_through(table, constraints, level, to, :right)
    }

    done.push(reach)
  }

  done
}

// For each level, where its constraints lead and in which direction they group.
fn edges_by_level(table: Table, constraints: Set<Constraint>) -> List<Set<Edge>> {
  proved require meets_all(table, constraints)
  claim never panics
  claim result.size == table.levels.size
  claim every constraint in constraints {
    table.level_number(constraint.earlier()) is some(from)
      and table.level_number(constraint.later()) is some(to)
      and result[from].has(Edge { to, direction: constraint.direction })
  }

  claim every from, edges in result {
    every edge in edges {
      any constraint in constraints {
        table.height(constraint.earlier()) == from
          and table.height(constraint.later()) == edge.to
          and constraint.direction == edge.direction
      }
    }
  }

  var edges_from = List.filled(table.levels.size, Set<Edge>())
  for constraint in constraints {
    from = table.level_number(constraint.earlier()) else panic("the table has every operator")
    to = table.level_number(constraint.later()) else panic("the table has every operator")
    edges_from[from].put(Edge { to, direction: constraint.direction })
  }

  edges_from
}

// Works out a level's reach from its edges, and the reach of each looser level.
fn Reach.of(level: Size, edges: Set<Edge>, looser: [Reach]) -> Reach {
  proved require looser.size == level and every edge in edges { edge.to <= level }
  claim every to: Int {
    result.all.has(to)
      == (to == level or any edge in edges { edge.to < level and looser[edge.to].all.has(to) })
  }

  claim every direction: Direction {
    every to: Int {
      result.has_through(to, direction)
        == if edges.has(Edge { to: level, direction }) {
          result.all.has(to)
        } else {
          any edge in edges { edge.starts_chain_through(looser, to, direction) }
        }
    }
  }

  var reach = Reach { all: BitSet.of([level]), through_left: BitSet(), through_right: BitSet() }
  for edge in edges {
    invariant every to: Int {
      reach.through_left.has(to) == any done in edges {
        not _rest.has(done) and done.starts_chain_through(looser, to, :left)
      }
    }

    invariant every to: Int {
      reach.through_right.has(to) == any done in edges {
        not _rest.has(done) and done.starts_chain_through(looser, to, :right)
      }
    }

    if edge.to == level { continue }
    reach.all.add_all(looser[edge.to].all)
    reach.through_left.add_all(looser[edge.to].through_left)
    reach.through_right.add_all(looser[edge.to].through_right)
    edit through = if edge.direction is :left { reach.through_left } else { reach.through_right }
    through.add_all(looser[edge.to].all)
  }

  // Any chain from here can begin with a constraint inside the level.
  if edges.has(Edge { to: level, direction: :left }) { reach.through_left = reach.all }
  if edges.has(Edge { to: level, direction: :right }) { reach.through_right = reach.all }
  reach
}

// Whether a chain says how an operator on the first level groups with a later one on the second.
//
// Take a chain of constraints that leads from p down to q. Then p is at least as tight as q, and if
// they share a level, so does the whole chain. So a left constraint anywhere in it settles that
// "a p b q c" groups to the left, and a right one settles that "a q b p c" groups to the right.
// With no such chain, the opposite constraint closes no cycle that goes both ways, so some table
// meets it. The same goes for "p a q b", where p is a prefix operator.
pub fn settles(reach: [Reach], first: Size, second: Size) -> Bool {
  reach[first].through_left.has(second) or reach[second].through_right.has(first)
}

// Continues the chains through one more constraint, which the table needn't meet. Its pair has to
// be an open one, so that any cycle that it closes goes only one way, and adds nothing to a chain.
pub fn extend_chains(edit reach: [Reach], table: Table, constraint: Constraint) {
  proved require starts_at_each_level(reach, table)
  claim starts_at_each_level(reach, table)
  claim settles_pair(reach, table, constraint.first_name(), constraint.second_name())
  claim every first: Name {
    every second: Name {
      if settles_pair(old reach, table, first, second) { settles_pair(reach, table, first, second) }
    }
  }

  claim every other: Table {
    if obeys(other, table, old reach) and meets(other, constraint) { obeys(other, table, reach) }
  }

  from = table.level_number(constraint.earlier()) else panic("the table has every operator")
  to = table.level_number(constraint.later()) else panic("the table has every operator")
  onward = copy reach[to]
  for level in 0..reach.size {
    invariant every i in 0..level {
      reach[i].is_join_of((old reach)[i], from, constraint.direction, onward)
    }

    invariant every i in level..reach.size { identical(reach[i], (old reach)[i]) }

    reach[level].join(from, constraint.direction, onward)
  }

  prove every other: Table {
    if obeys(other, table, old reach) and meets(other, constraint) { obeys(other, table, reach) }
  } by {
    joined_chains_bind(other, table, old reach, reach, constraint)
  }
}

// Adds the chains that reach a level, leave it in this direction, and go on as `onward` does.
fn Reach.join(edit self, level: Size, direction: Direction, onward: Reach) {
  claim @is_join_of(old self, level, direction, onward)

  if not @all.has(level) { return }
  has_left = direction is :left or @through_left.has(level)
  has_right = direction is :right or @through_right.has(level)
  @all.add_all(onward.all)
  @through_left.add_all(if has_left { onward.all } else { onward.through_left })
  @through_right.add_all(if has_right { onward.all } else { onward.through_right })
}
