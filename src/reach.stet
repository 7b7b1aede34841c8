// Works out where chains of constraints lead from each of a table's levels.

import bitset { BitSet }
import ./chains { leads, leads_through }
import ./evidence { Constraint, meets_all }
import ./precedence { Direction, Table }

// A constraint, as seen from the level of the operator that it applies earlier.
data Edge { to: Size, direction: Direction }

// The levels that chains from one level lead to: any chain, and those with a constraint of each
// kind.
pub data Reach { all: BitSet, through_left: BitSet, through_right: BitSet }

pub fn reach_by_level(table: Table, constraints: Set<Constraint>) -> List<Reach> {
  proved require meets_all(table, constraints)
  claim result.size == table.levels.size
  claim every level, reach in result { is_reach_of(reach, table, constraints, level) }

  // An edge never leads to a tighter level, so each level only needs those that are already done.
  var done = List<Reach>()
  for level, edges in edges_by_level(table, constraints) {
    invariant done.size == level
    invariant every i in 0..level { is_reach_of(done[i], table, constraints, i) }

    reach = Reach.of(level, edges, done)
    prove every to: Int { reach.all.has(to) == leads(table, constraints, level, to) }
    prove every to: Int {
      reach.through_left.has(to) == leads_through(table, constraints, level, to, :left)
    }

    prove every to: Int {
      reach.through_right.has(to) == leads_through(table, constraints, level, to, :right)
    }

    done.push(reach)
  }

  done
}

// For each level, where its constraints lead and in which direction they group.
fn edges_by_level(table: Table, constraints: Set<Constraint>) -> List<Set<Edge>> {
  proved require meets_all(table, constraints)
  claim never panics
  claim result.size == table.levels.size
  claim every constraint in constraints {
    table.number_of(constraint.earlier()) is some(from)
      and table.number_of(constraint.later()) is some(to)
      and result[from].has(Edge { to, direction: constraint.direction })
  }

  claim every from, edges in result {
    every edge in edges {
      any constraint in constraints {
        table.height(constraint.earlier()) == from
          and table.height(constraint.later()) == edge.to
          and constraint.direction == edge.direction
      }
    }
  }

  var edges_from = List.filled(table.levels.size, Set<Edge>())
  for constraint in constraints {
    from = table.number_of(constraint.earlier()) else panic("the table has every operator")
    to = table.number_of(constraint.later()) else panic("the table has every operator")
    edges_from[from].put(Edge { to, direction: constraint.direction })
  }

  edges_from
}

// Works out a level's reach from its edges, and the reach of each looser level.
fn Reach.of(level: Size, edges: Set<Edge>, looser: [Reach]) -> Reach {
  proved require looser.size == level and every edge in edges { edge.to <= level }
  claim every to: Int {
    result.all.has(to)
      == (to == level or any edge in edges { edge.to < level and looser[edge.to].all.has(to) })
  }

  claim every direction: Direction {
    every to: Int {
      result.has_through(to, direction)
        == if edges.has(Edge { to: level, direction }) {
          result.all.has(to)
        } else {
          any edge in edges { edge.leads_through(looser, to, direction) }
        }
    }
  }

  var reach = Reach { all: BitSet.of([level]), through_left: BitSet(), through_right: BitSet() }
  for edge in edges {
    invariant every to: Int {
      reach.through_left.has(to) == any done in edges {
        not _rest.has(done) and done.leads_through(looser, to, :left)
      }
    }

    invariant every to: Int {
      reach.through_right.has(to) == any done in edges {
        not _rest.has(done) and done.leads_through(looser, to, :right)
      }
    }

    if edge.to == level { continue }
    reach.all.add_all(looser[edge.to].all)
    reach.through_left.add_all(looser[edge.to].through_left)
    reach.through_right.add_all(looser[edge.to].through_right)
    edit through = if edge.direction is :left { reach.through_left } else { reach.through_right }
    through.add_all(looser[edge.to].all)
  }

  // Any chain from here can begin with a constraint inside the level.
  if edges.has(Edge { to: level, direction: :left }) { reach.through_left = reach.all }
  if edges.has(Edge { to: level, direction: :right }) { reach.through_right = reach.all }
  reach
}

// Whether a chain says how an operator on the first level groups with a later one on the second.
pub fn settles(reach: [Reach], first: Size, second: Size) -> Bool {
  reach[first].through_left.has(second) or reach[second].through_right.has(first)
}

// Continues the chains through one more constraint, which the table needn't meet. Its pair has to
// be an open one, so that any cycle that it closes goes only one way, and adds nothing to a chain.
pub fn add_constraint(edit reach: [Reach], table: Table, constraint: Constraint) {
  from = table.number_of(constraint.earlier()) else panic("the table has every operator")
  to = table.number_of(constraint.later()) else panic("the table has every operator")
  onward = copy reach[to]
  for edit each in reach {
    if each.all.has(from) { each.join(from, constraint.direction, onward) }
  }
}

// Adds the chains that reach a level, leave it in this direction, and go on as `onward` does.
fn Reach.join(edit self, level: Size, direction: Direction, onward: Reach) {
  has_left = direction is :left or @through_left.has(level)
  has_right = direction is :right or @through_right.has(level)
  @all.add_all(onward.all)
  @through_left.add_all(if has_left { onward.all } else { onward.through_left })
  @through_right.add_all(if has_right { onward.all } else { onward.through_right })
}

spec fn is_reach_of(reach: Reach, table: Table, constraints: Set<Constraint>, from: Int) -> Bool {
  every to: Int {
    reach.all.has(to) == leads(table, constraints, from, to)
      and reach.through_left.has(to) == leads_through(table, constraints, from, to, :left)
      and reach.through_right.has(to) == leads_through(table, constraints, from, to, :right)
  }
}

spec fn Reach.has_through(self, to: Int, direction: Direction) -> Bool {
  if direction is :left { @through_left.has(to) } else { @through_right.has(to) }
}

// Whether a chain that starts down this edge has a constraint in this direction.
spec fn Edge.leads_through(self, looser: [Reach], to: Int, direction: Direction) -> Bool {
  looser.get(@to) is some(reach)
    and (reach.has_through(to, direction) or (@direction == direction and reach.all.has(to)))
}
