// Finds a table that meets the examples' constraints, or a cycle of them that no table can meet.
//
// A constraint is an edge from an operator to one that's no tighter. So operators on a cycle have
// to share a level, and the edges between them all have to go in that level's direction. Nothing
// else can stand in the way, since the strongly connected components can each have a level to
// themselves.
//
// Only left edges leave a prefix operator, and only right ones enter it. So any cycle through one
// goes both ways, and if there's none, it's a component by itself.

part proofs/solver

import graph { Network }
import ./evidence { Constraint, Evidence, Finding, meets_all }
import ./lists { Name, OperatorLists, is_listed }
import ./precedence { Direction, Level, Table, associativity_of }
import ./proofs/chains { max_levels }
import ./verify

pub type Answer = fits(Table) | cycle(List<Finding>)

// Operators are numbered by their positions in `operators`, and edge i stands for `findings[i]`.
type Ordering { operators: Set<Name>, findings: List<Finding>, edges: List<Edge>, network: Network }
data Edge { from: Size, to: Size, direction: Direction }

// Finding a shortest cycle takes a search from each operator, where any other takes just one.
type Wanted = shortest_cycle | any_cycle

// A cycle's examples are all needed: without any one of them, a table would fit the rest.
pub fn solve(evidence: [Evidence], lists: OperatorLists? = none) -> Answer {
  claim if result is :fits(table) {
    every each in evidence { each.allows(table) }
  }

  claim if result is :fits(table) {
    has_right_operators(table, evidence, lists) and table.levels.size <= max_levels
  }

  claim if result is :cycle(cycle) { verify.is_reason(cycle, evidence) }
  claim if result is :cycle(cycle) { verify.rules_out_every_table(cycle, evidence) }
  claim if result is :cycle(cycle) {
    every finding in cycle { is_needed(finding.example, cycle, evidence, lists) }
  }

  match solve_some(
    evidence,
    lists,
    List.filled_by(evidence.size, at => Size(at)),
    :shortest_cycle,
  ) {
    :fits(table) => :fits(table)
    :cycle(first_cycle) => :cycle(shrink(evidence, lists, first_cycle))
  }
}

// A table of these operators that meets the constraints, if there is one. `solve` only keeps
// examples apart so that it can name those in a conflict. None is named here, so the constraints
// can all go in as the evidence of one.
pub fn table_meeting(
  take constraints: Set<Constraint>,
  take operators: Set<Name>,
  lists: OperatorLists?,
) -> Table? {
  claim if result is some(table) {
    meets_all(table, old constraints) and every name: Name {
      table.has(name) == ((old operators).has(name) or is_listed(lists, name))
    }
  }

  if solve([Evidence { operators, constraints }], lists) is :fits(table) { table } else { none }
}

// The indexes of the examples that a cycle draws on, in ascending order.
pub fn examples_in(cycle: [Finding]) -> List<Size> {
  claim every at in 1..result.size { result[at - 1] < result[at] }
  claim every finding in cycle { result.has(finding.example) }
  claim every example in result {
    any finding in cycle { finding.example == example }
  }

  Set.of(cycle.map(finding => finding.example)).keys().sorted()
}

// Tries doing without each example in turn. Even a shortest cycle may not need them all, since its
// examples have other constraints too. One pass is enough, because fewer examples never conflict
// more.
fn shrink(
  evidence: [Evidence],
  lists: OperatorLists?,
  take first_cycle: List<Finding>,
) -> List<Finding> {
  proved require verify.is_reason(first_cycle, evidence)
  proved require verify.rules_out_every_table(first_cycle, evidence)
  claim verify.is_reason(result, evidence) and verify.rules_out_every_table(result, evidence)
  claim every finding in result { is_needed(finding.example, result, evidence, lists) }

  candidates = examples_in(first_cycle)
  shortest_size = first_cycle.size
  var cycle = first_cycle
  for at, candidate in candidates {
    invariant every finding in cycle {
      candidates[at..].has(finding.example) or is_needed(finding.example, cycle, evidence, lists)
    }

    kept = examples_in(cycle)
    if not kept.has(candidate) { continue }
    match solve_some(evidence, lists, kept.filter(each => each != candidate), :any_cycle) {
      :fits(table) => {
        prove fits_the_rest(table, candidate, cycle, evidence, lists)
      }
      :cycle(smaller) => {
        proof stays_needed(cycle, smaller, evidence, lists)
        cycle = smaller
      }
    }
  }

  if cycle.size == shortest_size { return cycle }

  // The examples that are left may have a shorter cycle, which is a clearer reason to show.
  :cycle(shortest) = solve_some(evidence, lists, examples_in(cycle), :shortest_cycle)
    else panic("these examples have a cycle")
  proof stays_needed(cycle, shortest, evidence, lists)
  shortest
}

// Only the examples whose indexes are in `chosen` count. Both kinds of answer are checked here,
// since the tables that `shrink` finds are what shows that an example is needed.
fn solve_some(
  evidence: [Evidence],
  lists: OperatorLists?,
  chosen: [Size],
  wanted: Wanted,
) -> Answer {
  claim if result is :fits(table) {
    every at in chosen { at < evidence.size and evidence[at].allows(table) }
  }

  claim if result is :fits(table) {
    has_right_operators(table, evidence, lists) and table.levels.size <= max_levels
  }

  claim if result is :cycle(cycle) {
    verify.is_reason(cycle, evidence)
      and verify.rules_out_every_table(cycle, evidence)
      and every finding in cycle { chosen.has(finding.example) }
  }

  ordering = Ordering.of(evidence, lists, chosen)
  components = ordering.network.graph.strongly_connected_components()
  if ordering.find_cycle(components, wanted) is some(cycle) {
    if not verify.is_contradiction(cycle, evidence) { panic("the solver's cycle is wrong") }
    return :cycle(cycle)
  }

  table = ordering.to_table(components)
  if not verify.is_solution(table, evidence, chosen) { panic("the solver's table is wrong") }
  :fits(table)
}

fn Ordering.of(evidence: [Evidence], lists: OperatorLists?, chosen: [Size]) -> Ordering {
  claim every finding in result.findings { chosen.has(finding.example) }
  claim every name in result.operators {
    is_listed(lists, name) or any each in evidence { each.operators.has(name) }
  }

  claim every name: Name {
    if is_listed(lists, name) { result.operators.has(name) }
  }

  var operators = Set<Name>(), seen = Set<Constraint>(), findings = List<Finding>()
  for example in chosen {
    operators.add_all(evidence[example].operators)
    for constraint in evidence[example].constraints {
      if seen.add(constraint) { findings.push(Finding { example, constraint }) }
    }
  }

  if lists is some(listed) { operators.extend(listed.names()) }
  edges = seen.map(constraint => Edge {
    from: node_of(operators, constraint.earlier()),
    to: node_of(operators, constraint.later()),
    direction: constraint.direction,
  })

  network = Network.from_edges(operators.size, edges.map(edge => (Int(edge.from), Int(edge.to))))
    else panic("there are more than 2^30 different operators or constraints")
  Ordering { operators, findings, edges, network }
}

fn node_of(operators: Set<Name>, name: Name) -> Size {
  operators.position(name) else panic("a constraint only names its example's operators")
}

fn Edge.is_on_cycle(self, components: graph.Components) -> Bool {
  components.labels[@from] == components.labels[@to]
}

// Finds a cycle that has edges of both directions. Somewhere on it, an operator is entered by a
// left edge and then exited by a right one.
fn Ordering.find_cycle(self, components: graph.Components, wanted: Wanted) -> List<Finding>? {
  claim if result is some(cycle) {
    every finding in cycle { @findings.has(finding) }
  }

  on_cycles = @edges.filter(edge => edge.is_on_cycle(components))
  entered = Set.of(on_cycles.filter(edge => edge.direction is :left).map(edge => edge.to))
  exited = Set.of(on_cycles.filter(edge => edge.direction is :right).map(edge => edge.from))
  var shortest: List<Finding>? = none
  for start in entered.intersection(exited) {
    cycle = @shortest_cycle_from(start)
    if wanted is :any_cycle or cycle.size == 2 { return cycle }
    if shortest is some(best) and best.size <= cycle.size { continue }
    shortest = cycle
  }

  shortest
}

// An edge that the search has taken, and the position of the step that led to it.
data Step { edge: Size, previous: Size? }

// Searches breadth first, starting along a right edge, until a left edge leads back.
fn Ordering.shortest_cycle_from(self, start: Size) -> List<Finding> {
  claim every finding in result { @findings.has(finding) }

  var steps = List<Step>(), expanded = Set<Size>(), at: Size = 0
  for edge in @network.out_edges(start) {
    if @edges[edge].direction is :right { steps.push(Step { edge, previous: none }) }
  }

  while at < steps.size {
    reached = @edges[steps[at].edge].to
    if expanded.add(reached) {
      for edge in @network.out_edges(reached) {
        steps.push(Step { edge, previous: at })
        if @edges[edge].to == start and @edges[edge].direction is :left {
          return @trace_back(steps)
        }
      }
    }

    at += 1
  }

  panic("the operator has an edge in each direction within its component")
}

// The findings on the way to the last step, in order.
fn Ordering.trace_back(self, steps: [Step]) -> List<Finding> {
  claim every finding in result { @findings.has(finding) }

  var backward = List<Finding>(), position: Size? = steps.size - 1
  while position is some(at) {
    backward.push(@findings[steps[at].edge])
    position = steps[at].previous
  }

  backward.reversed()
}

// A component's number is higher than those that it leads to, so it serves as the level's number.
fn Ordering.to_table(self, components: graph.Components) -> Table {
  claim result.levels.size == components.count
  claim every name: Name { result.has(name) == @operators.has(name) }

  var levels = List.filled(components.count, Level { associativity: :left, operators: [] })
  for edge in @edges {
    invariant every level in levels { level.operators.is_empty() and level.kind() is :binary }

    if edge.is_on_cycle(components) {
      levels[components.labels[edge.from]].associativity = associativity_of(edge.direction)
    }
  }

  names = @operators.keys()
  for number, name in names {
    invariant levels.size == components.count
    invariant every level in levels {
      (level.kind() is :binary or not level.operators.is_empty())
        and every each in level.operators { @operators.has(level.name_of(each)) }
    }

    invariant every i in 0..number {
      i < components.labels.size
        and 0 <= components.labels[i] < levels.size
        and levels[components.labels[i]].has(names[i])
    }

    edit level = levels[components.labels[number]]
    if not level.operators.is_empty() and (name.kind is :prefix or level.kind() is :prefix) {
      panic("a prefix operator is on no cycle")
    }

    if name.kind is :prefix { level.associativity = :prefix }
    level.operators.push(name.symbol)
  }

  Table.new(levels) catch e {
    panic("each operator was read from text, and is on one level: {e}")
  }
}
