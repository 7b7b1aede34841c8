// Finds a table that meets the examples' constraints, or a cycle of them that no table can meet.
//
// A constraint is an edge from an operator to one that's no tighter. So operators on a cycle have
// to share a level, and the edges between them all have to go in that level's direction. Nothing
// else can stand in the way, since the strongly connected components can each have a level to
// themselves.

import graph { Network }
import ./evidence { Constraint, Evidence }
import ./precedence { Direction, Level, Table }

// A constraint, with the index of an example that it comes from.
pub data Finding { example: Size, constraint: Constraint }

pub type Answer = fits(Table) | cycle(List<Finding>)

// Operators are numbered by their positions in `operators`, and edge i stands for `findings[i]`.
type Ordering { operators: Set<Text>, findings: List<Finding>, edges: List<Edge>, network: Network }
data Edge { from: Int, to: Int, direction: Direction }

// A cycle's examples are all needed: without any one of them, a table would fit the rest.
pub fn solve(evidence: [Evidence]) -> Answer {
  answer = solve_some(evidence, List.filled_by(evidence.size, at => Size(at)))
  if answer is :cycle(cycle) { :cycle(shrink(evidence, cycle)) } else { answer }
}

// The indexes of the examples that a cycle draws on, in ascending order.
pub fn examples_in(cycle: [Finding]) -> List<Size> {
  Set.of(cycle.map(finding => finding.example)).keys().sorted()
}

// Tries doing without each example in turn. Even a shortest cycle may not need them all, since its
// examples have other constraints too. One pass is enough, because fewer examples never conflict
// more.
fn shrink(evidence: [Evidence], take first_cycle: List<Finding>) -> List<Finding> {
  candidates = examples_in(first_cycle)
  var cycle = first_cycle
  for candidate in candidates {
    kept = examples_in(cycle)
    if not kept.has(candidate) { continue }
    if solve_some(evidence, kept.filter(each => each != candidate)) is :cycle(smaller) {
      cycle = smaller
    }
  }

  cycle
}

// Only the examples whose indexes are in `chosen` count.
fn solve_some(evidence: [Evidence], chosen: [Size]) -> Answer {
  ordering = Ordering.of(evidence, chosen)
  components = ordering.network.graph.strongly_connected_components()
  if ordering.find_cycle(components) is some(cycle) { return :cycle(cycle) }
  :fits(ordering.to_table(components))
}

fn Ordering.of(evidence: [Evidence], chosen: [Size]) -> Ordering {
  var operators = Set<Text>(), seen = Set<Constraint>(), findings = List<Finding>()
  for example in chosen {
    operators.add_all(evidence[example].operators)
    for constraint in evidence[example].constraints {
      if seen.add(constraint) { findings.push(Finding { example, constraint }) }
    }
  }

  edges = seen.map(constraint => Edge {
    from: number_of(operators, constraint.earlier()),
    to: number_of(operators, constraint.later()),
    direction: constraint.direction,
  })

  network = Network.from_edges(operators.size, edges.map(edge => (edge.from, edge.to)))
    else panic("there are more than 2^30 different operators or constraints")
  Ordering { operators, findings, edges, network }
}

fn number_of(operators: Set<Text>, symbol: Str) -> Int {
  operators.position(symbol) else panic("a constraint only names its example's operators")
}

fn Edge.is_on_cycle(self, components: graph.Components) -> Bool {
  components.labels[@from] == components.labels[@to]
}

// Finds a cycle that has edges of both directions. Somewhere on it, a right edge follows a left
// one, so this looks for two such edges and then for the shortest way back.
fn Ordering.find_cycle(self, components: graph.Components) -> List<Finding>? {
  var left_edge_into = Map<Int, Size>()
  for at, edge in @edges {
    if edge.direction is :left and edge.is_on_cycle(components) {
      _ = left_edge_into.get_or_insert(edge.to, at)
    }
  }

  for right, edge in @edges {
    if edge.direction is :left or not edge.is_on_cycle(components) { continue }
    left = left_edge_into.get(edge.from) else continue
    way_back = @network.shortest_path(edge.to, @edges[left].from, List.filled(@edges.size, u32(1)))
      else panic("both ends are in one component")
    var cycle: List<Finding> = [@findings[left], @findings[right]]
    for at in way_back.edges { cycle.push(@findings[at]) }
    return cycle
  }

  none
}

// A component's number is higher than those that it leads to, so it serves as the level's number.
fn Ordering.to_table(self, components: graph.Components) -> Table {
  var levels = List.filled(components.count, Level { associativity: :left, operators: [] })
  for number, symbol in @operators.keys() {
    levels[components.labels[number]].operators.push(symbol)
  }

  for edge in @edges {
    if edge.is_on_cycle(components) {
      levels[components.labels[edge.from]].associativity = edge.direction
    }
  }

  Table.new(levels) catch e {
    panic("each operator was read from text, and is on one level: {e}")
  }
}
