// Checks the solver's answers. These checks are proved, so the search that they follow needn't be.

part proofs/verify

import ./evidence { Constraint, Evidence, Finding, meets }
import ./precedence { Table, associativity_of }

// Whether the table fits the examples whose indexes are in `chosen`.
internal fn is_solution(table: Table, evidence: [Evidence], chosen: [Size]) -> Bool {
  claim result == every at in chosen { at < evidence.size and evidence[at].allows(table) }

  chosen.all(at => {
    each = evidence.get(at) else return false
    each.operators.all(name => table.level_number(name) is not none)
      and each.constraints.all(constraint => is_met(table, constraint))
  })
}

internal fn is_met(table: Table, constraint: Constraint) -> Bool {
  claim result == meets(table, constraint)

  earlier = table.level_number(constraint.earlier()) else return false
  later = table.level_number(constraint.later()) else return false
  earlier > later
    or (earlier == later
      and table.levels[earlier].associativity == associativity_of(constraint.direction))
}

// Whether the findings really come from their examples, and form a cycle that goes both ways.
internal fn is_contradiction(cycle: [Finding], evidence: [Evidence]) -> Bool {
  claim result == is_reason(cycle, evidence)
  claim if result { rules_out_every_table(cycle, evidence) }

  for at, finding in cycle {
    invariant every i in 0..at { is_supported(cycle[i], evidence) and leads_to_next(cycle, i) }

    source = evidence.get(finding.example) else return false
    next = cycle[if at + 1 < cycle.size { at + 1 } else { 0 }]
    if not source.constraints.has(finding.constraint) { return false }
    if finding.constraint.later() != next.constraint.earlier() { return false }
  }

  left = cycle.find_where(finding => finding.constraint.direction is :left) else return false
  right = cycle.find_where(finding => finding.constraint.direction is :right) else return false
  prove every table: Table {
    not every finding in cycle { meets(table, finding.constraint) }
  } by {
    if every finding in cycle { meets(table, finding.constraint) } {
      is_on_one_level(table, cycle, left)
      is_on_one_level(table, cycle, right)
    }
  }

  true
}
