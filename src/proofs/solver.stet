// The terms in the solver's claims, and why an example stays needed as its conflict shrinks.

part of solver

// Whether the table has every listed operator, and no other but the examples' own.
pub spec fn has_right_operators(table: Table, evidence: [Evidence], lists: OperatorLists?) -> Bool {
  every name: Name {
    if is_listed(lists, name) {
      table.has(name)
    } else {
      not table.has(name) or any each in evidence { each.operators.has(name) }
    }
  }
}

// Whether some table fits all of the cycle's other examples.
pub spec fn is_needed(
  example: Int,
  cycle: [Finding],
  evidence: [Evidence],
  lists: OperatorLists?,
) -> Bool {
  any table: Table { fits_the_rest(table, example, cycle, evidence, lists) }
}

pub spec fn fits_the_rest(
  table: Table,
  left_out: Int,
  cycle: [Finding],
  evidence: [Evidence],
  lists: OperatorLists?,
) -> Bool {
  has_right_operators(table, evidence, lists) and every other in cycle {
    other.example == left_out
      or (other.example < evidence.size and evidence[other.example].allows(table))
  }
}

proof fn stays_needed(
  cycle: [Finding],
  smaller: [Finding],
  evidence: [Evidence],
  lists: OperatorLists?,
) {
  require every finding in smaller {
    any other in cycle { other.example == finding.example }
  }

  claim every finding in smaller {
    if is_needed(finding.example, cycle, evidence, lists) {
      is_needed(finding.example, smaller, evidence, lists)
    }
  }
}
