// What makes a cycle a contradiction, and why no table can meet one.

part of verify

pub spec fn rules_out_every_table(cycle: [Finding], evidence: [Evidence]) -> Bool {
  (every finding in cycle { finding.example < evidence.size }) and every table: Table {
    any finding in cycle { not evidence[finding.example].allows(table) }
  }
}

pub spec fn is_reason(cycle: [Finding], evidence: [Evidence]) -> Bool {
  is_two_way_cycle(cycle) and every finding in cycle { is_supported(finding, evidence) }
}

// Whether each constraint leads to the next and the last to the first, and both directions occur.
pub spec fn is_two_way_cycle(cycle: [Finding]) -> Bool {
  (every at in 0..cycle.size { leads_to_next(cycle, at) })
    and (any finding in cycle { finding.constraint.direction is :left })
    and any finding in cycle { finding.constraint.direction is :right }
}

spec fn is_supported(finding: Finding, evidence: [Evidence]) -> Bool {
  finding.example < evidence.size and evidence[finding.example].constraints.has(finding.constraint)
}

spec fn leads_to_next(cycle: [Finding], at: Int) -> Bool {
  0 <= at < cycle.size
    and cycle[at].constraint.later()
      == cycle[if at + 1 < cycle.size { at + 1 } else { 0 }].constraint.earlier()
}

// Levels never rise along the cycle, and it ends where it began.
proof fn is_on_one_level(table: Table, cycle: [Finding], at: Int) {
  require 0 <= at < cycle.size
  require every i in 0..cycle.size {
    leads_to_next(cycle, i) and meets(table, cycle[i].constraint)
  }

  claim table.height(cycle[at].constraint.earlier()) == table.height(cycle[0].constraint.earlier())
  claim table.height(cycle[at].constraint.later()) == table.height(cycle[0].constraint.earlier())

  never_rises(table, cycle, 0, at)
  never_rises(table, cycle, at, cycle.size - 1)
}

proof fn never_rises(table: Table, cycle: [Finding], from: Int, to: Int) {
  require 0 <= from <= to < cycle.size
  require every i in 0..cycle.size {
    leads_to_next(cycle, i) and meets(table, cycle[i].constraint)
  }

  decreases to - from
  claim table.height(cycle[from].constraint.earlier())
    >= table.height(cycle[to].constraint.earlier())
  claim table.height(cycle[from].constraint.later()) >= table.height(cycle[to].constraint.later())

  if from < to { never_rises(table, cycle, from + 1, to) }
}
