import ./evidence { Example }
import ./precedence { Level }

fn evidence_of(groupings: [Str]) -> List<Evidence> {
  groupings.map(grouping => {
    Evidence.of(Example { expression: grouping.replace("(", "").replace(")", ""), grouping })
  })
}

// The first constraint of each example.
fn findings(evidence: [Evidence]) -> List<Finding> {
  List.filled_by(evidence.size, at => Finding {
    example: at,
    constraint: evidence[at].constraints.key_at(0),
  })
}

test "a table is only a solution if it has every operator and groups them rightly" {
  table = Table.new([Level { associativity: :left, operators: ["-"] }])
  expect is_solution(table, evidence_of(["(a - b) - c"]), [0])
  expect not is_solution(table, evidence_of(["a - (b - c)"]), [0])
  expect not is_solution(table, evidence_of(["a + b"]), [0])
  expect is_solution(table, evidence_of(["a + b", "(a - b) - c"]), [1])
}

test "a contradiction has to close, go both ways and come from its examples" {
  both_ways = evidence_of(["(a + b) * c", "a + (b * c)"])
  expect is_contradiction(findings(both_ways), both_ways)
  expect not is_contradiction(findings(both_ways), both_ways.reversed())
  expect not is_contradiction([], both_ways)

  one_way = evidence_of(["(a + b) * c", "(a * b) + c"])
  expect not is_contradiction(findings(one_way), one_way)

  open = evidence_of(["(a + b) * c", "a - (b * c)"])
  expect not is_contradiction(findings(open), open)
}
