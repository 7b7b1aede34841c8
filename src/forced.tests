import ./precedence { Level }

// Whether the operators +, * and ^ have to share a level, if each of these pairs groups to the
// left.
fn is_forced(pairs: [(Str, Str)]) -> Bool {
  table = Table.new([
    Level { associativity: :left, operators: ["<"] },
    Level { associativity: :left, operators: ["+", "*", "^"] },
  ])

  constraints = pairs.map(((first, second)) => Constraint { first, second, direction: :left })
  has_only_forced_levels(table, Set.of(constraints))
}

test "a shared level is only forced if chains lead both ways between all its operators" {
  expect is_forced([("+", "*"), ("*", "^"), ("^", "+"), ("+", "<")])
  expect not is_forced([("+", "*"), ("*", "^")])
  expect not is_forced([("^", "*"), ("*", "+")])
  expect not is_forced([("+", "*"), ("*", "+")])
  expect not is_forced([])
}
