import random { Rng }

const operator_count = 9

fn random_constraint(edit rng: Rng) -> Constraint {
  Constraint {
    first: "op{rng.below(operator_count)}",
    second: "op{rng.below(operator_count)}",
    direction: if rng.chance(0.5) { :left } else { :right },
  }
}

// A chain of constraints, by its two ends and the directions that it has.
data Chain { from: Text, to: Text, has_left: Bool, has_right: Bool }

// Lengthens every chain by every constraint, until one that goes both ways is back at its start.
fn size_of_shortest_cycle(constraints: [Constraint]) -> Int? {
  var chains = Set.of(constraints.map(each => {
    Chain { from: each.first, to: each.first, has_left: false, has_right: false }
  }))

  for size in 1..=2 * operator_count {
    var longer = Set<Chain>()
    for chain in chains {
      for next in constraints {
        is_left = next.direction is :left
        if chain.to != if is_left { next.first } else { next.second } { continue }
        longer.put(Chain {
          from: chain.from,
          to: if is_left { next.second } else { next.first },
          has_left: chain.has_left or is_left,
          has_right: chain.has_right or not is_left,
        })
      }
    }

    if longer.any(each => each.from == each.to and each.has_left and each.has_right) { return size }
    chains = longer
  }

  none
}

test "the first cycle is a shortest one, and there's none only if the model finds none" {
  set_time_limit(120s)

  var rng = random.new(each(0..4)), sizes = Set<Int?>()
  for _ in 0..150 {
    constraints = List.filled_by(rng.between(8, 20), _ => random_constraint(edit rng))
    evidence = constraints.map(each => Evidence {
      operators: Set.of([each.first_name(), each.second_name()]),
      constraints: Set.of([each]),
    })

    answer =
      solve_some(evidence, none, List.filled_by(evidence.size, at => Size(at)), :shortest_cycle)
    size: Int? = if answer is :cycle(cycle) { cycle.size } else { none }
    expect size == size_of_shortest_cycle(constraints)
    sizes.put(size)
  }

  expect sizes.has(none) and [2, 3, 4, 5].all(size => sizes.has(size))
}

test "the cycle that's shown is a shortest one of the examples that it names" {
  set_time_limit(120s)

  var rng = random.new(each(0..4))
  for _ in 0..150 {
    evidence = List.filled_by(6, _ => {
      constraints = List.filled_by(4, _ => random_constraint(edit rng))
      Evidence {
        operators: Set.of(constraints.flat_map(each => [each.first_name(), each.second_name()])),
        constraints: Set.of(constraints),
      }
    })

    :cycle(cycle) = solve(evidence) else continue
    named = examples_in(cycle).flat_map(at => evidence[at].constraints.keys())
    expect size_of_shortest_cycle(named) == cycle.size
  }
}
