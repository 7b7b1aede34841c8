// What's claimed of the guesses, what holds while a round of them is made, and what follows once it
// has been.

part of guess

import ../reach { a_settled_pair_is_fixed, follows_from, has_one_grouping, starts_at_each_level }

// Whether no table that meets the constraints makes the same guesses for these pairs, and more.
spec fn guesses_all_it_can(
  guided: Table,
  table: Table,
  constraints: Set<Constraint>,
  expected: Table,
  pairs: Pairs,
) -> Bool {
  every other: Table {
    if other.covers(table)
        and meets_all(other, constraints)
        and keeps_guesses(other, guided, expected, pairs) {
      guesses_alike(other, guided, expected, pairs)
    }
  }
}

// Whether the other table groups as expected each of these pairs that this one does.
pub spec fn keeps_guesses(other: Table, table: Table, expected: Table, pairs: Pairs) -> Bool {
  every first: Name {
    every second: Name {
      if pairs.can_have(first)
          and table.direction(first, second) is some(direction)
          and expected.direction(first, second) == direction {
        other.direction(first, second) == direction
      }
    }
  }
}

// Whether the other table agrees with this one on each of these pairs that the expected table has.
pub spec fn guesses_alike(other: Table, table: Table, expected: Table, pairs: Pairs) -> Bool {
  every first: Name {
    every second: Name {
      if pairs.can_have(first)
          and table.has(first)
          and table.has(second)
          and expected.has(first)
          and expected.has(second) {
        other.direction(first, second) == table.direction(first, second)
      }
    }
  }
}

spec fn Round.has(self, name: Name) -> Bool {
  @pairs.can_have(name) and @table.has(name) and @expected.has(name)
}

spec fn Round.has_operator(self, operator: ExpectedOperator) -> Bool {
  @has(operator.name) and @table.level_number(operator.name) == operator.solver_level
}

spec fn Round.has_all(self, level: [ExpectedOperator]) -> Bool {
  every each in level { @has_operator(each) }
}

spec fn Round.can_guess(self, constraint: Constraint) -> Bool {
  @pairs.can_have(constraint.first_name()) and meets(@expected, constraint)
}

spec fn is_among(name: Name, levels: [List<ExpectedOperator>]) -> Bool {
  any level in levels {
    any each in level { each.name == name }
  }
}

// Whether `reach` only has chains that the constraints bear out.
spec fn Guesses.has_true_chains(self, table: Table) -> Bool {
  starts_at_each_level(@reach, table) and follows_from(@reach, table, @constraints)
}

// Whether only the round's guesses have been added, and what was settled still is.
spec fn Guesses.extends(self, before: Guesses, round: Round) -> Bool {
  (every constraint in before.constraints { @constraints.has(constraint) })
    and (every constraint in @constraints {
      before.constraints.has(constraint) or round.can_guess(constraint)
    })
    and every first: Name {
      every second: Name {
        if settles_pair(before.reach, round.table, first, second) {
          settles_pair(@reach, round.table, first, second)
        }
      }
    }
}

spec fn Guesses.settles_all(self, round: Round) -> Bool {
  every first: Name {
    every second: Name {
      if round.has(first) and round.has(second) { settles_pair(@reach, round.table, first, second) }
    }
  }
}

spec fn Guesses.settles_both(
  self,
  table: Table,
  one: ExpectedOperator,
  other: ExpectedOperator,
) -> Bool {
  settles_pair(@reach, table, one.name, other.name)
    and settles_pair(@reach, table, other.name, one.name)
}

spec fn Guesses.settles_between(
  self,
  table: Table,
  ones: [ExpectedOperator],
  others: [ExpectedOperator],
) -> Bool {
  every one in ones {
    every other in others { @settles_both(table, one, other) }
  }
}

// Whether the levels are settled that are nearer than this, or as near and both before `at`.
spec fn Guesses.settles_up_to(
  self,
  table: Table,
  levels: [List<ExpectedOperator>],
  distance: Int,
  at: Int,
) -> Bool {
  every j in 0..levels.size {
    every i in 0..=j {
      if j - i < distance or (j - i == distance and j < at) {
        @settles_between(table, levels[i], levels[j])
      }
    }
  }
}

// The guesses leave each pair one grouping, so a table that keeps them all has no more to make.
proof fn no_table_guesses_more(guided: Table, given: Set<Constraint>, round: Round, made: Guesses) {
  require meets_all(guided, made.constraints),
    guided.covers(round.table),
    round.table.covers(guided)
  require made.has_true_chains(round.table), made.settles_all(round)
  require every constraint in made.constraints {
    given.has(constraint) or round.can_guess(constraint)
  }

  claim guesses_all_it_can(guided, round.table, given, round.expected, round.pairs)

  prove every other: Table {
    if meets_all(other, given) and keeps_guesses(other, guided, round.expected, round.pairs) {
      meets_all(other, made.constraints)
    }
  }

  prove every first: Name {
    every second: Name {
      if round.has(first) and round.has(second) {
        has_one_grouping(round.table, made.constraints, first, second)
      }
    }
  } by {
    if round.has(first) and round.has(second) {
      a_settled_pair_is_fixed(made.reach, round.table, made.constraints, first, second)
    }
  }
}
