// The terms in the claims about a solution.

part of optable

// Whether the table fits, and has only the shared levels that the examples call for.
spec fn is_unguided(table: Table, constraints: Set<Constraint>, lists: OperatorLists?) -> Bool {
  meets_all(table, constraints)
    and forced.are_levels_forced(table, constraints)
    and table.levels.size <= chains.max_levels
    and table.suits(lists)
}

// Whether a table fits the examples that the solution came from, as `infer` claims.
internal spec fn Solution.allows(self, table: Table) -> Bool {
  table.suits(@lists) and table.covers(@table) and meets_all(table, @constraints)
}

// Whether two such tables group this pair differently.
internal spec fn Solution.is_open(self, first: Name, second: Name) -> Bool {
  @table.has(first)
    and @table.has(second)
    and (any table: Table { @allows(table) and table.direction(first, second) == :left })
    and any table: Table { @allows(table) and table.direction(first, second) == :right }
}

// Whether no table that fits the examples makes this one's expected guesses for these pairs, and
// more.
internal spec fn Solution.follows(self, expected: Table, pairs: guess.Pairs) -> Bool {
  every other: Table {
    if @allows(other) and guess.keeps_guesses(other, @table, expected, pairs) {
      guess.guesses_alike(other, @table, expected, pairs)
    }
  }
}
