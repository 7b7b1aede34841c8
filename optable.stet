// Works out the precedence and associativity of binary and prefix operators from examples of how
// expressions group. Start with `infer`.

pub module

part src/proofs/optable

import ./src/evidence { Evidence, asks_for, fits, fits_all, is_usable, meets_all }
import ./src/expression { permits }
import ./src/forced
import ./src/guess
import ./src/lists as operator_lists
import ./src/precedence
import ./src/proofs/chains
import ./src/solver
import ./src/tree
import ./src/undecided
import ./src/verify

pub type Example = evidence.Example
pub type Constraint = evidence.Constraint
pub type Flaw = evidence.Flaw
pub type Finding = evidence.Finding
pub type UndecidedPair = undecided.UndecidedPair
pub type Table = precedence.Table
pub type Level = precedence.Level
pub type Associativity = precedence.Associativity
pub type Direction = precedence.Direction
pub type OperatorLists = operator_lists.OperatorLists
pub type Kind = operator_lists.Kind
pub type Name = operator_lists.Name
pub type BadTable = operator_lists.BadTable
pub type Tree = tree.Tree
pub type SyntaxError = expression.SyntaxError
pub type Reason = expression.Reason

pub type Outcome = solved(Solution) | conflict(Conflict)

// A table that parses every example into its grouping. For an undecided pair, it's only a guess.
pub type Solution {
  pub readonly table: Table,
  // Read this through `unguided_table`, which says why it's kept. With no expected table it's none,
  // which saves a copy of `table`.
  before_guidance: Table? = none,
  constraints: Set<Constraint>,
  lists: OperatorLists?,
}
  claim is_unguided(@before_guidance else @table, @constraints, @lists)
  claim meets_all(@table, @constraints) and @table.suits(@lists)
  claim if @before_guidance is some(unguided) {
    unguided.covers(@table) and @table.covers(unguided)
  }

// The table that the examples alone give. The undecided pairs are worked out a level at a time, so
// they need this one, whose operators only share a level where the examples force them to. A guess
// can merge levels that the examples leave free to part, and that would hide their pairs.
fn Solution.unguided_table(self) -> read Table { @before_guidance else @table }

// Lists every ordered pair of operators that the examples allow to group either way. If there are
// none, all the tables that fit the examples parse these operators alike.
pub fn Solution.undecided(self) -> List<UndecidedPair> {
  claim never panics
  claim every pair in result { undecided.has_plain_operands(pair, @table) }
  claim every first: Name {
    every second: Name {
      undecided.has_pair(result, first, second) == @is_open(first, second)
    }
  }

  unguided = @unguided_table()
  pairs = undecided.undecided_pairs(unguided, @constraints)
  prove every first: Name {
    every second: Name {
      undecided.has_pair(pairs, first, second) == @is_open(first, second)
    }
  } by {
    chains.settled_means_one_grouping(unguided, @lists, @constraints, first, second)
  }

  pairs
}

// Examples that no table can fit, by their indexes in ascending order. Each is needed: without any
// one of them, a table would fit the others.
//
// The cycle is the reason. The operator that each constraint applies later is the one that the next
// applies earlier, so none can be tighter than another. Yet they can't share a level, since they
// group in both directions, or one is a prefix operator.
pub data Conflict { examples: List<Size>, cycle: List<Finding> }

Conflict is Shown {
  fn text(self) -> Text {
    lines = @cycle.map(finding => "\n  example {finding.example} needs {finding.constraint}")
    heading = if @cycle.any(finding => finding.constraint.first_kind is :prefix) {
      "no order of the operators gives all of these:"
    } else {
      "these put their operators on one level, and have it group both ways:"
    }

    heading + lines.join("")
  }
}

// The first example that can't be used, by its index.
pub data BadExample { example: Size, flaw: Flaw }

BadExample is Shown {
  fn text(self) -> Text { "example {@example} can't be used: {@flaw}" }
}

// Finds a table that parses each example into its grouping, or else examples that rule one out.
// With lists, the table has exactly their operators. Without them, it has the examples' operators,
// and each whole run of symbols is taken for a binary one.
//
// An undecided pair is guessed as the expected table groups it, as far as one table can do that and
// still fit the examples. The expected table is never evidence, and no text is read by it.
pub fn infer(examples: [Example], lists: OperatorLists? = none, expected: Table? = none) -> Outcome
    fails BadExample {
  // The rules are numbered as in NOTES.md.

  // --- Bad examples ---

  // The call fails exactly if there is one.
  claim succeeds == every example in examples { is_usable(example, lists) }

  // It names the first.
  claim if fails BadExample(bad) {
    bad.example < examples.size
      and not is_usable(examples[bad.example], lists)
      and every at in 0..bad.example { is_usable(examples[at], lists) }
  }

  // The expected table has no say in which it is (rule 10), since `gather` never sees that.
  claim if fails BadExample(bad) {
    gather(examples, lists) fails BadExample(same) and same == bad
  }

  // --- Solutions ---

  // The table fits every example (rule 1), and has just the listed operators (rule 9).
  claim if succeeds and result is :solved(solution) {
    solution.table.suits(lists)
      and every example in examples { fits(solution.table, example, lists) }
  }

  // The tables that `undecided` speaks of are exactly those that fit the examples (rule 5).
  claim if succeeds and result is :solved(solution) {
    every table: Table {
      solution.allows(table)
        == (table.suits(lists) and every example in examples { fits(table, example, lists) })
    }
  }

  // A guess only goes against the expected table if the examples and other guesses force it to. So
  // one that fits gives its own parser (rule 11).
  claim if succeeds and result is :solved(solution) and expected is some(guide) {
    solution.follows(guide, :all)
  }

  // A guess about two binary operators never gives way to one about a prefix operator (rule 13).
  claim if succeeds and result is :solved(solution) and expected is some(guide) {
    solution.follows(guide, :binary)
  }

  // --- Conflicts ---

  // No table fits the examples that are named (rule 2).
  claim if succeeds and result is :conflict(conflict) {
    (every at in conflict.examples { at < examples.size })
      and every table: Table { not fits_all(table, examples, lists, conflict.examples) }
  }

  // Each of them is needed (rule 3).
  claim if succeeds and result is :conflict(conflict) {
    every left_out in conflict.examples {
      any table: Table {
        table.suits(lists)
          and every at in conflict.examples { at == left_out or fits(table, examples[at], lists) }
      }
    }
  }

  // They're in ascending order, with none twice.
  claim if succeeds and result is :conflict(conflict) {
    every at in 1..conflict.examples.size { conflict.examples[at - 1] < conflict.examples[at] }
  }

  // The reason that's shown is a whole contradiction, made of what the named examples ask for. It
  // only has listed operators (rule 9).
  claim if succeeds and result is :conflict(conflict) {
    verify.is_two_way_cycle(conflict.cycle) and every finding in conflict.cycle {
      conflict.examples.has(finding.example)
        and asks_for(examples[finding.example], lists, finding.constraint)
        and permits(lists, finding.constraint.first_name())
        and permits(lists, finding.constraint.second_name())
    }
  }

  // The expected table has no say in the conflict (rule 10), since these calls never see it.
  claim if succeeds and result is :conflict(conflict) {
    gather(examples, lists) returns evidence
      and solver.solve(evidence, lists) is :cycle(cycle)
      and conflict == Conflict { examples: solver.examples_in(cycle), cycle }
  }

  // --- The code ---

  gathered = gather(examples, lists)
  prove every table: Table {
    if solver.has_right_operators(table, gathered, lists) { table.suits(lists) }
  }

  match solver.solve(gathered, lists) {
    :fits(table) => {
      solution = solution_of(table, gathered, lists)
      :solved(if expected is some(guide) { solution.guided_by(guide) } else { solution })
    }
    :cycle(cycle) => {
      named = solver.examples_in(cycle)
      prove every left_out in named { solver.is_needed(left_out, cycle, gathered, lists) }
      prove every left_out in named {
        every table: Table {
          if solver.fits_the_rest(table, left_out, cycle, gathered, lists) {
            table.suits(lists)
              and every at in named { at == left_out or fits(table, examples[at], lists) }
          }
        }
      }

      :conflict(Conflict { examples: named, cycle })
    }
  }
}

fn gather(examples: [Example], lists: OperatorLists?) -> List<Evidence> fails BadExample {
  var gathered = List<Evidence>()
  for at, example in examples {
    invariant gathered.size == at
    invariant every i in 0..at {
      every table: Table { gathered[i].allows(table) == fits(table, examples[i], lists) }
    }

    invariant every i in 0..at {
      every constraint in gathered[i].constraints { asks_for(examples[i], lists, constraint) }
    }

    gathered.push(Evidence.of(example, lists) catch flaw { fail BadExample { example: at, flaw } })
  }

  gathered
}

fn solution_of(take table: Table, gathered: [Evidence], lists: OperatorLists?) -> Solution {
  proved require every each in gathered { each.allows(table) }
  proved require solver.has_right_operators(table, gathered, lists)
    and table.suits(lists)
    and table.levels.size <= chains.max_levels
  claim identical(result.table, old table) and result.before_guidance is none
  claim every other: Table {
    result.allows(other) == (other.suits(lists) and every each in gathered { each.allows(other) })
  }

  constraints = all_constraints(gathered)
  if not forced.has_only_forced_levels(table, constraints) {
    panic("the solver has put operators on one level without need")
  }

  Solution { table, constraints, lists }
}

fn Solution.guided_by(take self, expected: Table) -> Solution {
  proved require @before_guidance is none
  claim result.follows(expected, :all) and result.allows(result.table)
  claim result.follows(expected, :binary)
  claim every other: Table { result.allows(other) == (old self).allows(other) }

  table = guess.guided_table(@table, @constraints, @lists, expected)
  Solution { table, before_guidance: @table, constraints: @constraints, lists: @lists }
}

fn all_constraints(gathered: [Evidence]) -> Set<Constraint> {
  claim every each in gathered {
    every constraint in each.constraints { result.has(constraint) }
  }

  claim every constraint in result {
    any each in gathered { each.constraints.has(constraint) }
  }

  var constraints = Set<Constraint>()
  for each in gathered { constraints.add_all(each.constraints) }
  constraints
}
