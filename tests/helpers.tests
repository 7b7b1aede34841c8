// Short ways to write examples, lists and tables in a test, and to infer from them.

import optable { Associativity, Conflict, Example, Level, Name, OperatorLists, Solution, Table }
import random { Rng }

// Each line is an expression, " => " and its grouping.
pub fn examples_from(lines: [Str]) -> List<Example> {
  lines.map(line => {
    (expression, grouping) = line.cut_text(" => ")
    Example { expression, grouping: grouping else panic("a line has no arrow") }
  })
}

// Each list is written with spaces between its operators.
pub fn listed(binary: Str, prefix: Str) -> OperatorLists {
  OperatorLists.new(binary.words().map(word => "{word}"), prefix.words().map(word => "{word}"))
}

pub fn lists_of(names: [Name]) -> OperatorLists {
  OperatorLists.new(
    names.filter(name => name.kind is :binary).map(name => name.symbol),
    names.filter(name => name.kind is :prefix).map(name => name.symbol),
  )
}

// The levels are written loosest first, as in "left + -; prefix -".
pub fn table_of(levels: Str) -> Table {
  Table.new(levels.split(';').map(level => {
    words = level.words().map(word => "{word}")
    Level {
      associativity: Associativity.from_name(words[0]) else panic("not an associativity"),
      operators: words[1..],
    }
  }))
}

// Spreads the operators over this many levels of each sort, in any order. Some may stay empty.
pub fn random_table(edit rng: Rng, names: [Name], left: Size, right: Size, prefix: Size) -> Table {
  binary = left + right
  var levels = List.filled_by(binary + prefix, at => Level {
    associativity: if at >= binary { :prefix } else if at >= left { :right } else { :left },
    operators: [],
  })

  for name in names {
    at = if name.kind is :prefix { binary + rng.below(prefix) } else { rng.below(binary) }
    levels[at].operators.push(name.symbol)
  }

  rng.shuffle(edit levels)
  Table.new(levels)
}

pub fn solution(lines: [Str], lists: OperatorLists? = none, expected: Table? = none) -> Solution {
  :solved(found) =
    optable.infer(examples_from(lines), lists, expected) else panic("expected a table")
  found
}

pub fn conflict(lines: [Str], lists: OperatorLists? = none, expected: Table? = none) -> Conflict {
  :conflict(found) =
    optable.infer(examples_from(lines), lists, expected) else panic("expected a conflict")
  found
}

// A language in which -2^2 is 4.
pub fn tight_minus() -> Solution {
  solution(["-a^b => (-a)^b", "a*b^c => a*(b^c)", "a-b*c => a-(b*c)"], listed("- * ^", "-"))
}

// One in which it's -4.
pub fn loose_minus() -> Solution {
  solution(["-a^b => -(a^b)", "-a*b => (-a)*b"], listed("* ^", "-"))
}
