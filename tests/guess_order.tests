// Which guesses give way, where the examples and the expected table come from unrelated languages.

import optable { Example, Name, Table }
import random { Rng }
import ./helpers { lists_of, random_table }
import ./peeling_model { Need, is_possible, operator_number }

// The operators are op0, op1 and so on. The expected table lacks some, and has a few others.
data Clash { names: List<Name>, examples: List<Example>, needs: List<Need>, expected: Table }

fn random_clash(edit rng: Rng, prefix_count: Int) -> Clash {
  names = List.filled_by(prefix_count + rng.between(3, 9), at => Name {
    kind: if at < prefix_count { :prefix } else { :binary },
    symbol: "op{at}",
  })

  others = List.filled_by(2, at => Name { kind: :binary, symbol: "other{at}" })
  known = names.filter(_ => rng.chance(0.8))
  hidden = random_small_table(edit rng, names)
  expected = random_small_table(edit rng, known + others)
  tried = pairs_of(names).filter(_ => rng.chance(0.08))
  Clash {
    names,
    examples: tried.map(pair => Example { expression: pair.probe(), grouping: pair.by(hidden) }),
    needs: tried.map(pair => pair.need(hidden)),
    expected,
  }
}

fn random_small_table(edit rng: Rng, names: [Name]) -> Table {
  table = random_table(edit rng, names, left: 4, right: 2, prefix: 2)
  with_levels_shuffled_inside(edit rng, table)
}

fn with_levels_shuffled_inside(edit rng: Rng, table: Table) -> Table {
  var levels = copy table.levels
  for edit level in levels { rng.shuffle(edit level.operators) }
  Table.new(levels)
}

fn Clash.guided_by(self, expected: Table) -> Table {
  :solved(solution) =
    optable.infer(@examples, lists_of(@names), expected) else panic("the hidden table fits")
  solution.table
}

data Pair { first: Name, second: Name }

fn pairs_of(names: [Name]) -> List<Pair> {
  binary = names.filter(name => name.kind is :binary)
  names.flat_map(first => binary.map(second => Pair { first, second }))
}

fn Pair.probe(self) -> Text {
  "{if @first.kind is :binary { "a " } else { "" }}{@first.symbol} b {@second.symbol} c"
}

fn Pair.by(self, table: Table) -> Text { table.parse(@probe()).text() }

// What it takes to group the pair as this table does.
fn Pair.need(self, table: Table) -> Need {
  (first, second) = (operator_number(@first.symbol), operator_number(@second.symbol))
  if @by(table).starts_with("((") {
    Need { tighter: first, looser: second, direction: :left }
  } else {
    Need { tighter: second, looser: first, direction: :right }
  }
}

// Tables that group every pair alike parse every text alike, as `pairs_decide_the_parser` proves.
test "the order within an expected level changes no pair, even of operators that it lacks" {
  set_time_limit(120s)

  var rng = random.new(1)
  prefix_count = each(0, 3)
  for _ in 0..500 {
    clash = random_clash(edit rng, prefix_count)
    table = clash.guided_by(clash.expected)
    again = clash.guided_by(with_levels_shuffled_inside(edit rng, clash.expected))
    for pair in pairs_of(clash.names) { expect pair.by(again) == pair.by(table) }
  }
}

fn Pair.has_prefix(self) -> Bool { @first.kind is :prefix }

// An operator's level, counting only the levels that have one of these operators.
fn place(name: Name, table: Table, counted: [Name]) -> Int {
  levels = Set.of(counted.map(each => table.level_of(each.symbol, each.kind) else -1))
  levels.count(level => level < (table.level_of(name.symbol, name.kind) else -1))
}

// A guess of a lower rank is kept first. Ties go by spelling, and then the looser operator leads.
fn Pair.rank(self, expected: Table, known: [Name]) -> (Bool, Bool, Int, Int, Text, Text, Bool) {
  counted = known.filter(name => name.kind is :binary or @has_prefix())
  [(low, looser), (high, tighter)] = [@first, @second]
      .map(name => (place(name, expected, counted), name.symbol))
      .sorted()
    else panic("a pair has two operators")
  (@has_prefix(), @first != @second, high - low, low, looser, tighter, @first.symbol != looser)
}

test "the guesses are kept in the README's order, each unless those before it rule it out" {
  set_time_limit(120s)

  var rng = random.new(1), given_up = 0
  prefix_count = each(0, 1, 3)
  for _ in 0..500 {
    clash = random_clash(edit rng, prefix_count)
    (expected, table) = (clash.expected, clash.guided_by(clash.expected))
    known = clash.names.filter(name => expected.level_of(name.symbol, name.kind) is not none)
    var kept = copy clash.needs
    for pair in pairs_of(known).sorted_by(pair => pair.rank(expected, known)) {
      guess = pair.need(expected)
      expect (pair, pair.need(table) == guess) == (pair, is_possible(kept + [guess]))
      if pair.need(table) == guess {
        kept.push(guess)
      } else if is_possible(clash.needs + [guess]) {
        given_up += 1
      }
    }
  }

  expect given_up >= 100
}

test "binary operators that are expected group alike, wherever the prefix ones are expected" {
  set_time_limit(120s)

  var rng = random.new(1)
  for _ in 0..500 {
    clash = random_clash(edit rng, 3)
    binary = Table.new(clash.expected.levels.filter(level => level.associativity is not :prefix))
    (table, without) = (clash.guided_by(clash.expected), clash.guided_by(binary))
    known = clash.names.filter(name => binary.level_of(name.symbol, name.kind) is not none)
    for pair in pairs_of(known) { expect pair.by(table) == pair.by(without) }
  }
}
