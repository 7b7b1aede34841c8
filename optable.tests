// The table that `infer` returns. Its conflicts, bad examples, undecided pairs and guesses each
// have a file in tests/.

import ./tests/helpers { examples_from, listed, loose_minus, solution, tight_minus }

test "levels and their directions are worked out, and the parser follows them" {
  table = solution([
    "a - b + c - d => ((a - b) + c) - d",
    "a + b * c => a + (b * c)",
    "a * b ^ c ^ d => a * (b ^ (c ^ d))",
  ]).table

  expect table.text() == "left  - +\nleft  *\nright ^"
  expect table.parse("1 - 2 ^ 3 ^ 4 + 5").text() == "((1 - (2 ^ (3 ^ 4))) + 5)"
}

test "operators can share a level that associates to the right" {
  expect solution(["a = b += c = d => a = (b += (c = d))"]).table.text() == "right = +="
}

test "an operator with no evidence is still in the table" {
  expect solution(["a + b => a + b", "x => x"]).table.text() == "left  +"
  expect solution([]).table.levels.is_empty()
}

test "operators and operands that differ in case are different" {
  table = solution(["a AND b and c => a AND (b and c)"]).table
  expect table.text() == "left  AND\nleft  and"
  expect table.parse("a And b") fails SyntaxError { offset: 2, reason: :unknown_operator("And") }
  expect infer(examples_from(["a + b => A + b"])) fails BadExample {
    example: 0,
    flaw: :different_tokens,
  }
}

test "any operator that can be read can be in a table" (first: Char, second: Char) {
  text = each("a {first} b", "a {first}{second} b", "(a){first}(b)")
  tree = Tree.read(text) catch _ { return }
  :solved(found) =
    infer([Example { expression: text, grouping: text }]) else panic("expected a table")
  expect found.table.parse(text) == tree
  for pair in found.undecided() {
    probe = expression.Expression.read(pair.expression)
    expect probe.operators.map(each => each.name.symbol) == [pair.first, pair.second]
  }
}

test "parentheses that go against the table are no conflict" {
  table = solution(["(a + b) * c => (a + b) * c", "a + b * c => a + (b * c)"]).table
  expect table.text() == "left  +\nleft  *"
}

test "a prefix operator can bind more tightly than any other" {
  table = tight_minus().table
  expect table.text() == "left  -\nleft  *\nleft  ^\nprefix -"
  expect table.parse("-2^2").text() == "((- 2) ^ 2)"
  expect table.parse("a--b*-c").text() == "(a - ((- b) * (- c)))"
}

test "a prefix operator can bind between two others" {
  table = loose_minus().table
  expect table.parse("-2^2").text() == "(- (2 ^ 2))"
  expect table.parse("2^-x*y").text() == "((2 ^ (- x)) * y)"
  expect table.parse("2^-x^y").text() == "(2 ^ (- (x ^ y)))"

  value = table.parse("-2^2").fold<Int>(
    operand => operand.to_int() else panic("not a number"),
    (base, _, exponent) => base.pow(exponent),
    (_, operand) => -operand,
  )
  expect value == -4
}

test "the table has exactly the listed operators, even with no examples" {
  expect solution([], listed("- *", "- !")).table.text().lines().sorted()
    == ["left  *", "left  -", "prefix !", "prefix -"]
  expect solution(["a+b => a+b"], listed("+ *", "")).table.levels.size == 2
  expect solution([], listed("", "")).table.levels.is_empty()
}

test "a table that's made from another's levels parses and refuses alike" {
  table = solution([], listed("* -", each("", "-"))).table
  again = Table.new(table.levels)
  expect again == table
  for text in ["a*-b", "a % b *", "-a*b", "a*b-c"] {
    expect (again.parse(text).text() catch e { "{e}" })
      == (table.parse(text).text() catch e { "{e}" })
  }
}

test "the two operators of one spelling don't share evidence" {
  lines = ["-a*b => (-a)*b", "a-b*c => a-(b*c)", "-a-b => (-a)-b", "a-b-c => a-(b-c)"]
  expect solution(lines, listed("- *", "-")).table.text() == "right -\nleft  *\nprefix -"
}

test "without lists, a run of symbols is still one binary operator" {
  expect solution(["a*-b+c => (a*-b)+c"]).table.text() == "left  +\nleft  *-"
}
