import ./tests/helpers { conflict, examples_from, listed, solution, table_of }

test "levels and their directions are worked out, and the parser follows them" {
  table = solution([
    "a - b + c - d => ((a - b) + c) - d",
    "a + b * c => a + (b * c)",
    "a * b ^ c ^ d => a * (b ^ (c ^ d))",
  ]).table

  expect table.text() == "left  - +\nleft  *\nright ^"
  expect table.parse("1 - 2 ^ 3 ^ 4 + 5").text() == "((1 - (2 ^ (3 ^ 4))) + 5)"
}

test "operators can share a level that associates to the right" {
  expect solution(["a = b += c = d => a = (b += (c = d))"]).table.text() == "right = +="
}

test "an operator with no evidence is still in the table" {
  expect solution(["a + b => a + b", "x => x"]).table.text() == "left  +"
  expect solution([]).table.levels.is_empty()
}

test "operators and operands that differ in case are different" {
  table = solution(["a AND b and c => a AND (b and c)"]).table
  expect table.text() == "left  AND\nleft  and"
  expect table.parse("a And b") fails SyntaxError { offset: 2, reason: :unknown_operator("And") }
  expect infer(examples_from(["a + b => A + b"])) fails BadExample {
    example: 0,
    flaw: :different_tokens,
  }
}

test "any operator that can be read can be in a table" (first: Char, second: Char) {
  text = each("a {first} b", "a {first}{second} b", "(a){first}(b)")
  tree = Tree.read(text) catch _ { return }
  :solved(found) =
    infer([Example { expression: text, grouping: text }]) else panic("expected a table")
  expect found.table.parse(text) == tree
  for pair in found.undecided() {
    probe = expression.Expression.read(pair.expression)
    expect probe.operators.map(each => each.name.symbol) == [pair.first, pair.second]
  }
}

test "parentheses that go against the table are no conflict" {
  table = solution(["(a + b) * c => (a + b) * c", "a + b * c => a + (b * c)"]).table
  expect table.text() == "left  +\nleft  *"
}

test "two groupings of one expression conflict" {
  found = conflict(["a - b - c => (a - b) - c", "a * b => a * b", "x - y - z => x - (y - z)"])
  expect found.examples == [0, 2]
  expect found.text() == """
    these put their operators on one level, and have it group both ways:
      example 2 needs _ - (_ - _)
      example 0 needs (_ - _) - _
    """
}

test "one example can conflict with itself" {
  expect conflict(["a - b - c - d => (a - b) - (c - d)"]).examples == [0]
}

test "a cycle only conflicts if it goes in both directions" {
  (first, second) = ("a + b * c => (a + b) * c", "a * b & c => (a * b) & c")
  expect solution([first, second, "a & b + c => (a & b) + c"]).table.text() == "left  + * &"
  expect conflict([first, second, "a + b & c => a + (b & c)"]).examples == [0, 1, 2]
}

test "a conflict is printed with every step of its cycle, in order" {
  found =
    conflict(["a * b & c => (a * b) & c", "a + b & c => a + (b & c)", "a + b * c => (a + b) * c"])
  expect found.text() == """
    these put their operators on one level, and have it group both ways:
      example 1 needs _ + (_ & _)
      example 2 needs (_ + _) * _
      example 0 needs (_ * _) & _
    """
}

test "a conflict leaves out an example whose evidence another one repeats" {
  found = conflict([
    "a + b * c => (a + b) * c",
    "a + b * c & d => ((a + b) * c) & d",
    "a + b & c => a + (b & c)",
  ])

  expect found.examples == [1, 2]
  expect conflict(["a - b - c => (a - b) - c", "a-b-c-d => (a-b)-(c-d)"]).examples == [1]
}

test "a conflict is narrowed again after a smaller one has been found" {
  found = conflict([
    "a ^ b ^ c => (a ^ b) ^ c",
    "a + b + c * d ^ e => (a + (b + c)) * (d ^ e)",
    "a ^ b * c + d * e => ((a ^ (b * c)) + d) * e",
  ])

  expect found.examples == [2]
}

test "a direct contradiction is reported in place of a roundabout one" {
  found = conflict([
    "a + b * c => a + (b * c)",
    "a * b ^ c => a * (b ^ c)",
    "a + b ^ c => (a + b) ^ c",
    "a ^ b * c => (a ^ b) * c",
    "a + b ^ c => a + (b ^ c)",
  ])

  expect found.examples == [2, 4]
}

test "of two cycles, a conflict starts from the shorter" {
  found = conflict([
    "a & b ^ c => a & (b ^ c)",
    "a + b + c => a + (b + c)",
    "a ^ b & c => a ^ (b & c)",
    "a + b ^ c + d => ((a + b) ^ c) + d",
  ])

  expect found.examples == [1, 3]
}

test "a bad example is named, even after a conflict" {
  examples = examples_from(["a-b-c-d => (a-b)-(c-d)", "a + => a", "a => b"])
  _ = infer(examples) catch e {
    expect "{e}" == "example 1 can't be used: in its expression, expected an operand at byte 3"
    return
  }

  panic("it was accepted")
}

fn to_try(lines: [Str], lists: OperatorLists? = none) -> List<Text> {
  solution(lines, lists).undecided().map(pair => pair.expression).sorted()
}

test "an operator's own associativity starts out undecided" {
  expect solution(["x ^ y => x ^ y"]).undecided()
    == [UndecidedPair { first: "^", second: "^", expression: "a ^ b ^ c" }]
  expect to_try(["x ^ y ^ z => x ^ (y ^ z)"]).is_empty()
}

test "one order of a pair doesn't settle the other, since they might share a level" {
  expect to_try(["a * b + c => (a * b) + c"]) == ["a * b * c", "a + b * c", "a + b + c"]
}

test "parentheses settle nothing" { expect to_try(["(a + b) * c => (a + b) * c"]).size == 4 }

test "a pair that no example has can follow from others" {
  lines = ["a < b + c => a < (b + c)", "a * b + c => (a * b) + c"]
  expect to_try(lines) == ["a * b * c", "a + b * c", "a + b + c", "a + b < c", "a < b < c"]
}

test "an operator's associativity can settle a pair that it's in" {
  expect to_try(["a + b * c => a + (b * c)", "a + b + c => (a + b) + c"]) == ["a * b * c"]
}

test "an expression to try doesn't use an operator as an operand" {
  expect to_try(["x b y => x b y"]) == ["a b bb b c"]
}

test "each operand's letter is repeated until it isn't an operator" {
  (taken, operands) = each(
    ("a", ["aa", "b", "c"]),
    ("c", ["a", "b", "cc"]),
    ("aa bb cc", ["a", "b", "c"]),
    ("a aa b bb bbb c cc cccc", ["aaa", "bbbb", "ccc"]),
  )

  lines = taken.words().map(operator => "x {operator} y => x {operator} y")
  found = solution(lines.map(line => line[..]))
  expect found.undecided().size == lines.size * lines.size
  for pair in found.undecided() {
    expect pair.expression.words().list()
      == [operands[0], pair.first, operands[1], pair.second, operands[2]]
  }
}

fn tight_minus() -> Solution {
  solution(["-a^b => (-a)^b", "a*b^c => a*(b^c)", "a-b*c => a-(b*c)"], listed("- * ^", "-"))
}

fn loose_minus() -> Solution {
  solution(["-a^b => -(a^b)", "-a*b => (-a)*b"], listed("* ^", "-"))
}

test "a prefix operator can bind more tightly than any other" {
  table = tight_minus().table
  expect table.text() == "left  -\nleft  *\nleft  ^\nprefix -"
  expect table.parse("-2^2").text() == "((- 2) ^ 2)"
  expect table.parse("a--b*-c").text() == "(a - ((- b) * (- c)))"
}

test "a prefix operator can bind between two others" {
  table = loose_minus().table
  expect table.parse("-2^2").text() == "(- (2 ^ 2))"
  expect table.parse("2^-x*y").text() == "((2 ^ (- x)) * y)"
  expect table.parse("2^-x^y").text() == "(2 ^ (- (x ^ y)))"

  value = table.parse("-2^2").fold<Int>(
    operand => operand.to_int() else panic("not a number"),
    (base, _, exponent) => base.pow(exponent),
    (_, operand) => -operand,
  )
  expect value == -4
}

test "the table has exactly the listed operators, even with no examples" {
  expect solution([], listed("- *", "- !")).table.text().lines().sorted()
    == ["left  *", "left  -", "prefix !", "prefix -"]
  expect solution(["a+b => a+b"], listed("+ *", "")).table.levels.size == 2
  expect solution([], listed("", "")).table.levels.is_empty()
}

test "a table that's made from another's levels parses and refuses alike" {
  table = solution([], listed("* -", each("", "-"))).table
  again = Table.new(table.levels)
  expect again == table
  for text in ["a*-b", "a % b *", "-a*b", "a*b-c"] {
    expect (again.parse(text).text() catch e { "{e}" })
      == (table.parse(text).text() catch e { "{e}" })
  }
}

test "a conflict can run through a prefix operator" {
  found = conflict(
    ["-a*b => -(a*b)", "a-b-c => (a-b)-c", "-a^b => (-a)^b", "a*b^c => a*(b^c)"],
    listed("- * ^", "-"),
  )

  expect found.examples == [0, 2, 3]
  expect found.cycle.map(each => "{each.example}: {each.constraint}").sorted()
    == ["0: - (_ * _)", "2: (- _) ^ _", "3: _ * (_ ^ _)"]
  for each in found.cycle {
    expect (each.constraint.first_kind is :prefix) == (each.example != 3)
    expect each.constraint.second_name().kind is :binary
  }
}

test "the two operators of one spelling don't share evidence" {
  lines = ["-a*b => (-a)*b", "a-b*c => a-(b*c)", "-a-b => (-a)-b", "a-b-c => a-(b-c)"]
  expect solution(lines, listed("- *", "-")).table.text() == "right -\nleft  *\nprefix -"
}

// Why the only example is a bad one.
fn flaw(line: Str) -> Text {
  lists = listed("* +", "-")
  _ = infer(examples_from([line]), lists) catch e { return "{e.flaw}" }
  "none"
}

test flaw {
  "a*.5+c => (a*.5)+c"     => "in its expression, the table has no binary operator *. at byte 1"
  "a-b => a-b"             => "in its expression, the table has no binary operator - at byte 1"
  "-a*b => -a*b"           => "in its grouping, a second operator shares one pair of parentheses at byte 2"
  "(-a)*b => -(a*b)"       => "its grouping breaks up parentheses that the expression has"
  "-(a*b) => (-a)*b"       => "its grouping breaks up parentheses that the expression has"
  "a*(-b+c) => (a*(-b))+c" => "its grouping breaks up parentheses that the expression has"
  "--a => -a"              => "its grouping doesn't have the expression's operands and operators"
  "a*-b+c => (a*(-b))+c"   => "none"
}

test "without lists, a run of symbols is still one binary operator" {
  expect solution(["a*-b+c => (a*-b)+c"]).table.text() == "left  +\nleft  *-"
}

test "a chain through a prefix operator settles a pair in both orders" {
  expect loose_minus().undecided().map(pair => pair.expression).sorted()
    == ["a * b * c", "a ^ b ^ c"]
  expect tight_minus().undecided().map(pair => pair.expression).sorted()
    == ["a * b * c", "a * b - c", "a - b - c", "a ^ b * c", "a ^ b - c", "a ^ b ^ c"]
}

test "a prefix operator is only settled by a binary one that follows it, outside any parentheses" {
  lists = listed("^", "-")
  no_evidence: List<Str> = ["(-a)^b => (-a)^b", "-(a^b) => -(a^b)", "a^-b => a^(-b)"]
  expect to_try([], lists) == ["- a ^ b", "a ^ b ^ c"]
  expect to_try(no_evidence, lists) == ["- a ^ b", "a ^ b ^ c"]
  expect to_try(no_evidence + ["-(a)^b => (-a)^b"], lists) == ["a ^ b ^ c"]
}

test "a prefix operator hides what it takes in from the operator before it" {
  expect to_try(["a * not b + c => a * (not (b + c))"], listed("* +", "not"))
    == ["a * b * c", "a * b + c", "a + b * c", "a + b + c", "not a * b"]
}

test "a pair says which kind each of its operators is" {
  lists = listed("-", "-")
  expect solution(["a-b-c => (a-b)-c"], lists).undecided()
    == [UndecidedPair { first: "-", first_kind: :prefix, second: "-", expression: "- a - b" }]
  expect solution(["-a-b => (-a)-b"], lists)
      .undecided()
      .map(pair => (pair.first_name().kind, pair.second_name().kind))
    == [(Kind.binary, Kind.binary)]
}

test "the operands to try avoid both lists" {
  expect to_try([], listed("a", "aa b")) == ["aa aaa a bb", "aaa a bb a c", "b aaa a bb"]
}

test "an example is a bad one if a number in it has letters after it" {
  lists: OperatorLists? = each(none, listed("+", ""), listed("+", "-"))
  _ = infer(examples_from(["1.5f + b => (1.5f + b)"]), lists) catch e {
    expect "{e.flaw}" == "in its expression, an operand is neither a word nor a number at byte 0"
    return
  }

  panic("it was accepted")
}

test "a conflict with a prefix operator doesn't speak of one level" {
  found = conflict(["-a * b => (-a) * b", "-a * b => -(a * b)"], listed("*", "-"))
  expect found.examples == [0, 1]
  expect found.text() == """
    no order of the operators gives all of these:
      example 1 needs - (_ * _)
      example 0 needs (- _) * _
    """
}

test "a pair that the old system chains stays undecided, and is grouped anyway" {
  lines = ["a + b + c => (a + b) + c", "a > b + c => a > (b + c)", "a + b > c => (a + b) > c"]
  expect to_try(lines, listed("> +", "")) == ["a > b > c"]
  expect solution(lines, listed("> +", "")).table.parse("3 > 2 > 1").text() == "((3 > 2) > 1)"
}

test "an old system that goes by no table can conflict after nothing is undecided" {
  lists = listed("* /", "-")
  lines: List<Str> = ["a / b * c => (a / b) * c", "a * b / c => (a * b) / c", "-a * b => -(a * b)"]
  expect to_try(lines, lists).is_empty()
  expect solution(lines, lists).table.parse("8 / -2 * 2").text() == "(8 / (- (2 * 2)))"

  found = conflict(lines + ["a / -b * c => (a / (-b)) * c"], lists)
  expect found.examples == [2, 3]
  expect found.text().lines()[0] == "no order of the operators gives all of these:"
}
