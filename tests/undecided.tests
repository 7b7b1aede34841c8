// Which pairs the examples leave undecided, and the expression to try for each.

import optable { Kind, OperatorLists, UndecidedPair }
import ./helpers { listed, loose_minus, solution, tight_minus }

fn to_try(lines: [Str], lists: OperatorLists? = none) -> List<Text> {
  solution(lines, lists).undecided().map(pair => pair.expression).sorted()
}

test "an operator's own associativity starts out undecided" {
  expect solution(["x ^ y => x ^ y"]).undecided()
    == [UndecidedPair { first: "^", second: "^", expression: "a ^ b ^ c" }]
  expect to_try(["x ^ y ^ z => x ^ (y ^ z)"]).is_empty()
}

test "one order of a pair doesn't settle the other, since they might share a level" {
  expect to_try(["a * b + c => (a * b) + c"]) == ["a * b * c", "a + b * c", "a + b + c"]
}

test "parentheses settle nothing" { expect to_try(["(a + b) * c => (a + b) * c"]).size == 4 }

test "a pair that no example has can follow from others" {
  lines = ["a < b + c => a < (b + c)", "a * b + c => (a * b) + c"]
  expect to_try(lines) == ["a * b * c", "a + b * c", "a + b + c", "a + b < c", "a < b < c"]
}

test "an operator's associativity can settle a pair that it's in" {
  expect to_try(["a + b * c => a + (b * c)", "a + b + c => (a + b) + c"]) == ["a * b * c"]
}

test "a pair that the old system chains stays undecided, and is grouped anyway" {
  lines = ["a + b + c => (a + b) + c", "a > b + c => a > (b + c)", "a + b > c => (a + b) > c"]
  expect to_try(lines, listed("> +", "")) == ["a > b > c"]
  expect solution(lines, listed("> +", "")).table.parse("3 > 2 > 1").text() == "((3 > 2) > 1)"
}

test "a chain through a prefix operator settles a pair in both orders" {
  expect loose_minus().undecided().map(pair => pair.expression).sorted()
    == ["a * b * c", "a ^ b ^ c"]
  expect tight_minus().undecided().map(pair => pair.expression).sorted()
    == ["a * b * c", "a * b - c", "a - b - c", "a ^ b * c", "a ^ b - c", "a ^ b ^ c"]
}

test "a prefix operator is only settled by a binary one that follows it, outside any parentheses" {
  lists = listed("^", "-")
  no_evidence: List<Str> = ["(-a)^b => (-a)^b", "-(a^b) => -(a^b)", "a^-b => a^(-b)"]
  expect to_try([], lists) == ["- a ^ b", "a ^ b ^ c"]
  expect to_try(no_evidence, lists) == ["- a ^ b", "a ^ b ^ c"]
  expect to_try(no_evidence + ["-(a)^b => (-a)^b"], lists) == ["a ^ b ^ c"]
}

test "a prefix operator hides what it takes in from the operator before it" {
  expect to_try(["a * not b + c => a * (not (b + c))"], listed("* +", "not"))
    == ["a * b * c", "a * b + c", "a + b * c", "a + b + c", "not a * b"]
}

test "a pair says which kind each of its operators is" {
  lists = listed("-", "-")
  expect solution(["a-b-c => (a-b)-c"], lists).undecided()
    == [UndecidedPair { first: "-", first_kind: :prefix, second: "-", expression: "- a - b" }]
  expect solution(["-a-b => (-a)-b"], lists)
      .undecided()
      .map(pair => (pair.first_name().kind, pair.second_name().kind))
    == [(Kind.binary, Kind.binary)]
}

test "an expression to try doesn't use an operator as an operand" {
  expect to_try(["x b y => x b y"]) == ["a b bb b c"]
}

test "each operand's letter is repeated until it isn't an operator" {
  (taken, operands) = each(
    ("a", ["aa", "b", "c"]),
    ("c", ["a", "b", "cc"]),
    ("aa bb cc", ["a", "b", "c"]),
    ("a aa b bb bbb c cc cccc", ["aaa", "bbbb", "ccc"]),
  )

  lines = taken.words().map(operator => "x {operator} y => x {operator} y")
  found = solution(lines.map(line => line[..]))
  expect found.undecided().size == lines.size * lines.size
  for pair in found.undecided() {
    expect pair.expression.words().list()
      == [operands[0], pair.first, operands[1], pair.second, operands[2]]
  }
}

test "the operands to try avoid both lists" {
  expect to_try([], listed("a", "aa b")) == ["aa aaa a bb", "aaa a bb a c", "b aaa a bb"]
}
