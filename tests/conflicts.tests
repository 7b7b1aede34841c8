// Which examples conflict, which of them are named, and how the reason is printed.

import ./helpers { conflict, listed, solution }

test "two groupings of one expression conflict" {
  found = conflict(["a - b - c => (a - b) - c", "a * b => a * b", "x - y - z => x - (y - z)"])
  expect found.examples == [0, 2]
  expect found.text() == """
    these put their operators on one level, and have it group both ways:
      example 2 needs _ - (_ - _)
      example 0 needs (_ - _) - _
    """
}

test "one example can conflict with itself" {
  expect conflict(["a - b - c - d => (a - b) - (c - d)"]).examples == [0]
}

test "a cycle only conflicts if it goes in both directions" {
  (first, second) = ("a + b * c => (a + b) * c", "a * b & c => (a * b) & c")
  expect solution([first, second, "a & b + c => (a & b) + c"]).table.text() == "left  + * &"
  expect conflict([first, second, "a + b & c => a + (b & c)"]).examples == [0, 1, 2]
}

test "a conflict can run through a prefix operator" {
  found = conflict(
    ["-a*b => -(a*b)", "a-b-c => (a-b)-c", "-a^b => (-a)^b", "a*b^c => a*(b^c)"],
    listed("- * ^", "-"),
  )

  expect found.examples == [0, 2, 3]
  expect found.cycle.map(each => "{each.example}: {each.constraint}").sorted()
    == ["0: - (_ * _)", "2: (- _) ^ _", "3: _ * (_ ^ _)"]
  for each in found.cycle {
    expect (each.constraint.first_kind is :prefix) == (each.example != 3)
    expect each.constraint.second_name().kind is :binary
  }
}

test "an old system that goes by no table can conflict after nothing is undecided" {
  lists = listed("* /", "-")
  lines: List<Str> = ["a / b * c => (a / b) * c", "a * b / c => (a * b) / c", "-a * b => -(a * b)"]
  expect solution(lines, lists).undecided().is_empty()
  expect solution(lines, lists).table.parse("8 / -2 * 2").text() == "(8 / (- (2 * 2)))"

  found = conflict(lines + ["a / -b * c => (a / (-b)) * c"], lists)
  expect found.examples == [2, 3]
  expect found.text().lines()[0] == "no order of the operators gives all of these:"
}

test "a conflict is printed with every step of its cycle, in order" {
  found =
    conflict(["a * b & c => (a * b) & c", "a + b & c => a + (b & c)", "a + b * c => (a + b) * c"])
  expect found.text() == """
    these put their operators on one level, and have it group both ways:
      example 1 needs _ + (_ & _)
      example 2 needs (_ + _) * _
      example 0 needs (_ * _) & _
    """
}

test "a conflict with a prefix operator doesn't speak of one level" {
  found = conflict(["-a * b => (-a) * b", "-a * b => -(a * b)"], listed("*", "-"))
  expect found.examples == [0, 1]
  expect found.text() == """
    no order of the operators gives all of these:
      example 1 needs - (_ * _)
      example 0 needs (- _) * _
    """
}

test "a conflict leaves out an example whose evidence another one repeats" {
  found = conflict([
    "a + b * c => (a + b) * c",
    "a + b * c & d => ((a + b) * c) & d",
    "a + b & c => a + (b & c)",
  ])

  expect found.examples == [1, 2]
  expect conflict(["a - b - c => (a - b) - c", "a-b-c-d => (a-b)-(c-d)"]).examples == [1]
}

test "a conflict is narrowed again after a smaller one has been found" {
  found = conflict([
    "a ^ b ^ c => (a ^ b) ^ c",
    "a + b + c * d ^ e => (a + (b + c)) * (d ^ e)",
    "a ^ b * c + d * e => ((a ^ (b * c)) + d) * e",
  ])

  expect found.examples == [2]
}

test "a direct contradiction is reported in place of a roundabout one" {
  found = conflict([
    "a + b * c => a + (b * c)",
    "a * b ^ c => a * (b ^ c)",
    "a + b ^ c => (a + b) ^ c",
    "a ^ b * c => (a ^ b) * c",
    "a + b ^ c => a + (b ^ c)",
  ])

  expect found.examples == [2, 4]
}

test "of two cycles, a conflict starts from the shorter" {
  found = conflict([
    "a & b ^ c => a & (b ^ c)",
    "a + b + c => a + (b + c)",
    "a ^ b & c => a ^ (b & c)",
    "a + b ^ c + d => ((a + b) ^ c) + d",
  ])

  expect found.examples == [1, 3]
}
