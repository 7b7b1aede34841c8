// What an expected table does to the guesses, case by case. tests/guess_order.tests compares their
// order with a model.

import optable { BadExample, SyntaxError, Table }
import ./helpers { conflict, examples_from, listed, solution, table_of }

// The levels as `table_of` takes them, each with its operators sorted.
fn levels_of(table: Table) -> Text {
  table.levels
    .map(level => "{level.associativity.name} {level.operators.sorted().join(" ")}")
    .join("; ")
}

test "undecided pairs are guessed as expected, and are still undecided" {
  expected = table_of("left + -; left * /")
  found = solution(["a + b - c => (a + b) - c"], listed("+ - * /", ""), expected)
  expect found.table == expected
  expect found.table.parse("10 - 3 + 2").text() == "((10 - 3) + 2)"
  expect found.table.parse("a + b / c * d").text() == "(a + ((b / c) * d))"
  expect found.undecided().size == 15
  expect found.undecided().all(pair => pair.expression != "a + b - c")
}

test "with no examples, everything is guessed and nothing is decided" {
  found = solution([], listed("and ==", "not"), table_of("left and; prefix not; left =="))
  expect found.table.parse("not a == b and c").text() == "((not (a == b)) and c)"
  expect found.undecided().size == 6
}

test "an example overrules what's expected, and the other pairs still follow it" {
  expected = table_of("left +; left *; prefix -; right ^")
  table = solution(["-a^b => (-a)^b"], listed("+ * ^", "-"), expected).table
  expect table.text() == "left  +\nleft  *\nright ^\nprefix -"
  expect table.parse("-2^3^2*4").text() == "(((- 2) ^ (3 ^ 2)) * 4)"
}

test "prefix operators that are expected on one level get one each" {
  table = solution([], listed("+ ^", "- !"), table_of("left +; prefix - !; left; right ^")).table
  expect table.text() == "left  +\nprefix !\nprefix -\nright ^"
}

test "operators share a level if that's the only way to guess as expected" {
  table = solution(["a + b * c => (a + b) * c"], none, table_of("left +; left *")).table
  expect table.text() == "left  + *"
}

test "the expected table's other operators are ignored, and no text is read by it" {
  expected = table_of("left +; prefix -; right ^")
  found = solution(["a ^ b => a ^ b"], none, expected)
  expect found.table.text() == "right ^"
  expect found.undecided().map(pair => pair.expression) == ["a ^ b ^ c"]
  expect found.table.parse("a + b") fails SyntaxError { offset: 2, reason: :unknown_operator("+") }
  expect found.table.parse("a^-b") fails SyntaxError { offset: 1, reason: :unknown_operator("^-") }
  expect solution(["a^-b => a^-b"], none, expected).table.text() == "left  ^-"
}

test "expected operators are matched by kind as well as spelling" {
  table = solution([], listed("- *", ""), table_of("right -; left *; prefix -")).table
  expect table.text() == "right -\nleft  *"
  expect table.parse("a - b - c * d").text() == "(a - (b - (c * d)))"
}

test "an expected table with none of the operators changes nothing" {
  (lines, lists) = (["a+b*c => (a+b)*c", "a^b-c => a^(b-c)"], listed("+ - * ^", "!"))
  expected = each(Table.new([]), table_of("right ! %; prefix + *"))
  expect solution(lines, lists, expected).table == solution(lines, lists).table
}

test "an operator that wasn't expected still follows its examples" {
  expected = table_of("left +; left *")
  table = solution(["a & b + c => a & (b + c)"], listed("& + *", ""), expected).table
  expect table.parse("a & b + c * d").text() == "(a & (b + (c * d)))"
  expect table.parse("a * b + c").text() == "((a * b) + c)"
}

test "an operator that wasn't expected is listed last on its level" {
  lines = ["a & b + c => (a & b) + c", "a + b & c => (a + b) & c"]
  found = solution(lines, listed("+ - &", ""), table_of("left - +"))
  expect found.table == table_of("left - + &")
  expect found.undecided().map(pair => pair.expression).sorted()
    == ["a & b - c", "a + b - c", "a - b & c", "a - b + c", "a - b - c"]
}

test "what's expected takes no side in a conflict" {
  lines = ["a + b * c => a + (b * c)", "a + b + c => (a + b) + c", "x + y * z => (x + y) * z"]
  found = conflict(lines, listed("+ *", ""), table_of("left +; left *"))
  expect found.examples == [0, 2]
  expect found == conflict(lines, listed("+ *", ""))
}

test "what's expected doesn't excuse an operator that isn't listed" {
  examples = examples_from(["a + b => a + b", "a * b => a * b"])
  expect optable.infer(examples, listed("+", ""), table_of("left +; left *")) fails BadExample {
    example: 1,
    flaw: :in_expression(SyntaxError { offset: 2, reason: :unknown_operator("*") }),
  }
}

test "where guesses clash, associativity is kept first, and then the nearest pairs" {
  expect solution(["a * b + c => a * (b + c)"], none, table_of("left +; left *")).table.text()
    == "left  *\nleft  +"

  expected = table_of("left + -; left *; right ^")
  table = solution(["a + b ^ c => (a + b) ^ c"], listed("+ - * ^", ""), expected).table
  expect table.text() == "right ^\nleft  + -\nleft  *"
}

test "an expected level stays together, in whichever order it's written" {
  expected = table_of("left &; left ==; left {each("+ -", "- +")}")
  table = solution(["a - b & c => a - (b & c)"], listed("& == + -", ""), expected).table
  expect table.parse("10 - 3 + 2").text() == "((10 - 3) + 2)"
  expect levels_of(table) == "left + -; left &; left =="
}

test "two expected levels stay together when an example swaps them" {
  expected = table_of("left {each("+ -", "- +")}; left {each("* /", "/ *")}")
  table = solution(["a / b - c => a / (b - c)"], listed("+ - * /", ""), expected).table
  expect table.parse("8 / 4 * 2").text() == "((8 / 4) * 2)"
  expect levels_of(table) == "left * /; left + -"
}

test "an expected level that's split is listed as it was written, and parses alike" {
  (written, levels) = each(("- + &", "left + &; left -"), ("& - +", "left & +; left -"))
  expected = table_of("left {written}")
  table = solution(["a + b - c => a + (b - c)"], listed("+ - &", ""), expected).table
  expect table == table_of(levels)
  expect table.parse("a & b - c + d").text() == "((a & (b - c)) + d)"
}

test "of pairs that are equally near, the loosest is kept" {
  expected = table_of("left +; left *; right ^")
  table = solution(["a + b ^ c => (a + b) ^ c"], listed("+ * ^", ""), expected).table
  expect levels_of(table) == "right ^; left +; left *"
}

test "a misplaced prefix operator doesn't overturn the binary ones" {
  expected = table_of("prefix not; left =; left +; left *")
  table = solution(["not a * b => (not a) * b"], listed("= + *", "not"), expected).table
  expect table.parse("1 + 2 * 3").text() == "(1 + (2 * 3))"
  expect table.parse("2 * 3 = 6").text() == "((2 * 3) = 6)"
  expect table.parse("not a = b").text() == "((not a) = b)"
  expect levels_of(table) == "left =; left +; left *; prefix not"
}

test "a prefix operator keeps its expected neighbors when a binary guess gives way" {
  expected = table_of("left +; prefix -; left *; right ^")
  table = solution(["a + b ^ c => (a + b) ^ c"], listed("+ * ^", "-"), expected).table
  expect table == table_of("right ^; left +; prefix -; left *")
  expect table.parse("1 + -2 * 3").text() == "(1 + (- (2 * 3)))"
}

test "one example can still overturn ordinary arithmetic, as the README warns" {
  (lists, expected) = (listed("+ - * /", ""), table_of("left + -; left * /"))
  swapped = solution(["a / b - c => a / (b - c)"], lists, expected).table
  expect swapped.parse("1 + 2 * 3").text() == "((1 + 2) * 3)"
  expect solution(["a + b * c => (a + b) * c"], lists, expected).table.text() == "left  + - * /"
}
