import /tests/helpers { table_of }

fn arithmetic() -> Table { table_of("left + -; left * mod; right ^ **") }

fn with_prefixes() -> Table {
  table_of("left and; prefix not; left < <- <=; left + - &&; prefix - & !")
}

fn parsed(text: Str) -> Text { arithmetic().parse(text).text() }

// The tree, or else why the text was refused.
fn parsed_by(levels: Str, text: Str) -> Text {
  table_of(levels).parse(text).text() catch e { "{e}" }
}

test "a tighter operator is applied first" {
  expect parsed("a + b * c ^ d") == "(a + (b * (c ^ d)))"
  expect parsed("a ^ b mod c - d") == "(((a ^ b) mod c) - d)"
  expect parsed("a") == "a"
}

test "operators on one level group in its direction" {
  expect parsed("a - b + c * d - e") == "(((a - b) + (c * d)) - e)"
  expect parsed("a ^ b ** c ^ d") == "(a ^ (b ** (c ^ d)))"
}

test "parentheses come before the table" {
  expect parsed("(a + b) * (c - (d - e))") == "((a + b) * (c - (d - e)))"
  expect parsed("((a ^ b)) ^ (c + d * e)") == "((a ^ b) ^ (c + (d * e)))"
}

test "an operator that isn't in the table is refused, even if it has only one grouping" {
  expect parsed("a + (b / c)") fails SyntaxError { offset: 7, reason: :unknown_operator("/") }
  expect parsed("a*-b") fails SyntaxError { offset: 1, reason: :unknown_operator("*-") }
}

// U+0338 strikes out the symbol before it, and U+FE0F shows it as an emoji.
test "an operator with a combining mark isn't taken for the one without" {
  (plain, marked) = each(("=", "=\u{338}"), ("✖", "✖\u{fe0f}"))
  without = Table.new([Level { associativity: :left, operators: [plain] }])
  expect without.parse("a{marked}b") fails SyntaxError { offset: 1, reason: :unknown_operator(_) }

  both = Table.new([Level { associativity: :left, operators: [plain, marked] }])
  expect both.parse("a{marked}b {marked} c").text() == "((a {marked} b) {marked} c)"
}

test "of several unknown operators, the first is reported" {
  expect parsed("a % (b / c)") fails SyntaxError { offset: 2, reason: :unknown_operator("%") }
}

test "a table lists its levels from the loosest" {
  expect arithmetic().text() == "left  + -\nleft  * mod\nright ^ **"
  expect arithmetic().level_of("mod") == 1 and arithmetic().level_of("/") is none
}

test "a table can't have an operator twice" {
  level = Level { associativity: :left, operators: ["+"] }
  expect Table.new([level, level]) fails :listed_twice("+")
  expect Table.new([Level { ..level, operators: ["+", "-", "+"] }]) fails :listed_twice("+")
}

test "a table can't have an operator that no expression could hold" {
  symbol: Text = each("", " +", "not in", "%in%", "2", "(", ")", ") + (", "+ b +")
  expect Table.new([Level { associativity: :left, operators: [symbol] }]) fails :not_an_operator(_)
}

test "a refusal names the operator at fault, wherever it's listed" {
  level = Level { associativity: :left, operators: ["+", "-"] }
  expect Table.new([level, Level { ..level, operators: ["*", "2"] }]) fails :not_an_operator("2")
  expect Table.new([level, Level { ..level, operators: ["*", "-"] }]) fails :listed_twice("-")
}

test "a level can be empty" {
  empty = Level { associativity: :left, operators: [] }
  expect Table.new([empty, Level { ..empty, operators: ["+"] }]).level_of("+") == 1
}

fn message(problem: BadTable) -> Text { "{problem}" }

test message {
  :not_an_operator("not in") => "\"not in\" isn't one word or one run of symbols"
  :listed_twice("+")         => "the operator + is listed twice"
}

fn prefixed(text: Str) -> Text { with_prefixes().parse(text).text() }

test prefixed {
  "not a and not b"     => "((not a) and (not b))"
  "a + not b < c and d" => "((a + (not (b < c))) and d)"
  "- not a < b"         => "(- (not (a < b)))"
  "a<-b"                => "(a <- b)"
  "a< -b"               => "(a < (- b))"
  "a<=-!b"              => "(a <= (- (! b)))"
  "a&&&b"               => "(a && (& b))"
  "nota"                => "nota"
  "-1e-3"               => "(- 1e-3)"
  "-(a and b) + c"      => "((- (a and b)) + c)"
  "(not a) < b"         => "((not a) < b)"
  "-(not a) < b"        => "((- (not a)) < b)"
}

expect prefixed("a+.5") fails SyntaxError { offset: 1, reason: :unknown_operator("+.") }
expect prefixed("a not b") fails SyntaxError { offset: 2, reason: :unknown_operator("not") }
expect prefixed("a + -*b") fails SyntaxError { offset: 4, reason: :expected_operand }
expect prefixed("a + not") fails SyntaxError { offset: 7, reason: :expected_operand }

test "a table prints its prefix levels, and looks up either kind of operator" {
  table = with_prefixes()
  expect table.text() == "left  and\nprefix not\nleft  < <- <=\nleft  + - &&\nprefix - & !"
  expect table.level_of("-") == 3 and table.level_of("-", :prefix) == 4
  expect table.level_of("not") is none and table.level_of("+", :prefix) is none
}

test "a table can't have a prefix operator twice" {
  level = Level { associativity: :prefix, operators: ["-"] }
  expect Table.new([level, level]) fails :listed_twice("-")
  expect Table.new([Level { ..level, operators: ["-x"] }]) fails :not_an_operator("-x")
}

test "a table with no prefix operator reports a syntax error before an unknown operator" {
  expect parsed("a % b +") fails SyntaxError { offset: 7, reason: :expected_operand }
}

test "runs are only cut if a prefix level has an operator" {
  expect parsed_by("left +; prefix", "a % b +") == "expected an operand at byte 7"
  expect parsed_by("left +; prefix", "a+-b") == "the table has no binary operator +- at byte 1"
  expect parsed_by("left +; prefix -", "a % b +") == "the table has no binary operator % at byte 2"
  expect parsed_by("left +; prefix -", "a+-b") == "(a + (- b))"
}

fn refusal(text: Str) -> Text { parsed_by("left +; left *; prefix - not", text) }

test refusal {
  "1-2+3"   => "the table has no binary operator - at byte 1"
  "a not b" => "the table has no binary operator not at byte 2"
  "a % b"   => "the table has no binary operator % at byte 2"
}

fn parsed_with_mod(text: Str) -> Text { parsed_by("left + -; left * mod; prefix -", text) }

test parsed_with_mod {
  "7.5mod-2"       => "an operand is neither a word nor a number at byte 0"
  "1.5f"           => "an operand is neither a word nor a number at byte 0"
  "1e-3x"          => "an operand is neither a word nor a number at byte 0"
  "2*1.5D-3"       => "an operand is neither a word nor a number at byte 2"
  "7.5 mod-2"      => "(7.5 mod (- 2))"
  "2*1.5e3-1.5E-3" => "((2 * 1.5e3) - 1.5E-3)"
  "0x1F+1_000"     => "(0x1F + 1_000)"
  "7mod-2"         => "(7mod - 2)"
  "2*1_000e-3"     => "((2 * 1_000e) - 3)"
}

test "where a point is an operator, what isn't a number is cut at it" {
  table = table_of("left .; left -; left *")
  expect table.parse("2*1.e-3").text() == "((2 * 1) . (e - 3))"
  expect table.parse("2*1_000.5").text() == "((2 * 1_000) . 5)"
}

test "where a point is an operator, a number still takes one" {
  expect parsed_by("left .; left +", "1.5.2") == "(1.5 . 2)"
  expect parsed_by("left .; left +", "a.5") == "(a . 5)"
  expect parsed_by("left .; left +", "a+1.5f")
    == "an operand is neither a word nor a number at byte 2"
}
