fn arithmetic() -> Table {
  Table.new([
    Level { associativity: :left, operators: ["+", "-"] },
    Level { associativity: :left, operators: ["*", "mod"] },
    Level { associativity: :right, operators: ["^", "**"] },
  ])
}

fn parsed(text: Str) -> Text { arithmetic().parse(text).text() }

test "a tighter operator is applied first" {
  expect parsed("a + b * c ^ d") == "(a + (b * (c ^ d)))"
  expect parsed("a ^ b mod c - d") == "(((a ^ b) mod c) - d)"
  expect parsed("a") == "a"
}

test "operators on one level group in its direction" {
  expect parsed("a - b + c * d - e") == "(((a - b) + (c * d)) - e)"
  expect parsed("a ^ b ** c ^ d") == "(a ^ (b ** (c ^ d)))"
}

test "parentheses come before the table" {
  expect parsed("(a + b) * (c - (d - e))") == "((a + b) * (c - (d - e)))"
  expect parsed("((a ^ b)) ^ (c + d * e)") == "((a ^ b) ^ (c + (d * e)))"
}

test "an operator that isn't in the table is refused, even if it has only one grouping" {
  expect parsed("a + (b / c)") fails SyntaxError { offset: 7, reason: :unknown_operator("/") }
  expect parsed("a*-b") fails SyntaxError { offset: 1, reason: :unknown_operator("*-") }
}

// U+0338 strikes out the symbol before it, and U+FE0F shows it as an emoji.
test "an operator with a combining mark isn't taken for the one without" {
  (plain, marked) = each(("=", "=\u{338}"), ("✖", "✖\u{fe0f}"))
  without = Table.new([Level { associativity: :left, operators: [plain] }])
  expect without.parse("a{marked}b") fails SyntaxError { offset: 1, reason: :unknown_operator(_) }

  both = Table.new([Level { associativity: :left, operators: [plain, marked] }])
  expect both.parse("a{marked}b {marked} c").text() == "((a {marked} b) {marked} c)"
}

test "of several unknown operators, the first is reported" {
  expect parsed("a % (b / c)") fails SyntaxError { offset: 2, reason: :unknown_operator("%") }
}

test "a table lists its levels from the loosest" {
  expect arithmetic().text() == "left  + -\nleft  * mod\nright ^ **"
  expect arithmetic().level_of("mod") == 1 and arithmetic().level_of("/") is none
}

test "a table can't have an operator twice" {
  level = Level { associativity: :left, operators: ["+"] }
  expect Table.new([level, level]) fails :listed_twice("+")
  expect Table.new([Level { ..level, operators: ["+", "-", "+"] }]) fails :listed_twice("+")
}

test "a table can't have an operator that no expression could hold" {
  symbol: Text = each("", " +", "not in", "%in%", "2", "(", ")", ") + (", "+ b +")
  expect Table.new([Level { associativity: :left, operators: [symbol] }]) fails :not_an_operator(_)
}

test "a refusal names the operator at fault, wherever it's listed" {
  level = Level { associativity: :left, operators: ["+", "-"] }
  expect Table.new([level, Level { ..level, operators: ["*", "2"] }]) fails :not_an_operator("2")
  expect Table.new([level, Level { ..level, operators: ["*", "-"] }]) fails :listed_twice("-")
}

test "a level can be empty" {
  empty = Level { associativity: :left, operators: [] }
  expect Table.new([empty, Level { ..empty, operators: ["+"] }]).level_of("+") == 1
}

fn message(problem: BadTable) -> Text { "{problem}" }

test message {
  :not_an_operator("not in") => "\"not in\" isn't one word or one run of symbols"
  :listed_twice("+")         => "the operator + is listed twice"
}

fn with_prefixes() -> Table {
  Table.new([
    Level { associativity: :left, operators: ["and"] },
    Level { associativity: :prefix, operators: ["not"] },
    Level { associativity: :left, operators: ["<", "<-", "<="] },
    Level { associativity: :left, operators: ["+", "-", "&&"] },
    Level { associativity: :prefix, operators: ["-", "&", "!"] },
  ])
}

fn prefixed(text: Str) -> Text { with_prefixes().parse(text).text() }

test prefixed {
  "not a and not b"     => "((not a) and (not b))"
  "a + not b < c and d" => "((a + (not (b < c))) and d)"
  "- not a < b"         => "(- (not (a < b)))"
  "a<-b"                => "(a <- b)"
  "a< -b"               => "(a < (- b))"
  "a<=-!b"              => "(a <= (- (! b)))"
  "a&&&b"               => "(a && (& b))"
  "nota"                => "nota"
  "-1e-3"               => "(- 1e-3)"
  "-(a and b) + c"      => "((- (a and b)) + c)"
  "(not a) < b"         => "((not a) < b)"
  "-(not a) < b"        => "((- (not a)) < b)"
}

expect prefixed("a+.5") fails SyntaxError { offset: 1, reason: :unknown_operator("+.") }
expect prefixed("a not b") fails SyntaxError { offset: 2, reason: :unknown_operator("not") }
expect prefixed("a + -*b") fails SyntaxError { offset: 4, reason: :expected_operand }
expect prefixed("a + not") fails SyntaxError { offset: 7, reason: :expected_operand }

test "a table prints its prefix levels, and looks up either kind of operator" {
  table = with_prefixes()
  expect table.text() == "left  and\nprefix not\nleft  < <- <=\nleft  + - &&\nprefix - & !"
  expect table.level_of("-") == 3 and table.level_of("-", :prefix) == 4
  expect table.level_of("not") is none and table.level_of("+", :prefix) is none
}

test "a table can't have a prefix operator twice" {
  level = Level { associativity: :prefix, operators: ["-"] }
  expect Table.new([level, level]) fails :listed_twice("-")
  expect Table.new([Level { ..level, operators: ["-x"] }]) fails :not_an_operator("-x")
}

test "a table with no prefix operator reports a syntax error before an unknown operator" {
  expect parsed("a % b +") fails SyntaxError { offset: 7, reason: :expected_operand }
}
