fn operands(text: Str) -> List<Text> { Expression.read(text).operands }

fn symbols(text: Str) -> List<Text> {
  Expression.read(text).operators.map(each => each.name.symbol)
}

test "an operator is a run of symbols or a word, and spaces are optional" {
  expect symbols("a<=b**2 and c_1 mod(d)") == ["<=", "**", "and", "mod"]
  expect operands("a<=b**2 and c_1 mod(d)") == ["a", "b", "2", "c_1", "d"]
  expect operands(" ((x))\n") == ["x"]
}

test "letters, symbols and spaces needn't be ASCII" {
  expect symbols("größe×2\u{a0}≤\u{a0}मूल्य") == ["×", "≤"]
  expect operands("größe×2\u{a0}≤\u{a0}मूल्य") == ["größe", "2", "मूल्य"]
}

test "a number keeps its point and its exponent, and nothing more" {
  expect operands("1.5e-3-2E+4+1e9") == ["1.5e-3", "2E+4", "1e9"]
  expect operands("0x1e-3") == ["0x1e", "3"]
  expect operands("2e-x") == ["2e", "x"]
  expect symbols("1..5 . a.b") == ["..", ".", "."]
}

test "an exponent can have either letter and either sign" {
  number = each("1e+5", "1e-5", "1E+5", "1E-5")
  expect operands("{number}+{number}") == [number, number]
}

test "an operator knows its depth and its place" {
  expect Expression.read("((a+b)) * c").operators == [
    Operator { name: Name { kind: :binary, symbol: "+" }, depth: 2, offset: 3 },
    Operator { name: Name { kind: :binary, symbol: "*" }, depth: 0, offset: 8 },
  ]
}

expect Expression.read("") fails SyntaxError { offset: 0, reason: :expected_operand }
expect Expression.read("()") fails SyntaxError { offset: 1, reason: :expected_operand }
expect Expression.read("a + ") fails SyntaxError { offset: 4, reason: :expected_operand }
expect Expression.read("a * -b") fails SyntaxError { offset: 4, reason: :expected_operand }
expect Expression.read("1 2 3") fails SyntaxError { offset: 2, reason: :expected_operator }
expect Expression.read("f(x)") fails SyntaxError { offset: 1, reason: :expected_operator }
expect Expression.read("a + (b") fails SyntaxError { offset: 4, reason: :unclosed_parenthesis }
expect Expression.read("a) + (b") fails SyntaxError { offset: 1, reason: :unopened_parenthesis }
expect "{SyntaxError { offset: 4, reason: :expected_operand }}" == "expected an operand at byte 4"

fn message(take reason: Reason) -> Text { "{SyntaxError { offset: 7, reason }}" }

test message {
  :expected_operator       => "expected an operator at byte 7"
  :unclosed_parenthesis    => "a parenthesis is never closed at byte 7"
  :unopened_parenthesis    => "a parenthesis was never opened at byte 7"
  :not_fully_parenthesized => "a second operator shares one pair of parentheses at byte 7"
  :unknown_operator("%")   => "the table has no binary operator % at byte 7"
}

test "of several unclosed parentheses, the last is reported" {
  expect Expression.read("(a + (b * (c)") fails SyntaxError {
    offset: 5,
    reason: :unclosed_parenthesis,
  }
}

test "any text is either refused at a place inside it, or read with nothing lost" (text: Text) {
  expression = Expression.read(text) catch e {
    expect e.offset <= text.size
    return
  }

  var joined = copy expression.operands[0]
  for at, operator in expression.operators {
    joined += operator.name.symbol + expression.operands[at + 1]
  }

  expect joined.char_list() == text.char_list().filter(c => not (c.is_space() or c is '(' | ')'))
}

// The tokens with spaces between them, and a _ after each prefix operator.
fn cut_by(binary: [Text], prefix: [Text], text: Str) -> Text {
  expression = Expression.read(text, OperatorLists.new(binary, prefix))
  var out = copy expression.operands[0]
  for at, operator in expression.operators {
    symbol = operator.name.symbol
    out += if operator.name.kind is :prefix { "{symbol}_ " } else { " {symbol} " }
    out += expression.operands[at + 1]
  }

  out
}

test "any number of prefix operators may stand before an operand or a parenthesis" {
  expect cut_by(["-"], ["-", "not"], "--a- not-(not(b))") == "-_ -_ a - not_ -_ not_ b"
  expect cut_by([], ["-"], "-1e-3") == "-_ 1e-3"
}

test "a run is cut into the longest operators that can stand there" {
  expect cut_by(["<", "<-"], ["-", "--"], "a<----b") == "a <- --_ -_ b"
  expect cut_by(["<", "<--!"], ["-"], "a<--b") == "a < -_ -_ b"
}

test "there's no second try at a run" {
  expect cut_by(["<", "<-"], ["-!"], "a<-!b") fails SyntaxError {
    offset: 1,
    reason: :unknown_operator("<-!"),
  }

  expect cut_by([], ["-", "--", "-!"], "(--!b)") fails SyntaxError {
    offset: 1,
    reason: :expected_operand,
  }
}

test "a run isn't cut between a symbol and its combining mark" {
  expect cut_by(["<", "<="], ["=\u{338}"], "a<=\u{338}b") == "a < =\u{338}_ b"
  expect cut_by([], ["-"], "-\u{338}b") fails SyntaxError { offset: 0, reason: :expected_operand }
}

test "a word is never cut, and isn't an operand if it's a prefix operator" {
  expect cut_by(["or"], ["not"], "notnot or or") == "notnot or or"
  expect cut_by(["or"], ["not"], "a ornot b") fails SyntaxError {
    offset: 2,
    reason: :unknown_operator("ornot"),
  }

  expect cut_by(["or"], ["not"], "(a or not)") fails SyntaxError {
    offset: 9,
    reason: :expected_operand,
  }
}

test "a run is refused before a later syntax error only if there's a prefix operator" {
  expect cut_by(["+"], ["-"], "a % b +") fails SyntaxError {
    offset: 2,
    reason: :unknown_operator("%"),
  }

  expect cut_by(["+"], [], "a % b +") fails SyntaxError { offset: 7, reason: :expected_operand }
  expect cut_by(["+"], [], "a +% b") fails SyntaxError {
    offset: 2,
    reason: :unknown_operator("+%"),
  }
}
