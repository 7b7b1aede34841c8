// Reads text as operands with binary operators between them. It needs no table, since whether a
// word is an operand or an operator follows from where it stands.

import scan { Scanner }
import unicode

const digits = ascii_set("0123456789")

// An expression that hasn't been grouped yet. Operator i stands between operands i and i + 1.
pub type Expression { pub readonly operands: List<Text>, pub readonly operators: List<Operator> }
  claim @operands.size == @operators.size + 1

// The depth is how many pairs of parentheses are around the operator. That's all that has to be
// kept of them, since two separate groups always have a shallower operator between them.
pub data Operator { symbol: Text, depth: Size, offset: Size }

// Why a text was refused. The offset counts bytes from its start.
pub data SyntaxError { offset: Size, reason: Reason }

pub type Reason =
  | expected_operand
  | expected_operator
  | unclosed_parenthesis
  | unopened_parenthesis
  | not_fully_parenthesized
  | unknown_operator(Text)

SyntaxError is Shown {
  fn text(self) -> Text {
    what: Text = match @reason {
      :expected_operand => "expected an operand"
      :expected_operator => "expected an operator"
      :unclosed_parenthesis => "a parenthesis is never closed"
      :unopened_parenthesis => "a parenthesis was never opened"
      :not_fully_parenthesized => "a second operator shares one pair of parentheses"
      :unknown_operator(symbol) => "the table has no operator {symbol}"
    }

    "{what} at byte {@offset}"
  }
}

pub fn Expression.read(text: Str) -> Expression fails SyntaxError {
  claim never panics
  claim terminates
  claim if fails SyntaxError(error) { error.offset <= text.size }

  var input = scan.new(text), operands = List<Text>(), operators = List<Operator>()
  var open_offsets = List<Size>()
  loop {
    decreases input.rest.size

    // This keeps the proof about an error's offset quick.
    invariant input.text.size == text.size and every offset in open_offsets { offset <= text.size }

    while eat_parenthesis(edit input, "(") is some(offset) { open_offsets.push(offset) }
    operands.push(read_operand(edit input))
    while eat_parenthesis(edit input, ")") is some(offset) {
      _ = open_offsets.pop() else fail SyntaxError { offset, reason: :unopened_parenthesis }
    }

    if input.is_at_end() { break }
    operators.push(read_operator(edit input, open_offsets.size))
  }

  if open_offsets.last() is some(offset) {
    fail SyntaxError { offset, reason: :unclosed_parenthesis }
  }

  Expression { operands, operators }
}

// Whether this text would be read as exactly one operator.
pub fn is_operator(symbol: Str) -> Bool {
  between = Expression.read("a {symbol} b") catch _ { return false }
  between.operators.first() is some(operator) and operator.symbol == symbol
}

// Skips any spaces. If the parenthesis comes next, this consumes it and returns its offset.
fn eat_parenthesis(edit input: Scanner, parenthesis: Str) -> Size? {
  _ = input.eat_chars_while(c => c.is_space())
  offset = input.offset()
  if input.eat(parenthesis) { offset } else { none }
}

fn read_operand(edit input: Scanner) -> Text fails SyntaxError {
  offset = input.offset()
  if input.peek() is some(first) and is_word_char(first) {
    skip_number(edit input)
    _ = input.eat_chars_while(c => is_word_char(c) or is_mark(c))
  }

  if input.offset() == offset { fail SyntaxError { offset, reason: :expected_operand } }
  input.text_since(offset)
}

// An operator is a word or a run of symbols. A number is neither, or "1 2 3" would be accepted.
fn read_operator(edit input: Scanner, depth: Size) -> Operator fails SyntaxError {
  offset = input.offset()
  first = input.peek() else panic("the caller has checked that text remains")
  if first.is_digit() or first == '(' or is_mark(first) {
    fail SyntaxError { offset, reason: :expected_operator }
  }

  is_word = is_word_char(first)
  symbol = input.eat_chars_while(
    c => is_mark(c) or if is_word { is_word_char(c) } else { is_symbol_char(c) }
  )
  Operator { symbol, depth, offset }
}

// Skips a decimal number, so that the point and the sign in 1.5e-3 aren't taken for operators.
fn skip_number(edit input: Scanner) {
  if input.eat_while(digits).is_empty() { return }
  skip_digits_after(edit input, ".")
  for marker in ["e+", "e-", "E+", "E-"] {
    if skip_digits_after(edit input, marker) { return }
  }
}

// Skips the marker and the digits after it, or nothing if they aren't both there.
fn skip_digits_after(edit input: Scanner, marker: Str) -> ignorable Bool {
  var ahead = copy input
  if not ahead.eat(marker) or ahead.eat_while(digits).is_empty() { return false }
  input = ahead
  true
}

// A combining mark is part of the character before it, as the slash is in a decomposed "≠". So it
// continues a word or a run of symbols, and can't begin either.
fn is_mark(c: Char) -> Bool {
  unicode.category(c) is :nonspacing_mark | :spacing_mark | :enclosing_mark
}

fn is_word_char(c: Char) -> Bool { c == '_' or unicode.is_letter(c) or unicode.is_digit(c) }

fn is_symbol_char(c: Char) -> Bool {
  not (is_word_char(c) or is_mark(c) or c.is_space() or c is '(' | ')')
}
