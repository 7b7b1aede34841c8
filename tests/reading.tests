// Compares the reading of text, which every proof starts from, with a model of the README's rules.
// The model recurses at each parenthesis, and finds a token by trying every prefix.

import random
import /src/expression { Expression, Operator, Reason, SyntaxError }

// The model only knows these characters.
const digits: Str = "0123456789"
const word_chars: Str = "0123456789_aeEZöम٣"
const marks: Str = "\u{301}\u{93e}\u{20dd}"
const symbol_chars: Str = ".+-*<=,[×€½😀"
const spaces: Str = " \t\r\n\u{a0}\u{2003}"

fn is_run_of(chars: Str, text: Str) -> Bool {
  not text.is_empty() and text.chars.all(c => chars.chars.has(c))
}

// The same, but each character may have combining marks after it.
fn is_marked_run_of(chars: Str, text: Str) -> Bool {
  is_run_of(chars + marks, text) and not marks.chars.has(text.char_list()[0])
}

fn is_number(text: Str) -> Bool {
  (mantissa, exponent) = text.lower_ascii().cut('e')
  (whole, fraction) = mantissa.cut('.')
  is_run_of(digits, whole)
    and is_run_of(digits, fraction else "0")
    and (exponent is none or is_signed(exponent else ""))
}

fn is_signed(text: Str) -> Bool {
  text.get(0) is some('+' | '-') and is_run_of(digits, text[1..])
}

// A word, or a number with any word characters that follow it.
fn is_operand(text: Str) -> Bool {
  is_marked_run_of(word_chars, text) or prefixes(text).any(number => {
    is_number(number) and (number == text or is_run_of(word_chars + marks, text[number.size..]))
  })
}

fn is_operator(text: Str) -> Bool {
  is_marked_run_of(symbol_chars, text)
    or (is_marked_run_of(word_chars, text) and not text[0].is_digit())
}

fn prefixes(text: Str) -> List<Text> {
  var all = List<Text>(), prefix = ""
  for c in text.chars {
    prefix.push_char(c)
    all.push(prefix)
  }

  all
}

type Reader { text: Str, at: Size = 0, operands: List<Text> = [], operators: List<Operator> = [] }

// Consumes the longest text that passes the test.
fn Reader.longest(edit self, accepts: fn(Str) -> Bool) -> Text? {
  token = try prefixes(@text[@at..]).last_where(prefix => accepts(prefix))
  @at += token.size
  token
}

fn Reader.skip_spaces(edit self) { _ = @longest(text => is_run_of(spaces, text)) }
fn Reader.eat(edit self, token: Str) -> Bool { @longest(text => text == token) is not none }
fn refuse(offset: Size, take reason: Reason) -> never { fail SyntaxError { offset, reason } }

// Reads terms with operators between them, up to a closing parenthesis or the end.
fn Reader.read_chain(edit self, depth: Size) fails SyntaxError {
  @read_term(depth)
  @skip_spaces()
  offset = @at
  if @text.get(offset) is none | some(')') { return }
  symbol = @longest(is_operator) else refuse(offset, :expected_operator)
  @operators.push(Operator { symbol, depth, offset })
  @read_chain(depth)
}

fn Reader.read_term(edit self, depth: Size) fails SyntaxError {
  @skip_spaces()
  offset = @at
  if @eat("(") {
    @read_chain(depth + 1)
    if not @eat(")") { refuse(offset, :unclosed_parenthesis) }
  } else {
    operand = @longest(is_operand) else refuse(offset, :expected_operand)
    @operands.push(operand)
  }
}

type Reading = tokens(List<Text>, List<Operator>) | refused(SyntaxError)

fn model_reading(text: Str) -> Reading {
  var reader = Reader { text }
  reader.read_chain(0) catch e { return :refused(e) }
  if reader.at == text.size { return :tokens(reader.operands, reader.operators) }
  :refused(SyntaxError { offset: reader.at, reason: :unopened_parenthesis })
}

fn real_reading(text: Str) -> Reading {
  expression = Expression.read(text) catch e { return :refused(e) }
  :tokens(expression.operands, expression.operators)
}

// Compares this text, and each that's made by adding up to `count` pieces to it.
fn compare_all(text: Str, pieces: [Str], count: Int) {
  expect (text, real_reading(text)) == (text, model_reading(text))
  expect (text, expression.is_operator(text)) == (text, is_operator(text))
  if count == 0 { return }
  for piece in pieces { compare_all(text + piece, pieces, count - 1) }
}

test "every short text that begins like a number is read as the model reads it" {
  set_time_limit(120s)
  compare_all(each("1", "23.45", "6e+7"), ["7", ".", "e", "E", "+", "-", "a", " "], 4)
}

test "every short text of parentheses is read as the model reads it" {
  set_time_limit(120s)
  compare_all("", ["(", ")", "a", "+", " "], 6)
}

test "every character is read as the model reads it, wherever it stands" {
  before = each("", "a", "a ", "a+", "1", "1.", "1e-", "(a)")
  for c in "{word_chars}{marks}{symbol_chars}{spaces}".chars {
    compare_all("{before}{c}", ["a", "+", " a", "1"], 1)
  }
}

test "long texts are read as the model reads them, with or without a slip" (seed: u64) {
  set_time_limit(120s)

  operands = ["a", "_1", "öम\u{93e}", "٣", "90", "1.5", "6e+8", "7e-1", "2.0E+3", "4E-2a", "1e"]
  operators = ["+", "-", ".", "<=", " ×\t", "€😀", "=\u{301}", " e ", "\nZ_1\u{a0}"]
  var rng = random.new(seed), pieces = List<Str>(), depth = 0
  for at in 0..rng.between(1, 8) {
    if at > 0 { pieces.push(operators[rng.below(operators.size)]) }
    while rng.chance(0.4) {
      pieces.push("(")
      depth += 1
    }

    pieces.push(operands[rng.below(operands.size)])
    while depth > 0 and rng.chance(0.4) {
      pieces.push(")")
      depth -= 1
    }
  }

  pieces.grow_by(depth, ")")
  expect real_reading(pieces.join("")) is :tokens(_, _)
  compare_all(pieces.join(""), [], 0)

  pieces.remove(rng.below(pieces.size))
  compare_all(pieces.join(""), [], 0)
}
