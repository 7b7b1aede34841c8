// Compares the reading of text, which every proof starts from, with a model of the README's rules.
// The model recurses at each parenthesis, and finds a token by trying every prefix.

import optable { Level, Table, Tree }
import random { Rng }
import /src/expression { Expression, Operator, Reason, SyntaxError }
import /src/lists { Kind, Name, OperatorLists }

// The model only knows these characters.
const digits: Str = "0123456789"
const word_chars: Str = "0123456789_aeEZöम٣"
const marks: Str = "\u{301}\u{93e}\u{20dd}"
const symbol_chars: Str = ".+-*<=,[×€½😀"
const spaces: Str = " \t\r\n\u{a0}\u{2003}"

fn is_run_of(chars: Str, text: Str) -> Bool {
  not text.is_empty() and text.chars.all(c => chars.chars.has(c))
}

// The same, but each character may have combining marks after it.
fn is_marked_run_of(chars: Str, text: Str) -> Bool {
  is_run_of(chars + marks, text) and not marks.chars.has(text.char_list()[0])
}

fn is_number(text: Str) -> Bool {
  (mantissa, exponent) = text.lower_ascii().cut('e')
  (whole, fraction) = mantissa.cut('.')
  is_run_of(digits, whole)
    and is_run_of(digits, fraction else "0")
    and (exponent is none or is_exponent(exponent else ""))
}

fn is_exponent(text: Str) -> Bool {
  is_run_of(digits, if text.get(0) is some('+' | '-') { text[1..] } else { text })
}

fn is_word_or_number(text: Str) -> Bool { is_marked_run_of(word_chars, text) or is_number(text) }

// What's taken for one operand, even if it's then refused: a word, or a number with any word
// characters that follow it.
fn is_operand_token(text: Str) -> Bool {
  is_marked_run_of(word_chars, text) or prefixes(text).any(number => {
    is_number(number) and (number == text or is_run_of(word_chars + marks, text[number.size..]))
  })
}

fn is_operator(text: Str) -> Bool {
  is_marked_run_of(symbol_chars, text)
    or (is_marked_run_of(word_chars, text) and not text[0].is_digit())
}

fn prefixes(text: Str) -> List<Text> {
  var all = List<Text>(), prefix = ""
  for c in text.chars {
    prefix.push_char(c)
    all.push(prefix)
  }

  all
}

type Reader {
  text: Str,
  lists: OperatorLists?,
  at: Size = 0,
  operands: List<Text> = [],
  operators: List<Operator> = [],
}

// Consumes the longest text that passes the test.
fn Reader.longest(edit self, accepts: fn(Str) -> Bool) -> Text? {
  token = try prefixes(@text[@at..]).last_where(prefix => accepts(prefix))
  @at += token.size
  token
}

fn Reader.skip_spaces(edit self) { _ = @longest(text => is_run_of(spaces, text)) }
fn Reader.eat(edit self, token: Str) -> Bool { @longest(text => text == token) is not none }
fn refuse(offset: Size, take reason: Reason) -> never { fail SyntaxError { offset, reason } }

// Reads terms with operators between them, up to a closing parenthesis or the end.
fn Reader.read_chain(edit self, depth: Size) fails SyntaxError {
  @read_term(depth)
  @skip_spaces()
  offset = @at
  if @text.get(offset) is none | some(')') { return }
  symbol = @longest(is_operator) else refuse(offset, :expected_operator)
  if not @take_operators(symbol, :binary, depth) { refuse(offset, :unknown_operator(symbol)) }
  @read_chain(depth)
}

// Notes the operators in the word or run that was just consumed, or returns false if any is left.
fn Reader.take_operators(edit self, run: Str, kind: Kind, depth: Size) -> Bool {
  if run.is_empty() { return true }
  symbol = prefixes(run).last_where(each => @can_begin(run, each, kind)) else return false
  if kind is :prefix { @operands.push("") }
  @operators.push(Operator { name: Name { kind, symbol }, depth, offset: @at - run.size })
  @take_operators(run[symbol.size..], :prefix, depth)
}

fn Reader.can_begin(self, run: Str, symbol: Text, kind: Kind) -> Bool {
  if @lists is some(lists) and not lists.prefix.is_empty() {
    is_listed = if kind is :binary { lists.binary.has(symbol) } else { lists.prefix.has(symbol) }
    return is_listed and (symbol == run or is_marked_run_of(symbol_chars, run[symbol.size..]))
  }

  kind is :binary and symbol == run
}

fn Reader.read_term(edit self, depth: Size) fails SyntaxError {
  @skip_spaces()
  offset = @at
  if @eat("(") {
    @read_chain(depth + 1)
    if not @eat(")") { refuse(offset, :unclosed_parenthesis) }
  } else if @longest(is_operand_token) is some(word) {
    if not is_word_or_number(word) { refuse(offset, :not_a_word_or_number) }
    if @take_operators(word, :prefix, depth) { @read_term(depth) } else { @operands.push(word) }
  } else {
    run = @longest(is_operator) else refuse(offset, :expected_operand)
    if not @take_operators(run, :prefix, depth) { refuse(offset, :expected_operand) }
    @read_term(depth)
  }
}

type Reading = tokens(List<Text>, List<Operator>) | refused(SyntaxError)

fn model_reading(text: Str, lists: OperatorLists?) -> Reading {
  var reader = Reader { text, lists }
  reader.read_chain(0) catch e { return :refused(e) }
  if reader.at < text.size {
    return :refused(SyntaxError { offset: reader.at, reason: :unopened_parenthesis })
  }

  for each in reader.operators {
    if lists is some(listed)
        and each.name.kind is :binary
        and not listed.binary.has(each.name.symbol) {
      return :refused(SyntaxError {
        offset: each.offset,
        reason: :unknown_operator(each.name.symbol),
      })
    }
  }

  :tokens(reader.operands, reader.operators)
}

fn real_reading(text: Str, lists: OperatorLists? = none) -> Reading {
  expression = Expression.read(text, lists) catch e { return :refused(e) }
  :tokens(expression.operands, expression.operators)
}

// Compares this text, and each that's made by adding up to `count` pieces to it.
fn compare_all(text: Str, pieces: [Str], count: Int, lists: OperatorLists? = none) {
  expect (text, real_reading(text, lists)) == (text, model_reading(text, lists))
  expect (text, expression.is_operator(text)) == (text, is_operator(text))
  if count == 0 { return }
  for piece in pieces { compare_all(text + piece, pieces, count - 1, lists) }
}

test "every short text that begins like a number is read as the model reads it" {
  set_time_limit(120s)
  compare_all(each("1", "23.45", "6e+7"), ["7", ".", "e", "E", "+", "-", "a", " "], 4)
}

test "every short text of parentheses is read as the model reads it" {
  set_time_limit(120s)
  compare_all("", ["(", ")", "a", "+", " "], 6)
}

test "every character is read as the model reads it, wherever it stands" {
  before = each("", "a", "a ", "a+", "1", "1.", "1e-", "(a)")
  for c in "{word_chars}{marks}{symbol_chars}{spaces}".chars {
    compare_all("{before}{c}", ["a", "+", " a", "1"], 1)
  }
}

test "long texts are read as the model reads them, with or without a slip" (seed: u64) {
  set_time_limit(120s)

  operands = ["a", "_1", "öम\u{93e}", "٣", "90", "1.5", "6e+8", "7e-1", "2.0E+3", "4E2a", "1e"]
  operators = ["+", "-", ".", "<=", " ×\t", "€😀", "=\u{301}", " e ", "\nZ_1\u{a0}"]
  var rng = random.new(seed), pieces = List<Str>(), depth = 0
  for at in 0..rng.between(1, 8) {
    if at > 0 { pieces.push(operators[rng.below(operators.size)]) }
    while rng.chance(0.4) {
      pieces.push("(")
      depth += 1
    }

    pieces.push(operands[rng.below(operands.size)])
    while depth > 0 and rng.chance(0.4) {
      pieces.push(")")
      depth -= 1
    }
  }

  pieces.grow_by(depth, ")")

  // Without spaces, "1e", "-" and "7e-1" begin with the operand 1e-7e, which has to be refused.
  expect real_reading(pieces.join(" ")) is :tokens(_, _)
  compare_all(pieces.join(""), [], 0)

  pieces.remove(rng.below(pieces.size))
  compare_all(pieces.join(""), [], 0)
}

test "every short text is read by lists as the model reads it" {
  set_time_limit(120s)

  lists = OperatorLists.new(["-", "<-", "a"], each([], ["-", "Z"]))
  compare_all("", ["(", ")", "a", "Z", "-", "<", " "], 5, lists)
}

fn random_run(edit rng: Rng, most: Int) -> Text {
  pieces = ["-", "-", "<", "=", "=\u{301}", "×"]
  List.filled_by(rng.between(1, most), _ => pieces[rng.below(pieces.size)]).join("")
}

test "runs are cut as the model cuts them, by lists that overlap" (seed: u64) {
  set_time_limit(120s)

  var rng = random.new(seed)
  binary = Set.of(List.filled_by(8, _ => random_run(edit rng, 3))).keys()
  prefix = Set.of(List.filled_by(8, _ => random_run(edit rng, 2))).keys()
  lists = OperatorLists.new(binary, prefix)
  for _ in 0..10 {
    run = binary[rng.below(binary.size)] + prefix[rng.below(prefix.size)] + random_run(edit rng, 2)
    compare_all(run, ["a"], 1, lists)
    compare_all("(a{run}", ["1)", " a)"], 1, lists)
  }
}

fn operands_of(tree: Tree) -> List<Text> {
  tree.fold<List<Text>>(operand => [operand], (left, _, right) => left + right, (_, inner) => inner)
}

// Tries this text, and each that's made by adding up to `count` pieces to it.
fn check_operands(text: Str, table: Table, count: Int) {
  parsed = operands_of(table.parse(text)) catch _ { [] }
  grouped = operands_of(Tree.read(text)) catch _ { [] }
  expect (text, (parsed + grouped).filter(operand => not is_word_or_number(operand))) == (text, [])
  if is_word_or_number(text) { expect parsed == [text] and grouped == [text] }
  if count == 0 { return }
  for piece in ["7", "٣", ".", "e", "E", "+", "-", "a", "_", "\u{301}"] {
    check_operands(text + piece, table, count - 1)
  }
}

test "every operand in a tree is a word or a number, and each of those is an operand" {
  set_time_limit(120s)

  table = Table.new([
    Level { associativity: :left, operators: ["+", "-", "."] },
    Level { associativity: :prefix, operators: ["-"] },
  ])

  check_operands(each("1", "2.3", "4e-5", "-6.7E", "a+8"), table, 4)
}
