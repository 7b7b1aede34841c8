// Reads text as operands and operators. Without prefix operators it needs no lists, since whether a
// word is an operand or an operator then follows from where it stands.

part proofs/expression

import scan { Scanner }
import unicode
import ./lists { Kind, Name, OperatorLists }

const digits = ascii_set("0123456789")

// An expression that hasn't been grouped yet. Operator i stands between operands i and i + 1.
// A prefix operator has nothing on its left, so the operand before it is empty.
pub type Expression { pub readonly operands: List<Text>, pub readonly operators: List<Operator> }
  claim @operands.size == @operators.size + 1
  claim has_no_prefix_after_group(@operators)

// The depth is how many pairs of parentheses are around the operator. That's all that has to be
// kept of them, since two separate groups always have a shallower operator between them.
pub data Operator { name: Name, depth: Size, offset: Size }

// Why a text was refused. The offset counts bytes from its start.
pub data SyntaxError { offset: Size, reason: Reason }

pub type Reason =
  | expected_operand
  | expected_operator
  | unclosed_parenthesis
  | unopened_parenthesis
  | not_fully_parenthesized
  | unknown_operator(Text)
  | not_a_word_or_number

SyntaxError is Shown {
  fn text(self) -> Text {
    what: Text = match @reason {
      :expected_operand => "expected an operand"
      :expected_operator => "expected an operator"
      :unclosed_parenthesis => "a parenthesis is never closed"
      :unopened_parenthesis => "a parenthesis was never opened"
      :not_fully_parenthesized => "a second operator shares one pair of parentheses"
      :unknown_operator(symbol) => "the table has no binary operator {symbol}"
      :not_a_word_or_number => "an operand is neither a word nor a number"
    }

    "{what} at byte {@offset}"
  }
}

// With lists, any other operator is refused. Without them, every operator is a binary one.
pub fn Expression.read(text: Str, lists: OperatorLists? = none) -> Expression fails SyntaxError {
  claim never panics
  claim terminates
  claim if fails SyntaxError(error) { error.offset <= text.size }
  claim if succeeds {
    every operator in result.operators { permits(lists, operator.name) }
  }

  claim if succeeds { read_tokens(text, for_cutting(lists)) returns :complete(_) }
  claim if read_tokens(text, for_cutting(lists)) returns :complete(tokens) {
    if every operator in tokens.operators { permits(lists, operator.name) } {
      succeeds and identical(result, tokens)
    } else {
      fails
    }
  }

  Expression.read_known(text, lists, name => if lists is some(all) { all.has(name) } else { true })
}

// The same, for a caller that has its own way to tell whether an operator is listed, as a table
// does with its map. Only this function refuses an unknown operator.
//
// Faults are reported in two stages. First comes whatever stops the reading, from the left: a
// syntax error, or a run that can't be cut into listed operators. Runs that were kept whole are
// only looked up after that, so with no prefix operator, "a % b +" is refused for its end.
internal fn Expression.read_known(
  text: Str,
  lists: read OperatorLists?,
  is_known: fn(Name) -> Bool,
) -> Expression fails SyntaxError {
  match read_tokens(text, Cutting.of(lists)) {
    :stopped_at(run) => fail run.unknown()
    :complete(expression) => {
      for operator in expression.operators {
        if not is_known(operator.name) { fail operator.unknown() }
      }

      expression
    }
  }
}

fn Operator.unknown(self) -> SyntaxError {
  SyntaxError { offset: @offset, reason: :unknown_operator(@name.symbol) }
}

// What's done with a run of symbols, such as the *- in "a*-b".
type Cutting = keep_whole | cut_by(read OperatorLists)

// With no prefix operator, nothing is cut.
fn Cutting.of(lists: read OperatorLists?) -> Cutting {
  if lists is some(listed) and not listed.prefix.is_empty() { :cut_by(listed) } else { :keep_whole }
}

// A whole text, or else the run at which reading stopped, since it couldn't be cut.
type Tokens = complete(Expression) | stopped_at(Operator)

fn read_tokens(text: Str, cutting: Cutting) -> Tokens fails SyntaxError {
  claim never panics
  claim terminates
  claim if fails SyntaxError(error) { error.offset <= text.size }
  claim if succeeds and result is :stopped_at(run) { run.offset <= text.size }
  claim if succeeds and result is :complete(expression) {
    every operator in expression.operators {
      operator.offset <= text.size and (cutting is :cut_by(_) or operator.name.kind is :binary)
    }
  }

  var input = scan.new(text), operands = List<Text>(), operators = List<Operator>()
  var open_offsets = List<Size>()
  loop {
    decreases input.rest.size

    // This keeps the proof about an error's offset quick.
    invariant input.text.size == text.size and every offset in open_offsets { offset <= text.size }
    invariant operands.size <= operators.size and has_no_prefix_after_group(operators)
    invariant operators.is_empty() or operators[operators.size - 1].depth <= open_offsets.size
    invariant every operator in operators {
      operator.offset <= text.size and (cutting is :cut_by(_) or operator.name.kind is :binary)
    }

    while eat_parenthesis(edit input, "(") is some(offset) {
      invariant input.text.size == text.size and every each in open_offsets { each <= text.size }

      open_offsets.push(offset)
    }

    if cutting is :cut_by(lists)
        and eat_prefixes(edit input, open_offsets.size, lists) is some(found) {
      operators.append(found)
      continue
    }

    // Each prefix operator that was just read gets its empty operand, before the real one.
    operands.grow_to(operators.size, "")
    operands.push(read_operand(edit input))
    while eat_parenthesis(edit input, ")") is some(offset) {
      invariant input.text.size == text.size and every each in open_offsets { each <= text.size }

      _ = open_offsets.pop() else fail SyntaxError { offset, reason: :unopened_parenthesis }
    }

    if input.is_at_end() { break }
    whole = read_operator(edit input, :binary, open_offsets.size)
    match cutting {
      :keep_whole => operators.push(whole)
      :cut_by(lists) => operators.append(cut(whole, lists) else return :stopped_at(whole))
    }
  }

  if open_offsets.last() is some(offset) {
    fail SyntaxError { offset, reason: :unclosed_parenthesis }
  }

  :complete(Expression { operands, operators })
}

// Whether this text would be read as exactly one operator.
pub fn is_operator(symbol: Str) -> Bool {
  var input = scan.new(symbol)
  _ = read_operator(edit input, :binary, 0) catch _ { return false }
  input.is_at_end()
}

// Skips any spaces. If the parenthesis comes next, this consumes it and returns its offset.
fn eat_parenthesis(edit input: Scanner, parenthesis: Str) -> Size? {
  _ = input.eat_chars_while(c => c.is_space())
  offset = input.offset()
  if input.eat(parenthesis) { offset } else { none }
}

fn read_operand(edit input: Scanner) -> Text fails SyntaxError {
  claim input.text.size == old input.text.size
  claim if fails SyntaxError(error) {
    error.offset <= input.text.size
  } else {
    input.rest.size < old input.rest.size
  }

  offset = input.offset()
  if input.peek() is some(first) and is_word_char(first) {
    skip_number(edit input)

    // Only a number with no point or sign can go on to be a word, as 0x1F does.
    can_be_word = input.text_since(offset).chars.all(is_word_char)
    rest = input.eat_chars_while(c => is_word_char(c) or is_mark(c))
    if not (can_be_word or rest.is_empty()) {
      fail SyntaxError { offset, reason: :not_a_word_or_number }
    }
  }

  if input.offset() == offset { fail SyntaxError { offset, reason: :expected_operand } }
  input.text_since(offset)
}

// An operator is a word or a run of symbols. A number is neither, or "1 2 3" would be accepted.
fn read_operator(edit input: Scanner, kind: Kind, depth: Size) -> Operator fails SyntaxError {
  offset = input.offset()
  first = input.peek() else fail SyntaxError { offset, reason: :expected_operator }
  if first.is_digit() or is_mark(first) { fail SyntaxError { offset, reason: :expected_operator } }

  is_word = is_word_char(first)
  symbol = input.eat_chars_while(
    c => is_mark(c) or if is_word { is_word_char(c) } else { is_symbol_char(c) }
  )

  if symbol.is_empty() { fail SyntaxError { offset, reason: :expected_operator } }
  Operator { name: Name { kind, symbol }, depth, offset }
}

// Consumes the next word or run of symbols, if all of it is prefix operators.
fn eat_prefixes(edit input: Scanner, depth: Size, lists: OperatorLists) -> List<Operator>? {
  claim input.text.size == old input.text.size
  claim if result is none { identical(input, old input) }
  claim if result is some(found) {
    input.rest.size < old input.rest.size and every operator in found {
      operator.depth == depth and operator.offset <= input.text.size
    }
  }

  var ahead = copy input
  whole = read_operator(edit ahead, :prefix, depth) catch _ { return none }
  operators = try cut(whole, lists)
  input = ahead
  operators
}

// Cuts a run of symbols into one operator of its own kind and then prefix ones, or returns none if
// that leaves anything. A word is never cut.
fn cut(whole: Operator, lists: OperatorLists) -> List<Operator>? {
  claim if result is some(pieces) and not whole.name.symbol.is_empty() {
    not pieces.is_empty() and pieces[0].name.kind == whole.name.kind and every piece in pieces {
      piece.depth == whole.depth and piece.offset <= whole.offset + whole.name.symbol.size
    }
  }

  if lists.has(whole.name) { return [whole] }

  var run = scan.new(whole.name.symbol), kind = whole.name.kind, operators = List<Operator>()
  if run.peek() is some(first) and is_word_char(first) { return none }
  while not run.is_at_end() {
    decreases run.rest.size

    offset = whole.offset + run.offset()
    symbol = try eat_longest(edit run, lists.of_kind(kind))
    operators.push(Operator { name: Name { kind, symbol }, depth: whole.depth, offset })
    kind = :prefix
  }

  operators
}

// Consumes the longest of these sorted symbols that comes next, and that no combining mark follows.
fn eat_longest(edit run: Scanner, symbols: [Text]) -> Text? {
  proved require not symbols.has("")
  claim run.text.size == old run.text.size
  claim if result is not none { run.rest.size < old run.rest.size }

  var limit = run.rest.bytes
  while not limit.is_empty() {
    decreases limit.size

    // Any symbol that `limit` begins with is also at the start of the last one that isn't above it.
    nearest = try symbols.get(symbols.partition_point(each => each.bytes[..] <= limit) - 1)
    var ahead = copy run
    if ahead.eat(nearest) and not (ahead.peek() is some(next) and is_mark(next)) {
      run = ahead
      return nearest
    }

    limit = limit[..limit.size - 1].common_prefix(nearest.bytes[..nearest.size - 1])
  }

  none
}

// Skips a decimal number, so that the point and the sign in 1.5e-3 aren't taken for operators.
fn skip_number(edit input: Scanner) {
  if input.eat_while(digits).is_empty() { return }
  skip_digits_after(edit input, ".")
  for marker in ["e", "e+", "e-", "E", "E+", "E-"] {
    if skip_digits_after(edit input, marker) { return }
  }
}

// Skips the marker and the digits after it, or nothing if they aren't both there.
fn skip_digits_after(edit input: Scanner, marker: Str) -> ignorable Bool {
  var ahead = copy input
  if not ahead.eat(marker) or ahead.eat_while(digits).is_empty() { return false }
  input = ahead
  true
}

// A combining mark is part of the character before it, as the slash is in a decomposed "≠". So it
// continues a word or a run of symbols, and can't begin either.
fn is_mark(c: Char) -> Bool {
  unicode.category(c) is :nonspacing_mark | :spacing_mark | :enclosing_mark
}

fn is_word_char(c: Char) -> Bool { c == '_' or unicode.is_letter(c) or unicode.is_digit(c) }

fn is_symbol_char(c: Char) -> Bool {
  not (is_word_char(c) or is_mark(c) or c.is_space() or c is '(' | ')')
}
