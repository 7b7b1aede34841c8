// A grouped expression. It's kept flat and nothing here is recursive, so it can be of any depth.

part proofs/tree

import ./expression { Expression, Operator, SyntaxError, permits }
import ./lists { Name, OperatorLists }

// As in an Expression, the operand before a prefix operator is empty. Its group begins there.
pub type Tree {
  internal readonly operands: List<Text>,
  internal readonly operators: List<Name>,
  internal readonly spans: List<Span>,
}
  claim @operands.size == @operators.size + 1 and @spans.size == @operators.size
  claim is_nested(@spans) and is_joined(@spans)
  claim every at, span in @spans { @operators[at].kind is :binary or span.first == at }

Tree is Equal

// The operands that an operator covers, from `first` to `last` inclusive. The operators on either
// side of that group, if there are any, are numbers `first - 1` and `last`.
internal data Span { first: Size, last: Size }

// How strongly an operator holds on to its operands. The fields are compared in order.
internal data Rank { depth: Int, level: Int = 0, tiebreak: Int = 0 }

Rank is Ordered

// Groups an expression, given a rank for each operator. A higher rank is applied earlier, and equal
// ranks are applied from left to right. But nothing is applied before a prefix operator that
// follows it.
internal fn Tree.of(take operands: List<Text>, operators: [Operator], ranks: [Rank]) -> Tree {
  require ranks.size == operators.size and operands.size == operators.size + 1
  claim result.operands == old operands and result.operators.size == operators.size
  claim every at, operator in operators { result.operators[at] == operator.name }
  claim every at, span in result.spans { is_first(operators, ranks, at, span.first) }

  firsts = first_operands(operators, ranks)
  lasts = last_operands(firsts)
  Tree {
    operands,
    operators: operators.map(operator => operator.name),
    spans: List.filled_by(ranks.size, at => Span { first: firsts[at], last: lasts[at] }),
  }
}

// Each operator's group grows to the left by taking in whole groups that are applied before it. A
// group that has been taken in is never looked at again, so this takes linear time.
fn first_operands(operators: [Operator], ranks: [Rank]) -> List<Size> {
  require operators.size == ranks.size
  claim result.size == ranks.size
  claim every at, first in result { is_first(operators, ranks, at, first) }

  var firsts = List<Size>()
  for at, rank in ranks {
    // The groups that this pass jumps over are already right.
    invariant firsts.size == at and every i in 0..at { is_first(operators, ranks, i, firsts[i]) }

    var first: Size = at
    if operators[at].name.kind is :binary {
      while first > 0 and ranks[first - 1] >= rank { first = firsts[first - 1] }
    }

    firsts.push(first)
  }

  firsts
}

// It grows to the right in the same way, until it meets an operator that has taken it in.
fn last_operands(firsts: [Size]) -> List<Size> {
  claim result.size == firsts.size
  claim every at, last in result { is_last(firsts, at, last) }

  var lasts = List<Size>.filled(firsts.size, 0)
  for at in reverse 0..firsts.size {
    invariant every i in at..firsts.size { is_last(firsts, i, lasts[i]) }

    var last: Size = at + 1
    while last < firsts.size and firsts[last] > at {
      invariant at < last <= firsts.size and every i in at + 1..last { firsts[i] > at }

      last = lasts[last]
    }

    lasts[at] = last
  }

  lasts
}

// Reads a fully parenthesized expression. The outermost pair is optional, and extra pairs are fine.
pub fn Tree.read(grouping: Str, lists: OperatorLists? = none) -> Tree fails SyntaxError {
  claim never panics
  claim terminates
  claim if succeeds and Expression.read(grouping, lists) returns expression {
    result.respects(expression)
  }

  claim if succeeds {
    every name in result.operators { permits(lists, name) }
  }

  claim if Expression.read(grouping, lists) fails { fails }
  claim if Expression.read(grouping, lists) returns expression {
    succeeds == is_fully_parenthesized(expression.operators)
  }

  expression = Expression.read(grouping, lists)
  spec as_read = expression
  operators = expression.operators
  ranks = operators.map(operator => Rank { depth: operator.depth })
  tree = Tree.of(expression.operands, operators, ranks)
  proof neighbors_show_respect(tree, as_read)
  for at, span in tree.spans {
    invariant every i in 0..at {
      (i + 1 == operators.size or operators[i + 1].depth != operators[i].depth)
        and (tree.spans[i].last == operators.size
          or operators[tree.spans[i].last].depth < operators[i].depth)
    }

    // A second operator in the same parentheses either begins this one's right side, or ends it.
    for position in [at + 1, span.last] {
      if operators.get(position) is some(next) and next.depth == operators[at].depth {
        fail SyntaxError { offset: next.offset, reason: :not_fully_parenthesized }
      }
    }
  }

  prove every at, span in tree.spans {
    every i in at + 1..span.last { operators[i].depth > operators[at].depth }
  } by {
    prove at < tree.spans[i].first <= i
      and operators[tree.spans[i].first - 1].depth >= operators[at].depth
  }

  tree
}

// Works out a value from the bottom up, as when evaluating the expression or building a tree of
// your own. `apply` is given the left value, the operator and the right value, and
// `apply_prefix` is given a prefix operator and the value of its one operand.
pub fn Tree.fold<T: Owned, E>(
  self,
  operand: fn(Str) -> T fails E,
  apply: fn(take T, Str, take T) -> T fails E,
  apply_prefix: fn(Str, take T) -> T fails E,
) -> T fails E {
  // The operators whose right sides aren't finished, and the left values of the binary ones.
  var waiting = List<Size>(), lefts = List<T>()
  for at, text in @operands {
    if @operators.get(at) is some(next) and next.kind is :prefix {
      waiting.push(at)
      continue
    }

    var value = operand(text)
    while waiting.last() is some(ready) and @spans[ready].last == at {
      operator = @operators[ready]
      value = match operator.kind {
        :binary => apply(lefts.pop() else panic("it has a left value"), operator.symbol, value)
        :prefix => apply_prefix(operator.symbol, value)
      }

      _ = waiting.pop()
    }

    waiting.push(at)
    lefts.push(value)
  }

  lefts.pop() else panic("the last operand finishes every group")
}

Tree is Shown {
  // The fully parenthesized form, such as "(a + ((- b) * c))".
  fn text(self) -> Text {
    claim never panics

    var opening = List.filled(@operands.size, 0), closing = List.filled(@operands.size, 0)
    for span in @spans {
      opening[span.first] += 1
      closing[span.last] += 1
    }

    var out = ""
    for at, operand in @operands {
      if @operators.get(at - 1) is some(operator) {
        if operator.kind is :binary { out.push(' ') }
        out.add("{operator.symbol} ")
      }

      out.add("{"(".repeat(opening[at])}{operand}{")".repeat(closing[at])}")
    }

    out
  }
}
