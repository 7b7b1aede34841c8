// The terms in the claims about trees, and then the lemmas.

part of tree

// Whether the tree has exactly the expression's operands and operators, in their order.
internal spec fn Tree.has_tokens_of(self, expression: Expression) -> Bool {
  @operands == expression.operands
    and @operators.size == expression.operators.size
    and every at, operator in expression.operators { @operators[at] == operator.name }
}

// Whether it also keeps the expression's parentheses: an operator's group never takes in one that's
// outside them.
internal spec fn Tree.respects(self, expression: Expression) -> Bool {
  operators = expression.operators
  @has_tokens_of(expression) and every at, span in @spans {
    every i in span.first..span.last { operators[i].depth >= operators[at].depth }
  }
}

// Whether the operators just outside a group are in no more parentheses than its own operator.
internal spec fn has_no_deeper_neighbor(operators: [Operator], at: Int, span: Span) -> Bool {
  (span.first == 0 or operators[span.first - 1].depth <= operators[at].depth)
    and (span.last == operators.size or operators[span.last].depth <= operators[at].depth)
}

// Whether no two operators share a pair of parentheses, or the outside of all of them.
spec fn is_fully_parenthesized(operators: [Operator]) -> Bool {
  every j in 0..operators.size {
    every i in 0..j {
      operators[i].depth != operators[j].depth
        or any between in i + 1..j { operators[between].depth < operators[i].depth }
    }
  }
}

// Each operator is inside its own group, and no other group in there reaches past it.
internal spec fn is_nested(spans: [Span]) -> Bool {
  every at, span in spans {
    span.first <= at < span.last <= spans.size
      and (every i in span.first..at { spans[i].last <= at })
      and (every i in at + 1..span.last { spans[i].first > at })
  }
}

// The operators just outside a group have it in their own, so the groups make one tree.
internal spec fn is_joined(spans: [Span]) -> Bool {
  every at, span in spans {
    (span.first == 0 or (span.first <= spans.size and spans[span.first - 1].last > at))
      and (span.last >= spans.size or spans[span.last].first <= at)
  }
}

// An operator's group starts just after the nearest operator on its left that's applied later.
internal spec fn is_first(operators: [Operator], ranks: [Rank], at: Int, first: Int) -> Bool {
  0 <= first <= at < ranks.size
    and operators.size == ranks.size
    and (every i in first..at { ranks[i] >= ranks[at] })
    and if operators[at].name.kind is :prefix {
      first == at
    } else {
      first == 0 or ranks[first - 1] < ranks[at]
    }
}

// It ends just before the nearest one on its right that has it in its own group.
spec fn is_last(firsts: [Size], at: Int, last: Int) -> Bool {
  0 <= at < last <= firsts.size
    and (every i in at + 1..last { firsts[i] > at })
    and (last == firsts.size or firsts[last] <= at)
}

// To see whether a tree keeps the parentheses, it's enough to look just outside each group.
internal proof fn neighbors_show_respect(tree: Tree, expression: Expression) {
  require tree.has_tokens_of(expression)
  claim tree.respects(expression)
    == every at, span in tree.spans { has_no_deeper_neighbor(expression.operators, at, span) }

  operators = expression.operators
  if every at, span in tree.spans { has_no_deeper_neighbor(operators, at, span) } {
    prove every at, span in tree.spans {
      every i in span.first..span.last { operators[i].depth >= operators[at].depth }
    } by {
      is_no_shallower(operators, tree.spans, at, i)
    }
  }
}

proof fn is_no_shallower(operators: [Operator], spans: [Span], at: Int, i: Int) {
  require spans.size == operators.size, is_nested(spans)
  require every k, span in spans { has_no_deeper_neighbor(operators, k, span) }
  require 0 <= at < spans.size, spans[at].first <= i < spans[at].last
  decreases max(at - i, i - at)
  claim operators[i].depth >= operators[at].depth

  if i < at { is_no_shallower(operators, spans, at, spans[i].last) }
  if i > at { is_no_shallower(operators, spans, at, spans[i].first - 1) }
}
