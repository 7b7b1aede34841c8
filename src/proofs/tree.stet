// Lemmas about trees.

part of tree

// To see whether a tree keeps the parentheses, it's enough to look just outside each group.
internal proof fn neighbors_show_respect(tree: Tree, expression: Expression) {
  require tree.has_tokens_of(expression)
  claim tree.respects(expression)
    == every at, span in tree.spans { has_no_deeper_neighbor(expression.operators, at, span) }

  operators = expression.operators
  if every at, span in tree.spans { has_no_deeper_neighbor(operators, at, span) } {
    prove every at, span in tree.spans {
      every i in span.first..span.last { operators[i].depth >= operators[at].depth }
    } by {
      is_no_shallower(operators, tree.spans, at, i)
    }
  }
}

proof fn is_no_shallower(operators: [Operator], spans: [Span], at: Int, i: Int) {
  require spans.size == operators.size, is_nested(spans)
  require every k, span in spans { has_no_deeper_neighbor(operators, k, span) }
  require 0 <= at < spans.size, spans[at].first <= i < spans[at].last
  decreases max(at - i, i - at)
  claim operators[i].depth >= operators[at].depth

  if i < at { is_no_shallower(operators, spans, at, spans[i].last) }
  if i > at { is_no_shallower(operators, spans, at, spans[i].first - 1) }
}
