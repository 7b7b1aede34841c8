// The terms in the claims about reading text.

part of expression

// What the runs in a text are cut by. With no prefix operator, no run can be cut.
internal spec fn for_cutting(lists: OperatorLists?) -> Cutting {
  if lists is some(listed) and not listed.prefix.is_empty() { :cut_by(listed) } else { :keep_whole }
}

// Whether a text that's read by these lists may have this operator.
pub spec fn permits(lists: OperatorLists?, name: Name) -> Bool {
  if lists is some(listed) { listed.has(name) } else { name.kind is :binary }
}

// No parenthesis closes between a prefix operator and the operator before it.
internal spec fn has_no_prefix_after_group(operators: [Operator]) -> Bool {
  every at in 1..operators.size {
    operators[at].name.kind is :binary or operators[at - 1].depth <= operators[at].depth
  }
}
