fn constraints(expression: Str, grouping: Str) -> List<Text> {
  found = Evidence.of(Example { expression, grouping }).constraints
  found.map(each => "{each.first} {each.second} {each.direction}")
}

test "operators that compete for an operand give a constraint" {
  expect constraints("a + b * c", "a + (b * c)") == ["+ * right"]
  expect constraints("a - b - c - d", "((a - b) - c) - d") == ["- - left"]
  expect constraints("a + b", "(a + b)").is_empty()
}

test "operators compete once the group between them is finished" {
  expect constraints("a + b * c - d", "(a + (b * c)) - d") == ["+ - left", "+ * right", "* - left"]
}

test "parentheses give no evidence about the operators that they separate" {
  expect constraints("(a + b) * c", "(a + b) * c").is_empty()
  expect constraints("(a + b) * (c - d)", "(a + b) * (c - d)").is_empty()
  expect constraints("a + (b * c)", "a + (b * c)").is_empty()
}

test "operators on the same side of the parentheses still give evidence" {
  expect constraints("a + (b < c) * d", "a + ((b < c) * d)") == ["+ * right"]
  expect constraints("(a - b - c) * d", "((a - b) - c) * d") == ["- - left"]
  expect constraints("((a) + (b) * c)", "a + (b * c)") == ["+ * right"]
}

test "a grouping has to keep its expression's parentheses" {
  expect constraints("(a + b) * c", "a + (b * c)") fails :breaks_parentheses
  expect constraints("a + (b * c)", "(a + b) * c") fails :breaks_parentheses
  expect constraints("(a + b) * (c - d)", "a + ((b * c) - d)") fails :breaks_parentheses
}

test "a grouping has to be of the same expression" {
  grouping = each("b + a", "a - b", "a", "(a + b) + c")
  expect constraints("a + b", grouping) fails :different_tokens
}

test "a syntax error says which of the two texts it's in" {
  expect constraints("a +", "a") fails :in_expression(SyntaxError { offset: 3, .. })
  expect constraints("a+b+c", "a+b+c") fails :in_grouping(SyntaxError { offset: 3, .. })
}

test "if neither text can be read, the expression is reported" {
  expect constraints("a +", "(a") fails :in_expression(SyntaxError { offset: 3, .. })
}

fn message(flaw: Flaw) -> Text { "{flaw}" }

test message {
  :in_grouping(SyntaxError { offset: 3, reason: :expected_operand }) => "in its grouping, expected an operand at byte 3"
  :different_tokens   => "its grouping doesn't have the expression's operands and operators"
  :breaks_parentheses => "its grouping breaks up parentheses that the expression has"
}
