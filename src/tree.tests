test "a grouping is printed in one form, however it was written" {
  expect Tree.read("a+(b*c)").text() == "(a + (b * c))"
  expect Tree.read("(((a+b))*((c)-d))").text() == "((a + b) * (c - d))"
  expect Tree.read("(a)").text() == "a"
  expect Tree.read("a+(b*c)") == Tree.read("((a) + ((b * c)))")
  expect Tree.read("a+(b*c)") != Tree.read("(a+b)*c")
}

test "a grouping that leaves a choice open is refused" {
  expect Tree.read("a + b * c") fails SyntaxError { offset: 6, reason: :not_fully_parenthesized }
  expect Tree.read("a + (b * c) + d") fails SyntaxError { offset: 12, .. }
  expect Tree.read("a + (b * c * d)") fails SyntaxError { offset: 11, .. }
  expect Tree.read("a + b + c + d") fails SyntaxError { offset: 6, .. }
}

fn signed(grouping: Str) -> Tree {
  Tree.read(grouping, OperatorLists.new(["-", "*"], ["-", "not"]))
}

test "a prefix operator is printed with one space" {
  expect signed("-a").text() == "(- a)"
  expect signed("(not(-(a)))-(-(b*c))").text() == "((not (- a)) - (- (b * c)))"
  expect signed("-(a*b)") != signed("(-a)*b")
}

test "a prefix operator needs its own parentheses" {
  expect signed("-a*b") fails SyntaxError { offset: 2, reason: :not_fully_parenthesized }
  expect signed("a*-b") fails SyntaxError { offset: 2, reason: :not_fully_parenthesized }
  expect signed("--a") fails SyntaxError { offset: 1, reason: :not_fully_parenthesized }
  expect signed("a*(not -b)") fails SyntaxError { offset: 7, reason: :not_fully_parenthesized }
  expect signed("-(-a)*b") fails SyntaxError { offset: 5, reason: :not_fully_parenthesized }
}

test "a grouping that's read by lists has no other operator" {
  expect signed("a + b") fails SyntaxError { offset: 2, reason: :unknown_operator("+") }
  expect signed("*a") fails SyntaxError { offset: 0, reason: :expected_operand }
}

data NotANumber {}

fn evaluate(grouping: Str) -> Int {
  signed(grouping).fold(
    operand => operand.to_int() else fail NotANumber {},
    (left, operator, right) => if operator == "-" { left - right } else { left * right },
    (_, value) => -value,
  )
}

expect evaluate("7") == 7
expect evaluate("(9 - (5 - 1)) * ((8 - 2) - 3)") == 15
expect evaluate("(-(1 - 3)) - (-(-7))") == -5
expect evaluate("1 - x") fails NotANumber {}

type Shape = leaf(u8) | branch(Shape, Shape) | negated(Shape)

fn Shape.grouping(self) -> Text {
  match self {
    :leaf(n) => "x{n}"
    :branch(left, right) => "({left.grouping()} - {right.grouping()})"
    :negated(inner) => "(- {inner.grouping()})"
  }
}

test "a tree of any shape is read, printed and folded as it was written" (shape: Shape) {
  grouping = shape.grouping()
  tree = signed(grouping)
  expect tree.text() == grouping
  folded = tree.fold<Text>(
    name => name,
    (left, op, right) => "({left} {op} {right})",
    (op, inner) => "({op} {inner})",
  )
  expect folded == grouping
  if not grouping.contains("(- ") { expect Tree.read(grouping) == tree }
}
