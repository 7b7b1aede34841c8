test "a grouping is printed in one form, however it was written" {
  expect Tree.read("a+(b*c)").text() == "(a + (b * c))"
  expect Tree.read("(((a+b))*((c)-d))").text() == "((a + b) * (c - d))"
  expect Tree.read("(a)").text() == "a"
  expect Tree.read("a+(b*c)") == Tree.read("((a) + ((b * c)))")
  expect Tree.read("a+(b*c)") != Tree.read("(a+b)*c")
}

test "a grouping that leaves a choice open is refused" {
  expect Tree.read("a + b * c") fails SyntaxError { offset: 6, reason: :not_fully_parenthesized }
  expect Tree.read("a + (b * c) + d") fails SyntaxError { offset: 12, .. }
  expect Tree.read("a + (b * c * d)") fails SyntaxError { offset: 11, .. }
  expect Tree.read("a + b + c + d") fails SyntaxError { offset: 6, .. }
}

data NotANumber {}

fn evaluate(grouping: Str) -> Int {
  Tree.read(grouping).fold(
    operand => operand.to_int() else fail NotANumber {},
    (left, operator, right) => if operator == "-" { left - right } else { left * right },
  )
}

expect evaluate("7") == 7
expect evaluate("(9 - (5 - 1)) * ((8 - 2) - 3)") == 15
expect evaluate("1 - x") fails NotANumber {}

type Shape = leaf(u8) | branch(Shape, Shape)

fn Shape.grouping(self) -> Text {
  match self {
    :leaf(n) => "x{n}"
    :branch(left, right) => "({left.grouping()} + {right.grouping()})"
  }
}

test "a tree of any shape is read, printed and folded as it was written" (shape: Shape) {
  grouping = shape.grouping()
  tree = Tree.read(grouping)
  expect tree.text() == grouping
  expect tree.fold<Text>(name => name, (left, op, right) => "({left} {op} {right})") == grouping
}
