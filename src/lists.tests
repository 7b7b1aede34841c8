test "a spelling is only an operator of the kinds that it's listed as" {
  lists = OperatorLists.new(["-", "mod", "*"], ["not", "-"])
  symbol: Text = each("-", "mod", "*", "not", "+", "", "z")
  expect lists.has(Name { kind: :binary, symbol }) == (symbol is "-" | "mod" | "*")
  expect lists.has(Name { kind: :prefix, symbol }) == (symbol is "-" | "not")
}

test "the order of a list makes no difference" {
  expect OperatorLists.new(["+", "*"], ["-", "!"]) == OperatorLists.new(["*", "+"], ["!", "-"])
}

test "a spelling that's twice in one list is refused by name" {
  expect OperatorLists.new(["*", "+"], ["-", "-"]) fails :listed_twice("-")
  expect OperatorLists.new(["*", "+", "*"], []) fails :listed_twice("*")
}

test "a spelling that isn't one operator is refused by name" {
  symbol: Text = each("", " -", "not in", "-x", "2", "(", "\u{301}")
  _ = OperatorLists.new(each(["+"], ["+", symbol]), ["-", symbol]) catch e {
    expect e == :not_an_operator(symbol)
    return
  }

  panic("it was accepted")
}

test "of several faults, the first is named, starting with the binary list" {
  expect OperatorLists.new(["+", "2", "+"], ["-", "-"]) fails :not_an_operator("2")
  expect OperatorLists.new(["+", "+", "2"], ["3"]) fails :listed_twice("+")
}
