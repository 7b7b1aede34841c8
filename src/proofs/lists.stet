// The terms in the claims about lists, and why the same operators make the same lists.

part of lists

// This is why the lists are kept sorted.
pub proof fn same_operators_make_same_lists(one: OperatorLists, other: OperatorLists) {
  require every name: Name { one.has(name) == other.has(name) }
  claim identical(one, other)

  prove every symbol: Text { one.binary.has(symbol) == other.binary.has(symbol) } by {
    prove one.has(Name { kind: :binary, symbol }) == other.has(Name { kind: :binary, symbol })
  }

  prove every symbol: Text { one.prefix.has(symbol) == other.prefix.has(symbol) } by {
    prove one.has(Name { kind: :prefix, symbol }) == other.has(Name { kind: :prefix, symbol })
  }

  // Two sorted lists with the same members are the same list.
  same_members_sorted(one.binary, other.binary, (a, b) => a < b)
  same_members_sorted(one.prefix, other.prefix, (a, b) => a < b)
}

pub spec fn is_listed(lists: OperatorLists?, name: Name) -> Bool {
  lists is some(listed) and listed.has(name)
}

spec fn is_ascending(symbols: [Text]) -> Bool { symbols.strictly_sorted((a, b) => a < b) }

spec fn is_repeated(symbols: [Text], symbol: Str) -> Bool {
  symbols.count(each => each == symbol) > 1
}
