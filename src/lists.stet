// Which operators a language has, of each kind.

part proofs/lists

import ./expression { is_operator }

pub type Kind = binary | prefix

// Which operator is meant. One spelling can be two independent operators, one of each kind.
pub data Name { kind: Kind, symbol: Text }

// Each list is sorted. So the same operators always make the same value, and read a text alike.
pub type OperatorLists { pub readonly binary: List<Text>, pub readonly prefix: List<Text> }
  claim is_ascending(@binary) and is_ascending(@prefix)
  claim not @binary.has("") and not @prefix.has("")

OperatorLists is Equal

// Why a list of operators was refused, or a table's levels.
pub type BadTable = not_an_operator(Text) | listed_twice(Text)

BadTable is Shown {
  fn text(self) -> Text {
    match self {
      :not_an_operator(symbol) => "\"{symbol}\" isn't one word or one run of symbols"
      :listed_twice(symbol) => "the operator {symbol} is listed twice"
    }
  }
}

// A spelling may be in both lists. Their order doesn't matter.
pub fn OperatorLists.new(binary: [Text], prefix: [Text]) -> OperatorLists fails BadTable {
  claim if succeeds {
    every symbol in binary + prefix {
      is_operator(symbol) and not is_repeated(binary, symbol) and not is_repeated(prefix, symbol)
    }
  }

  claim if succeeds {
    every name: Name {
      result.has(name)
        == if name.kind is :binary { binary.has(name.symbol) } else { prefix.has(name.symbol) }
    }
  }

  claim if fails BadTable(problem) {
    match problem {
      :not_an_operator(symbol) => not is_operator(symbol) and (binary + prefix).has(symbol)
      :listed_twice(symbol) => is_repeated(binary, symbol) or is_repeated(prefix, symbol)
    }
  }

  check_list(binary)
  check_list(prefix)
  OperatorLists { binary: ascending(binary), prefix: ascending(prefix) }
}

fn check_list(symbols: [Text]) fails BadTable {
  claim if succeeds {
    every symbol in symbols { is_operator(symbol) and not is_repeated(symbols, symbol) }
  }

  claim if fails BadTable(problem) {
    match problem {
      :not_an_operator(symbol) => not is_operator(symbol) and symbols.has(symbol)
      :listed_twice(symbol) => is_repeated(symbols, symbol)
    }
  }

  var seen = Set<Text>()
  for at, symbol in symbols {
    invariant every other: Text {
      symbols[..at].count(each => each == other) == if seen.has(other) { 1 } else { 0 }
    }

    if not is_operator(symbol) { fail :not_an_operator(symbol) }
    if not seen.add(symbol) { fail :listed_twice(symbol) }
  }
}

// The lists of operators that are known to be good ones.
internal fn OperatorLists.of_keys(names: Map<Name, Size>) -> OperatorLists {
  claim every name: Name { result.has(name) == names.has(name) }

  OperatorLists {
    binary: ascending(symbols_of(names, :binary)),
    prefix: ascending(symbols_of(names, :prefix)),
  }
}

fn symbols_of(names: Map<Name, Size>, kind: Kind) -> List<Text> {
  names.filter_map((name, _) => if name.kind == kind { name.symbol } else { none })
}

fn ascending(take symbols: List<Text>) -> List<Text> {
  require not symbols.has("")
  claim is_ascending(result)
  claim every symbol: Text { result.has(symbol) == (old symbols).has(symbol) }

  symbols.sort()
  symbols.dedup()
  symbols
}

internal fn OperatorLists.names(self) -> List<Name> {
  claim every name: Name { result.has(name) == @has(name) }

  @binary.map(symbol => Name { kind: :binary, symbol })
    + @prefix.map(symbol => Name { kind: :prefix, symbol })
}

internal fn OperatorLists.of_kind(self, kind: Kind) -> [Text] {
  if kind is :binary { @binary } else { @prefix }
}

internal fn OperatorLists.has(self, name: Name) -> Bool {
  claim result == @of_kind(name.kind).has(name.symbol)

  symbols = @of_kind(name.kind)
  symbols.get(symbols.partition_point(each => each < name.symbol)) == name.symbol
}
