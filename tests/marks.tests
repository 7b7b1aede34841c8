// A combining mark is part of the character before it, so it never changes where a token ends.

import unicode
import /src/expression { Expression, SyntaxError }

// Every character whose Unicode category begins with this letter.
fn chars_in(category: Str) -> List<Char> {
  ranges = unicode.category_ranges(category) else panic("not a category")
  var chars = List<Char>()
  for at in 0..ranges.size by 2 {
    for code in ranges[at]..=ranges[at + 1] {
      chars.push(Char.of(u32(code)) else panic("not a character"))
    }
  }

  chars
}

// The operands and operators in their order, or none if the text is refused.
fn tokens(text: Str) -> List<Text>? {
  expression = Expression.read(text) catch _ { return none }
  var all: List<Text> = [expression.operands[0]]
  for at, operator in expression.operators {
    all.append([operator.name.symbol, expression.operands[at + 1]])
  }

  all
}

test "any mark stays with the token that it's on" {
  for mark in chars_in("M") {
    for word in ["a{mark}", "a{mark}{mark}b", "1{mark}", "1e3{mark}"] {
      expect tokens("{word}+{word}") == [word, "+", word]
    }

    // With the mark, this is no longer a number.
    expect Expression.read("a+1.5e-3{mark}+b") fails SyntaxError {
      offset: 2,
      reason: :not_a_word_or_number,
    }

    for symbol in ["={mark}", "<{mark}{mark}=", "€{mark}"] {
      expect tokens("a{symbol}b {symbol} 1") == ["a", symbol, "b", symbol, "1"]
    }

    expect tokens("a or{mark} b") == ["a", "or{mark}", "b"]
  }
}

test "a mark that's on no token is refused, and isn't taken for one" {
  for mark in chars_in("M") {
    for text in ["{mark}", "a + {mark}", "a + {mark}b", "({mark}a)", "a {mark} b", "(a){mark}+b"] {
      expect (text, tokens(text)) == (text, none)
    }
  }
}

test "a character is read alike whether it's composed or decomposed" {
  set_time_limit(120s)

  for c in chars_in(each("L", "M", "N", "P", "S")) {
    if unicode.nfd("{c}") == "{c}" { continue }
    for text in ["a{c}b", "a {c} b", "{c}+{c}"] {
      decomposed = tokens(text).map(all => all.map(token => unicode.nfd(token)))
      expect (text, tokens(unicode.nfd(text))) == (text, decomposed)
    }
  }
}
