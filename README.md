# optable

This package works out the precedence and associativity of binary and prefix operators from examples of how expressions group. It's for replacing a formula language that has no documentation. You give it expressions, each with the fully parenthesized form that the old system shows. It gives you a table with a parser, and short expressions to try for whatever is still undecided. If no table fits, it names the examples that contradict each other.

The parser's grouping is proved. The search for a table isn't, so each answer goes through a proved check before you get it. Reading text and printing trees are only tested.

## Inferring a table

Add the package to a Stet project with `stet add PATH/TO/optable local/optable`. Then save this program there as main.stet, and run it with `stet run main.stet`.

```stet
import local/optable { Example, OperatorLists }

fn main() {
  lists = OperatorLists.new(binary: ["-", "*", "^"], prefix: ["-"])
  examples = [
    Example { expression: "a - b - c", grouping: "(a - b) - c" },
    Example { expression: "a - b * c", grouping: "a - (b * c)" },
    Example { expression: "-a * b", grouping: "(-a) * b" },
    Example { expression: "-a ^ b", grouping: "-(a ^ b)" },
  ]

  match optable.infer(examples, lists) {
    :solved(solution) => {
      Console.print("{solution.table}")
      Console.print("{solution.table.parse("-2^2 - (3 - 4)*-5")}")
      for pair in solution.undecided() { Console.print("try {pair.expression}") }
    }
    :conflict(conflict) => Console.print("{conflict}")
  }
}
```
```text
left  -
left  *
prefix -
left  ^
((- (2 ^ 2)) - ((3 - 4) * (- 5)))
try a * b * c
try a ^ b ^ c
```

The table is printed from its loosest level to its tightest. Here two pairs of operators are still undecided, so try one of those expressions on the old system, add its answer as an example, and infer again until none are left. Each answer may settle several pairs. To watch that happen, and then see a conflict, run `stet run demo/main.stet` in this package's folder.

## Calls

| Call | What it does |
|-|-|
| `OperatorLists.new(binary, prefix)` | It lists the language's operators. A spelling that's in both lists is two independent operators. It fails with a `BadTable` that names a spelling which is twice in one list, or isn't one operator. |
| `infer(examples, lists, expected)` | It returns `:solved(solution)` or `:conflict(conflict)`, and fails with `BadExample` if an example can't be read, or its grouping isn't one of its expression. The lists and the [expected table](#guiding-the-guesses) are optional. Without lists, write `infer(examples, expected: table)`. |
| `solution.table` | This is the table. Its `levels` go from the loosest to the tightest, and each has its `operators` and an `associativity` of `:left`, `:right` or `:prefix`. |
| `solution.undecided()` | It returns the pairs that may still group either way, each with its `first` and `second` operator and an `expression` to try, such as `a * b ^ c` or `- a ^ b`. `first_kind` is `:binary` or `:prefix`, and the second is always binary. `first_name()` and `second_name()` return each one's `kind` and `symbol` together. |
| `conflict.examples` | These are the indexes of examples that no table fits, counted from 0. Each is needed. |
| `conflict.cycle` | These are the constraints that contradict each other, each with the example that it comes from. A constraint names its operators as a pair does. Printing the conflict shows them. |
| `table.parse(text)` | It returns a `Tree`, or fails with a `SyntaxError` that has a byte `offset` and a `reason`. |
| `table.level_of(operator, kind)` | It returns the operator's index in `levels`, if it has one. The kind is `:prefix`, or by default `:binary`. |
| `Table.new(levels)` | It makes a table from levels that you've kept or written. Several prefix operators may share a level. |
| `tree.text()` | It returns the fully parenthesized form. |
| `tree.fold(operand, apply, apply_prefix)` | It evaluates the tree or builds your own, as in `tree.fold<Int>(_ => 1, (left, _, right) => left + right, (_, inner) => inner)`, which counts the operands. |
| `Tree.read(grouping, lists)` | It reads a fully parenthesized form. The lists are optional. Trees compare with `==`. |

## What to watch for

**Give the lists of operators, even if the prefix list is empty.** Then an example with any other operator is refused. Without them there are no prefix operators, and each run of symbols is taken for a binary one, so `a*-b` or `a*.5` can teach a false operator such as `*-` or `*.`.

**For an undecided pair, the table is only a guess.** The parser goes by it with no error, and only `undecided()` tells you.

**A pair that the old system chains or refuses stays undecided for good.** Many languages do that with `a > b > c`, and there's then no grouping to give as an example, so stop when only such pairs are left. A table has no non-associative levels, so the parser groups them anyway, with no error: `3 > 2 > 1` may be `((3 > 2) > 1)`.

## Guiding the guesses

If you know roughly what the table will be, pass the one that you expect, with or without the lists. Undecided pairs are then guessed as it groups them.

```stet
import local/optable { Example, Level, OperatorLists, Table }

fn main() {
  expected = Table.new([
    Level { associativity: :left, operators: ["+", "-"] },
    Level { associativity: :left, operators: ["*", "/"] },
  ])

  lists = OperatorLists.new(binary: ["+", "-", "*", "/"], prefix: [])
  examples = [Example { expression: "a + b - c", grouping: "(a + b) - c" }]
  if optable.infer(examples, lists, expected) is :solved(solution) {
    Console.print("{solution.table.parse("10 - 3 + 2")}")
    Console.print("{solution.undecided().size} undecided")
  }
}
```
```text
((10 - 3) + 2)
15 undecided
```

**A guess is still a guess.** What you expect is never evidence, so the same pairs stay undecided until you try them. Your examples always win, and if no table can fit them and make every guess as expected, some guesses give way. They're kept in this order, each unless your examples and the earlier ones rule it out:

1. Each operator's own associativity.
2. Pairs of binary operators on one expected level.
3. Other pairs of binary operators, nearest levels first, and of those the loosest first.
4. Pairs with a prefix operator, in that same order.

Nearness is counted in the expected levels that have any of your operators, and for two binary operators, only in the binary ones. Any tie that's left goes by spelling, so the order in which you write a level never changes how a text parses.

**One example can still overturn ordinary arithmetic,** and nothing tells you that a guess gave way. Say that you expect `+`, `-` to be looser than `*`, `/`. With `a / b - c` as `a / (b - c)`, the two levels change places, and `1 + 2 * 3` is `((1 + 2) * 3)`. A guess may also merge two levels: with `a + b * c` as `(a + b) * c`, all four share one.

## Expressions

- An operand is a word or a number. A word is letters, digits and underscores. A number is digits, then optionally a point and digits, then optionally `e` or `E` with an optional sign and digits, as in `1.5e-3`. A leading sign is never part of it.
- An operand that's neither, such as `1.5f` or the `7.5mod` in `7.5mod-2`, is refused at its first byte, with the reason `:not_a_word_or_number`.
- That doesn't catch every number that's written another way. A word may begin with a digit, so `7mod` and `1_000e` are words, and `7mod-2` is `(7mod - 2)`. Where `.` is an operator, `1.e-3` and `1_000.5` are cut at the point.
- An operator is one word, such as `mod`, or one run of symbols, such as `<=` or `×`.
- Examples are read by the lists, and parsed text by the table's operators. Any number of prefix operators may stand before an operand or an opening parenthesis, and a word that's a prefix operator is never an operand.
- A run of symbols is cut from the left, each time taking the longest operator that can stand there: one binary operator after an operand, and otherwise prefix operators. There's no second try. If that leaves anything, the run is refused at its start. A word is never cut, and nor is a symbol from its combining mark.
- A prefix operator takes in what follows it, whatever stands before it. It stops at the first binary operator on a looser level that's outside any later parentheses and isn't taken in by a later prefix operator. So if `not` is looser than `+`, then `a * not b + c` is `a * (not (b + c))`.
- A combining mark belongs to the letter, digit or symbol before it, and is refused anywhere else.
- There are no postfix operators, function calls or quoted strings. Put a name in place of each.
- Parentheses in an expression give no evidence about the operators that they separate. `(a + b) * c` says nothing, while `a + (b < c) * d` still says how `+` and `*` group.
- In a grouping, each operator needs its own parentheses, even a prefix one. The outermost pair is optional, and extra pairs are ignored.

## Times and limits

Size and depth aren't limited. These times are measured, and not proved.

- With a given table, parsing takes linear time. n operators can have n² undecided pairs.
- With an expected table, memory grows with the square of the number of your operators. If that table fits your examples, time grows with about the cube: a thousand operators take a few hundredths of a second, and ten thousand up to about 20 seconds.
- If your examples contradict the expected table, most pairs may need a guess of their own, and time can grow with the fourth power. The slowest known inputs reverse long runs of its levels. Then a thousand operators take one or two seconds, 2,000 about ten seconds, and 4,000 about two minutes.
- Finding a conflict's shortest cycle can take the number of operators times the number of constraints. Narrowing it takes time quadratic in the size of its examples.

## What's proved

The proofs start from the operands, operators and parentheses that were read from a text, and end at the tree. Reading the text is only tested, and so are printing and folding the tree. proved.stet states the main promises in terms of the public calls.

Here and in the next section, a table *fits* an example if it parses the expression into its grouping. Only tables with exactly your listed operators count, since another could read the text differently. Without lists, only those with no prefix operator count.

- The parser accepts any expression whose operators are in its table, and groups it as the table's levels say. It keeps every operand and operator in order, and never overrides parentheses.
- `Table.new` keeps the levels that it's given, and `OperatorLists.new` the operators. Each fails exactly if a spelling is listed twice as one kind or isn't read as one operator, and names such a spelling.
- A table that's made from another's levels accepts the same texts, and parses them into the same trees.
- A parsed tree has only its table's operators, and one that's read by lists has only the listed ones, each of its own kind.
- `Tree.read` accepts a grouping exactly if each operator has its own parentheses. The outermost pair is optional.
- `infer` refuses an example exactly if one of its texts is refused, or its grouping changes the expression's operands or operators or breaks up its parentheses. It names the first such example, and never one that some table fits.
- The constraints that are drawn from an example ask for just what it takes to fit it. So operators that its parentheses separate give no evidence, and a prefix operator is never mistaken for the binary one of the same spelling.
- An expression to try has its pair's two operators, and none of its operands is an operator of the table.
- `table.parse` and `Tree.read` always finish, and neither they, `tree.text` nor `solution.undecided` can panic, at any length or depth that fits in memory.

## What's checked on every call

The search inside `infer` isn't proved, so `infer` checks what it finds, and panics instead of returning a wrong answer. Those checks, and the code that uses their results, are proved. So the following hold whenever `infer` returns.

- A returned table parses every example into exactly its grouping.
- With lists, the table has exactly the listed operators, and no pair or conflict has any other.
- No table fits all the examples of a returned conflict.
- A conflict needs each of its examples: without any one of them, some table fits the rest of them. Your examples may still have other conflicts.
- A conflict's `examples` are in ascending order, with none twice. Its `cycle` is made of their constraints, each of which leads to the next and the last to the first, and it has both directions.
- A pair of the table's operators, of which the second is binary, is listed as undecided exactly if one table that fits the examples groups it to the left, and another to the right.
- Once nothing is undecided, every table that fits the examples parses every expression of your operators as the returned one does. So you can stop asking, if the old system goes by such a table. One that doesn't may still group a text such as `a / -b * c` differently.
- An expected table changes neither the bad example, the conflict, the table's operators nor which pairs are undecided.
- If some table fits the examples and guesses every undecided pair as expected, the returned one does. A pair only counts if the expected table has both its operators.
- Otherwise, a guess only gives way if no table that fits could make it along with the guesses that were kept. Another table may still give up fewer, and one example can change the guesses for operators that aren't in it.
- A guess about two binary operators only gives way if no table that fits could make it along with the kept guesses about two binary operators. So it never gives way to one about a prefix operator.
- If the expected table has exactly your operators and fits every example, the returned one accepts the same texts, and parses them into the same trees.

## What's only tested

- `infer` finishes, and never panics. Its answers and guesses are compared with trying every table of four operators (tests/model.tests), and with a second model on languages of 12 to 25 (tests/real_size.tests). test/exhaustive.stet tries every set of constraints on two small languages.
- Text is read as [Expressions](#expressions) says, and every operand in a tree is a word or a number. tests/reading.tests compares the tokens, the errors and what counts as one operator with a model, and tests/marks.tests tries every combining mark in Unicode.
- A conflict starts from a shortest cycle, and the `cycle` that you're shown is a shortest one of its examples.
- No pair is listed twice, and an expression to try is read as its two operators.
- Without an expected table, a level of binary operators associates to the left unless the examples force the right. With or without one, each inferred prefix operator has a level to itself.
- Guesses are kept in the whole order that's given above. Neither the order within an expected level nor the expected table's other operators change how a text parses.
- `Table.new` accepts an inferred table's levels, and the new table refuses a text for the same reason.
- A bad example is said to have the right flaw, errors have the right places and wording, and trees are printed and folded rightly.
- Large inputs work. The scripts in test/ run a million operators, parentheses a million deep, 250,000 examples and a conflict of 1,000 examples in a few seconds. They also time guessing with a thousand operators, and narrowing a conflict.
