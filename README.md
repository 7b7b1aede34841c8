# optable

Works out the precedence and associativity of binary operators from examples of how expressions group. It's for replacing a formula language that has no documentation: give it expressions with the fully parenthesized forms that the old system shows, and you get a table with a parser, and short expressions to try for whatever is still undecided. If no table fits, you get the examples that contradict each other.

Add it to a Stet project with `stet add PATH/TO/optable local/optable`.

```stet
import local/optable { Example }

fn main() {
  examples = [
    Example { expression: "a - b - c", grouping: "(a - b) - c" },
    Example { expression: "a - b * c", grouping: "a - (b * c)" },
  ]

  match optable.infer(examples) {
    :solved(solution) => {
      Console.print("{solution.table}")
      Console.print("{solution.table.parse("1 * 2 - (3 - 4) * 5")}")
      for pair in solution.undecided() { Console.print("try {pair.expression}") }
    }
    :conflict(conflict) => Console.print("{conflict}")
  }
}
```
```text
left  -
left  *
((1 * 2) - ((3 - 4) * 5))
try a * b * c
```

**For an undecided pair, the table is only a guess.** Try one of the expressions on the old system, add the answer as an example, and infer again until none are left. Each answer may settle several pairs. demo/main.stet does that, and then shows a conflict.

## Calls

| Call | What it does |
|-|-|
| `infer(examples)` | Returns `:solved(solution)` or `:conflict(conflict)`. It fails with `BadExample` if an example can't be read, or its grouping isn't one of its expression. |
| `solution.table` | The table. Its `levels` go from the loosest to the tightest, and each has an `associativity` and its `operators`. |
| `solution.undecided()` | The pairs that may still group either way, each with its `first` and `second` operator and an `expression` to try. |
| `conflict.examples` | The indexes of examples that no table fits, counted from 0. Without any one of them, a table would fit the others. |
| `conflict.cycle` | The reason: constraints that contradict each other, each with the example that it comes from. Printing the conflict shows them. |
| `table.parse(text)` | Returns a `Tree`, or fails with a `SyntaxError` that has a byte `offset` and a `reason`. |
| `table.level_of(operator)` | The operator's index in `levels`, if it has one. |
| `Table.new(levels)` | Makes a table from levels that you've kept or written. |
| `tree.text()` | The fully parenthesized form. |
| `tree.fold(operand, apply)` | Evaluates the tree or builds your own, as in `tree.fold<Int>(_ => 1, (left, _, right) => left + right)`, which counts the operands. |
| `Tree.read(grouping)` | Reads a fully parenthesized form. Trees compare with `==`. |

## Expressions

- An operand is a word of letters, digits and underscores, or a number such as `1.5e-3`.
- An operator is one word, such as `mod`, or one run of symbols, such as `<=` or `×`. So `a*-b` has the single operator `*-`.
- A combining mark belongs to the letter, digit or symbol before it, and is refused anywhere else.
- There are no unary operators, function calls or quoted strings. Put a name in place of each.
- Parentheses in an expression give no evidence about the operators that they separate. `(a + b) * c` says nothing, while `a + (b < c) * d` still says how `+` and `*` group.
- In a grouping, each operator needs its own parentheses. The outermost pair is optional, and extra pairs are ignored.

## What's proved

The proofs start from the operands, operators and parentheses that were read from a text. That those are the right ones, and that the right texts are refused, is only tested. proved.stet states the main promises in terms of the public calls.

- The parser accepts any expression whose operators are in its table, and groups it as the table's levels say. It keeps every operand and operator in order, and never overrides parentheses.
- `Table.new` keeps the levels that it's given. It refuses them exactly if an operator is listed twice or isn't read as one operator, and names such an operator.
- `Tree.read` accepts a grouping exactly if each operator has its own parentheses.
- `infer` refuses an example exactly if one of its texts is refused, or its grouping changes the expression's operands or operators or breaks up its parentheses. It names the first such example, and never one that some table parses into its grouping.
- A table that has an example's operators meets its constraints exactly if it parses the example into its grouping. So they ask for nothing that the example's parentheses have already decided.
- An expression to try is its pair's operators between three names, none of which is an operator of the table.
- `table.parse` and `Tree.read` always finish, and neither they, `tree.text` nor `solution.undecided` can panic, at any length or depth that fits in memory.

## What's checked on every call

The graph search inside `infer` isn't proved. Each table and each cycle that it finds is checked, and so is that operators only share a level where the examples force them to. If a check fails, `infer` panics instead of returning a wrong answer. The checks, and the code that uses their results, are proved to guarantee the following whenever `infer` returns, for any number of operators.

- A returned table parses every example into exactly its grouping.
- No table parses all the examples of a returned conflict into their groupings.
- A conflict needs each of its examples: without any one of them, some table fits the others.
- A conflict's `examples` are in ascending order, with none twice. Its `cycle` is made of their constraints, each of which leads to the next and the last to the first, and it has both directions.
- A pair of the examples' operators is listed as undecided exactly if one table that fits the examples groups it to the left, and another to the right.
- Once nothing is undecided, you can stop asking. Every table that fits the examples parses every expression of their operators as the returned one does.

## What's only tested

- `infer` finishes, and its checks never fire. tests/model.tests compares its answers with trying all 730 tables of four operators, and tests/real_size.tests compares them with a second model, on languages of 12 to 25 operators. test/exhaustive.stet tries all 262,144 sets of constraints on three operators.
- Reading text. tests/reading.tests compares the tokens, each error's place and reason, and what `Table.new` takes for one operator with a model, on every short text of a few characters and on random longer ones. tests/marks.tests tries every combining mark in Unicode.
- A conflict starts from a shortest cycle, and the `cycle` that you're shown is a shortest one of its examples. src/solver.tests compares both with a model.
- No pair is listed twice, and an expression to try is read as its two operators.
- A level associates to the left unless the examples force the right.
- Which flaw a bad example is said to have, the places and wording of errors, and that trees are printed and folded rightly.
- Size and depth aren't limited. test/large.stet runs expressions of a million operators, parentheses a million deep, 250,000 examples, and a conflict of 1,000 examples, in about three seconds altogether. Parsing takes linear time, and n operators can have n² undecided pairs.
- Finding a conflict's shortest cycle can take the number of operators times the number of constraints. Narrowing it takes time quadratic in the size of its examples, which test/growth.stet measures.
