# Notes

## Open questions about the spec
- **What is a table?** It's taken to be a list of levels, each of which associates to the left or to the right as a whole. Several operators may share a level. There are no non-associative levels, since an example always has a grouping and so can't show one.
- **What is a pair?** It's taken to be ordered, since `a * b + c` can be settled while `a + b * c` is still open: the two might share a level. An operator also makes a pair with itself, which asks for its associativity.
- **What if a grouping breaks up its own expression's parentheses,** as `a + (b * c)` does for `(a + b) * c`? No table could help, and no other example is involved, so it's refused as a bad example and not reported as a conflict.
- **Should the parser refuse an expression that depends on an undecided pair?** It doesn't: it groups it by the table's guess, and only `undecided()` shows that it was one. The alternative is a parser that fails until the pair is settled.
- **Which texts are operands and operators?** Only words, plain numbers and runs of symbols, as the README says. Anything else is usually refused, but its symbols can join an operator's: `a*-b`, `a+.5`, `a+$b` and `a&"x"&b` teach the operators `*-`, `+.`, `+$`, `&"` and `"&` if the grouping is spelled the same way. An invisible joiner, as in some Persian words, is a symbol too. The alternative is for the caller to list the operators, or to pass tokens.
- **Should a conflict have the fewest examples possible?** It's only taken to need each of its own, since the smallest can be far harder to find. So a conflict of three may be reported where another has two.

## Rules that must always hold
1. The table that I get parses each of my examples into exactly the grouping that I gave.
2. I'm only told of a conflict if no table can fit the examples that it names.
3. A conflict names no example that it doesn't need.
4. Parentheses that I wrote in an expression say nothing about the operators that they separate.
5. A pair is listed as undecided exactly when my examples allow both groupings of its expression.
6. The parser never drops, adds or reorders an operand or an operator, and it obeys my parentheses.
7. Text that can't be read is refused with the place and the reason, and no length or depth crashes the package.

## Other rules
- Operators only share a level if the examples force them to, and a level associates to the left unless they force the right. Levels that the examples don't order come in an arbitrary order, which is the same for the same list of examples.
- The table has every operator that's in an example, even one with no evidence. The parser refuses any other, even where parentheses leave no choice.
- Operators and operands are compared exactly, so `AND` and `and` are different operators, and so are the composed and decomposed spellings of `≠`. An operator can't begin with a digit from 0 to 9.
- One example can be a conflict by itself, as `a - b - c - d` grouped as `(a - b) - (c - d)` is.
- Only one conflict is reported at a time. It starts from a shortest cycle of constraints, but another conflict may have fewer examples. The cycle that's shown is a shortest one among its own examples.
- A bad example is reported before any conflict. If neither of its texts can be read, its expression is reported.
- Of several unclosed parentheses, the last is reported. Of several operators that the table lacks, the first is.
- A word is an operand or an operator by where it stands, so `a + mod` is accepted even if `mod` is an operator.
- An expression to try has the operands `a`, `b` and `c`. If one of those is an operator, its letter is repeated until it isn't.
- `Table.new` accepts a level with no operators.
