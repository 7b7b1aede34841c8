# Notes

## Open questions about the spec
- **Does a prefix level make the two binary levels around it less near?** I took it not to. If it did, where I expect `-` or `not` could change which of two binary guesses is kept, and so my arithmetic. For a pair with a prefix operator, levels of both kinds count. A level with none of my operators never does.

## Rules that must always hold
They hold with prefix operators too, and with an expected table.

1. The table that I get parses each of my examples into exactly the grouping that I gave.
2. I'm only told of a conflict if no table can fit the examples that it names.
3. A conflict names no example that it doesn't need.
4. Parentheses that I wrote in an expression say nothing about the operators that they separate.
5. A pair is listed as undecided exactly when my examples allow both groupings of its expression.
6. The parser never drops, adds or reorders an operand or an operator, and it obeys my parentheses.
7. Text that can't be read is refused with the place and the reason, and no length or depth crashes the package.
8. Evidence about a prefix operator is never taken for evidence about the binary operator of the same spelling, or the reverse.
9. With lists, no table, pair, conflict or tree ever has an operator that I didn't list as that kind.
10. What I expect is never evidence. I get the same undecided pairs, in any order, the same conflict and the same bad example as without it.
11. If the expected table has exactly my operators and fits all my examples, the table that I get parses every text as it does.
12. The order of the operators within an expected level never changes how any text parses.
13. A guess about two binary operators never gives way to a guess about a prefix operator.
14. Every operand in a tree is a word or a number.

## Other rules
- A table is a list of levels, each of which is left, right or prefix as a whole. Several operators may share a level. There are no non-associative levels, since an example always has a grouping and so can't show one.
- A pair is ordered, since `a * b + c` can be settled while `a + b * c` is still open: the two might share a level. A binary operator also makes a pair with itself, which asks for its associativity. A prefix operator is only ever first in a pair.
- The caller may give an expected table, with or without the lists. An undecided pair is then guessed as that table groups it, if it has both operators, by kind and spelling. Its other operators are ignored, and no text is read by it. The same input always gives the same table.
- Guesses that the README's order leaves tied go by the spelling of the looser operator, and then of the tighter. Of a pair's two orders, the one that begins with the looser is kept first. On one level, the earlier spelling counts as the looser.
- The operators on a level of the table that I get are listed in the order that I expected, and any others after them.
- A grouping that breaks up its own expression's parentheses, as `a + (b * c)` does for `(a + b) * c`, is a bad example and not a conflict.
- The parser groups an expression that depends on an undecided pair by the table's guess. Only `undecided()` shows that it was one.
- A conflict needs each of its examples, but needn't have the fewest possible. So a conflict of three may be reported where another has two.
- The caller may list the binary and the prefix operators, and then an example that uses any other is a bad one. Without lists, each run of symbols is a binary operator, so `a*-b`, `a+.5` and `a&"x"&b` teach `*-`, `+.`, `&"` and `"&` if the grouping is spelled the same way. An invisible joiner, as in some Persian words, is a symbol too.
- A spelling that's twice in one list, or isn't one operator, is refused by name before any example. Of several, the first in the binary list is named, or else the first in the prefix list. The order of a list makes no other difference.
- Examples are read by the lists, and parsed text by the table's operators, in the same way. A run of symbols is cut from the left into the longest operators that can stand there, with no second try. It's never cut just before a combining mark, and a word is never cut.
- A prefix operator takes in what follows it, whatever stands before it. It stops at the first looser binary operator that's outside any later parentheses and isn't taken in by a later prefix operator.
- A table made from another's levels parses just as that one does.
- In an inferred table, each prefix operator has a level to itself. Binary operators only share a level if the examples and the expected table's guesses force them to, and a level associates to the left unless those force the right. Levels that they don't order come in an arbitrary order, which is the same for the same input.
- A guess can put operators on one level that the expected table keeps apart. If I expect `*` to be tighter than `+`, but `a + b * c` is `(a + b) * c`, then only a shared level still groups `a * b + c` as I expect.
- The table has exactly the listed operators, or without lists, those in the examples, even one with no evidence. The parser refuses any other, even where parentheses leave no choice.
- Operators and operands are compared exactly, so `AND` and `and` are different operators, and so are the composed and decomposed spellings of `≠`. An operator can't begin with a digit from 0 to 9.
- One example can be a conflict by itself, as `a - b - c - d` grouped as `(a - b) - (c - d)` is.
- Only one conflict is reported at a time. It starts from a shortest cycle of constraints, but another conflict may have fewer examples. The cycle that's shown is a shortest one among its own examples.
- A printed conflict only says that its operators are on one level if its cycle has no prefix operator.
- An unknown operator is always reported as a binary one that the table lacks. An unknown symbol before an operand gets "expected an operand".
- A bad example is reported before any conflict. If neither of its texts can be read, its expression is reported.
- Of several unclosed parentheses, the last is reported. Of several operators that the table lacks, the first is.
- If a text has an unknown operator and a later syntax error, as `a % b +` does, it's refused for the unknown run if there's a prefix operator in the table or the lists. Otherwise it's refused for the syntax error.
- A number with a point or a sign is refused if anything that continues a word comes straight after it: a letter, an underscore, a digit of another script or a combining mark. That holds even where `.` is an operator, so `1.5f` is never `1 . 5f`.
- A word is an operand or an operator by where it stands, so `a + mod` is accepted even if `mod` is a binary operator. But a word that's a prefix operator is never an operand.
- An expression to try has the operands `a`, `b` and `c`. If one of those is an operator of either kind, its letter is repeated until it isn't.
- `Table.new` accepts a level with no operators.
