# Notes

## Rules that must always hold
They hold with prefix operators too, and with an expected table.

1. The table that I get parses each of my examples into exactly the grouping that I gave.
2. I'm only told of a conflict if no table can fit the examples that it names.
3. A conflict names no example that it doesn't need.
4. Parentheses that I wrote in an expression say nothing about the operators that they separate.
5. A pair is listed as undecided exactly when my examples allow both groupings of its expression.
6. The parser never drops, adds or reorders an operand or an operator, and it obeys my parentheses.
7. Text that can't be read is refused with the place and the reason, and no length or depth crashes the package.
8. Evidence about a prefix operator is never taken for evidence about the binary operator of the same spelling, or the reverse.
9. With lists, no table, pair, conflict or tree ever has an operator that I didn't list as that kind.
10. What I expect is never evidence. I get the same undecided pairs, in any order, the same conflict and the same bad example as without it.
11. If the expected table has exactly my operators and fits all my examples, the table that I get parses every text as it does.
12. The order of the operators within an expected level never changes how any text parses.
13. A guess about two binary operators never gives way to a guess about a prefix operator.
14. Every operand in a tree is a word or a number.

## Other rules

### Tables and guesses
- Without lists, the table has the operators in my examples, even one with no evidence.
- Binary operators only share a level if the examples and the guesses force them to, and a level associates to the left unless those force the right. Levels that they don't order come in an arbitrary order, but the same input always gives the same table.
- The expected table's operators are matched with mine by kind and spelling, and no text is read by it.
- Guesses that the README's order leaves tied go by the spelling of the looser operator, and then of the tighter. Of a pair's two orders, the one that begins with the looser is kept first. On one level, the earlier spelling counts as the looser.
- The operators on a level of the table that I get are listed in the order that I expected, and any others after them.
- `Table.new` accepts a level with no operators.

### Undecided pairs and conflicts
- A pair is ordered, since `a * b + c` can be settled while `a + b * c` is still open: the two might share a level. A binary operator also makes a pair with itself, which asks for its associativity.
- An expression to try has the operands `a`, `b` and `c`. If one of those is an operator of either kind, its letter is repeated until it isn't.
- Only one conflict is reported at a time, and another may have fewer examples. One example can be a conflict by itself, as `a - b - c - d` grouped as `(a - b) - (c - d)` is.
- A printed conflict only says that its operators are on one level if its cycle has no prefix operator.

### Reading text
- Operators and operands are compared exactly, so `AND` and `and` are different operators, and so are the composed and decomposed spellings of `≠`. An operator can't begin with a digit from 0 to 9.
- A quotation mark is a symbol, and so is an invisible joiner, as in some Persian words. So without lists, `a&"x"&b` teaches the operators `&"` and `"&` if the grouping is spelled the same way.
- A word that isn't a prefix operator is an operand or an operator by where it stands, so `a + mod` is accepted even if `mod` is a binary operator.
- A number with a point or a sign is refused if anything that continues a word comes straight after it: a letter, an underscore, a digit of another script or a combining mark. That holds even where `.` is an operator, so `1.5f` is never `1 . 5f`.
- An operator that the table or the lists lack is refused, even where parentheses leave no choice. It's always reported as a missing binary one, and an unknown symbol before an operand gets "expected an operand".

### Which fault is reported
- Of several unknown operators, the first is reported, and of several unclosed parentheses, the last. If a text has an unknown operator and a later syntax error, as `a % b +` does, it's refused for the operator if the table or the lists have a prefix operator, and otherwise for the syntax error.
- A bad example is reported before any conflict. If neither of its texts can be read, its expression is reported.
- Of several faults in the lists, the first in the binary list is named, or else the first in the prefix list. The order of a list makes no other difference.
