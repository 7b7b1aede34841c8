# Notes

## Open questions about the spec
- **What is a table?** It's taken to be a list of levels, each of which associates to the left or to the right as a whole. Several operators may share a level. There are no non-associative levels, since an example always has a grouping and so can't show one.
- **What is a pair?** It's taken to be ordered, since `a * b + c` can be settled while `a + b * c` is still open: the two might share a level. An operator also makes a pair with itself, which asks for its associativity.
- **What if a grouping breaks up its own expression's parentheses,** as `a + (b * c)` does for `(a + b) * c`? No table could help, and no other example is involved, so it's refused as a bad example and not reported as a conflict.

## Rules that must always hold
1. The table that I get parses each of my examples into exactly the grouping that I gave.
2. I'm only told of a conflict if no table can fit the examples that it names.
3. A conflict names no example that it doesn't need.
4. Parentheses that I wrote in an expression say nothing about the operators that they separate.
5. A pair is listed as undecided exactly when my examples allow both groupings of its expression.
6. The parser never drops, adds or reorders an operand or an operator, and it obeys my parentheses.
7. Text that can't be read is refused with the place and the reason, and no length or depth crashes the package.
