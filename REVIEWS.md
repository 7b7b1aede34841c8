# Reviews

## 2027-01-09, of commit 966608a

Two bugs, both with an expected table. None of the eleven rules in NOTES.md was broken. "X as Y" is an example, and levels are given loosest first.

### What I tried
Everything ran in a separate project that imports the package.
- 10,000 random rounds against a model of my own that tries every table of four or five operators, some of them prefix. Each ran with an expected table, without one, and with its other operators removed. The tables, conflicts, undecided pairs and trees were all right, and no guess was given up needlessly.
- 300,000 texts against a reader of my own, with operators that begin one another, missing spaces, numbers and combining marks. Each was accepted, refused and grouped rightly, and each tree printed, folded and read back alike.
- Empty, repeated and self-contradicting examples, odd spaces and numbers, operators named `a`, texts of a million operators or parentheses, and the README's two samples.
- Expected tables like C's and Python's that one example contradicts, and the same table with a level reordered. Times for up to 10,000 operators, with and without an expected table.

### Bugs

**1. When guesses clash, an expected level is split or kept by the order that its operators are written in.**
- Input: binary `&`, `==`, `+`, `-`, and no prefix operator. The one example is `a - b & c` as `a - (b & c)`. I expect left `&`; left `==`; left `+`, `-`.
- Right answer: `10 - 3 + 2` parses as `((10 - 3) + 2)`. NOTES.md says that after associativity, the pairs that are nearest in the expected table are guessed first. `+` and `-` share a level, so no pair is nearer, and the example doesn't rule that guess out. I take "nearest" to be about levels, since the order within one means nothing to the parser, and the ticket lets it be any.
- What it did: the table is left `-`; left `&`; left `==`; left `+`, and the text parses as `(10 - (3 + 2))`, which is the answer that the ticket complains of. Write that level as `-`, `+`, and the table is left `-`, `+`; left `&`; left `==`, which gives `((10 - 3) + 2)`.
- Likewise, with `a / b - c` as `a / (b - c)`, expecting left `+`, `-`; left `*`, `/` parses `8 / 4 * 2` as `(8 / (4 * 2))`. With `/`, `*` it's `((8 / 4) * 2)`.

**2. Guessing can take minutes where the README promises seconds.** It takes thousands of operators, so few users will meet it.
- Input: n binary operators, `op0` and on, and no prefix one. I expect each on a left level of its own, with `op0` loosest. The examples put each half of them in the opposite order: for each i but n/2 - 1, with P for operator i and Q for the next, `a P b Q c` as `(a P b) Q c`, and `a Q b P c` as `a Q (b P c)`.
- Right answer: the README says that a thousand operators take a few hundredths of a second, and ten thousand up to 20 seconds.
- What it did: 1,000 took 0.7 s, 2,000 took 6 s and 4,000 took 75 s. I stopped 10,000 after 9 minutes. Without the expected table, 10,000 take 0.03 s.

### For the owner to decide
Each of these follows the README or NOTES.md, but could hurt a user.
1. **Should one misplaced operator be able to overturn the arithmetic?** This is the open question in NOTES.md. I expect Python's order: prefix `not`; left `=`; left `+`; left `*`. But the old system's `not` is tight, as in C, and my one example is `not a * b` as `(not a) * b`. The table is left `*`; prefix `not`; left `=`; left `+`. So `1 + 2 * 3` parses as `((1 + 2) * 3)`, and `2 * 3 = 6` as `(2 * (3 = 6))`. It gives up four guesses, where moving `not` to the tight end would give up two, and none between binary operators. Nothing tells the caller that any guess gave way.
2. **Should one example merge two whole levels?** I expect left `+`, `-`; left `*`, `/`, and have `a + b * c` as `(a + b) * c`. All four then share a level, and `1 - 2 / 3` parses as `((1 - 2) / 3)`.
3. **Is it enough that nothing is undecided?** It's only enough if the old system goes by a table. With binary `*`, `/` and prefix `-`, take `a / b * c` as `(a / b) * c`, `a * b / c` as `(a * b) / c`, and `-a * b` as `-(a * b)`. Nothing is left to try, and `8 / -2 * 2` parses as `(8 / (- (2 * 2)))`. An old system in which a sign after an operator takes only the next operand would give the same three answers, but `((8 / (- 2)) * 2)`. No expression to try has a prefix operator after a binary one, so that never comes out. If it's added as an example, it's rightly a conflict.

I also saw two gaps that NOTES.md already records as rules, and that the README warns of in bold. The parser gives no sign when it uses a guess, and without lists, `a+.5` teaches the operator `+.`.

## 2027-01-09, a second review, of commit f7e2f44

No new bug. The code hasn't changed since the review above, so its two bugs and three questions still stand. I looked where it didn't.

### What I tried
Everything ran in a separate project that imports the package.
- Real languages as the old system. Answering the undecided pairs recovered the tables of 19 of Python's operators and 15 of Perl's. Those tables then grouped 14,000 and 20,000 random texts just as the languages do.
- 4,000 random languages of 6 to 130 binary operators and up to as many prefix ones, with and without an expected table, against a model and a parser of my own. About 600 had a conflict. I checked every table and conflict, and a sample of each one's pairs and given-up guesses.
- The same 4,000 against commit 8f0538f, from before the last ticket. Without an expected table, every answer is the same, as the ticket asks.
- Every character of Unicode 14 but tabs, line ends and parentheses, alone and between two letters. Numbers as other languages write them.
- What a caller does next: folding a million operators into its own tree, a fold that fails partway, saving levels as JSON and loading them, parsing from many tasks, `stet release` and `stet prove deps`.
- Times. One wrong example among 200,000 is found in 2 s, and a conflict of 5,000 examples is narrowed in 10 s. With 45,000 operators in a table, 200,000 short texts parse in 0.2 s.

### For the owner to decide
None of these breaks a rule in NOTES.md, but each could hurt a user.
1. **Should a number with letters stuck to it be refused?** Take left `+`, `-`; left `*`, `mod`; prefix `-`. Then `7.5mod-2` parses as `(7.5mod - 2)`, so an operator vanishes into an operand, while `7 mod-2` is `(7 mod (- 2))`. Fortran's `2*1.5D-3` parses as `((2 * 1.5D) - 3)`, and Python's `2*1_000e-3` as `((2 * 1_000e) - 3)`. There's no error. The README says that an operand is a word or a number, and `7.5mod` is neither. But tests/reading.tests allows it on purpose, and it suits `1.5f`, so I don't count it as a bug. Neither the README nor NOTES.md mentions it.
2. **Should a number be cut at its point where `.` is an operator?** Add a loosest left `.`, for joining strings. Then `2*1.e-3` parses as `((2 * 1) . (e - 3))`, and `2*1_000.5` as `((2 * 1_000) . 5)`. In a table with no `.`, both are refused.
3. **What should I do with a pair that the old system won't group?** NOTES.md rules out non-associative levels, but many languages chain or refuse two comparisons. With Python's `+`, `>` and `==`, four pairs such as `a > b > c` have no answer to give. They stay undecided for good, so the README's "until none are left" never comes. Meanwhile `3 > 2 > 1` parses as `((3 > 2) > 1)`, which is false, where Python says true. The README doesn't warn of this.
4. **Should an unknown operator's message say which kind is missing?** With binary `+`, `*` and prefix `-`, the table prints `prefix -`, yet `1-2+3` is refused with "the table has no operator - at byte 1". The refusal is right, but someone who left `-` off the binary list will see it in the table and be puzzled.
