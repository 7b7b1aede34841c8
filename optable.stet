// Works out the precedence and associativity of binary operators from examples of how expressions
// group.

pub module

import ./src/expression
import ./src/tree

pub type Tree = tree.Tree
pub type SyntaxError = expression.SyntaxError
pub type Reason = expression.Reason
