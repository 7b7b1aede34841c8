// Works out the precedence and associativity of binary operators from examples of how expressions
// group.

pub module

import ./src/expression

pub type SyntaxError = expression.SyntaxError
pub type Reason = expression.Reason
