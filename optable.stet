// Works out the precedence and associativity of binary operators from examples of how expressions
// group.

pub module

import ./src/evidence
import ./src/expression
import ./src/precedence
import ./src/tree

pub type Example = evidence.Example
pub type Constraint = evidence.Constraint
pub type Flaw = evidence.Flaw
pub type Table = precedence.Table
pub type Level = precedence.Level
pub type Direction = precedence.Direction
pub type BadTable = precedence.BadTable
pub type Tree = tree.Tree
pub type SyntaxError = expression.SyntaxError
pub type Reason = expression.Reason
