// Examples that no table could make use of, and the flaw that each is said to have.

import optable { OperatorLists }
import ./helpers { examples_from, listed }

// Why the only example is a bad one.
fn flaw(line: Str) -> Text {
  lists = listed("* +", "-")
  _ = optable.infer(examples_from([line]), lists) catch e { return "{e.flaw}" }
  "none"
}

test flaw {
  "a*.5+c => (a*.5)+c"     => "in its expression, the table has no binary operator *. at byte 1"
  "a-b => a-b"             => "in its expression, the table has no binary operator - at byte 1"
  "-a*b => -a*b"           => "in its grouping, a second operator shares one pair of parentheses at byte 2"
  "(-a)*b => -(a*b)"       => "its grouping breaks up parentheses that the expression has"
  "-(a*b) => (-a)*b"       => "its grouping breaks up parentheses that the expression has"
  "a*(-b+c) => (a*(-b))+c" => "its grouping breaks up parentheses that the expression has"
  "--a => -a"              => "its grouping doesn't have the expression's operands and operators"
  "a*-b+c => (a*(-b))+c"   => "none"
}

test "an example is a bad one if a number in it has letters after it" {
  lists: OperatorLists? = each(none, listed("+", ""), listed("+", "-"))
  _ = optable.infer(examples_from(["1.5f + b => (1.5f + b)"]), lists) catch e {
    expect "{e.flaw}" == "in its expression, an operand is neither a word nor a number at byte 0"
    return
  }

  panic("it was accepted")
}

test "a bad example is named, even after a conflict" {
  examples = examples_from(["a-b-c-d => (a-b)-(c-d)", "a + => a", "a => b"])
  _ = optable.infer(examples) catch e {
    expect "{e}" == "example 1 can't be used: in its expression, expected an operand at byte 3"
    return
  }

  panic("it was accepted")
}
