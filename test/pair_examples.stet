// Examples that group two binary operators one way, for the scripts in this folder.

import optable { Example }

pub fn grouped_left(first: Str, second: Str) -> Example {
  Example { expression: "a {first} b {second} c", grouping: "(a {first} b) {second} c" }
}

pub fn grouped_right(first: Str, second: Str) -> Example {
  Example { expression: "a {first} b {second} c", grouping: "a {first} (b {second} c)" }
}
