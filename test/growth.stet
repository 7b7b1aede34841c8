// Checks that the time to narrow a conflict grows with the square of its size, as the README says.

import optable { Direction, Example }
import random { Rng }
import unix { Process }
import ./pair_examples { grouped_left, grouped_right }

// Operators in a ring, where each is applied before the next. The ith link groups in the direction
// `directions[i]`, and the ith example has `overlap` links from that one on.
fn ring(directions: [Direction], overlap: Int) -> List<Example> {
  size = directions.size
  List.filled_by(size, start => {
    var example = Example { expression: "x", grouping: "x" }
    for at in start..start + overlap {
      (earlier, later) = ("op{at % size}", "op{(at + 1) % size}")
      link = match directions[at % size] {
        :left => grouped_left(earlier, later)
        :right => grouped_right(later, earlier)
      }

      example.expression = "({example.expression}), ({link.expression})"
      example.grouping = "({example.grouping}), ({link.grouping})"
    }

    example
  })
}

// This is the processor's time, so that other work on the machine doesn't count.
fn nanoseconds_to_narrow(examples: [Example]) -> Int {
  start = Process.read_clock(:thread)
  if optable.infer(examples) is not :conflict(_) { panic("expected a conflict") }
  Process.read_clock(:thread) - start
}

// Eight times the size should take about 64 times as long. If the time were cubic, it would be 512.
fn check_growth(examples_of_size: fn(Int) -> List<Example>, what: Str) {
  small = examples_of_size(80)
  factor = nanoseconds_to_narrow(examples_of_size(640)) / nanoseconds_to_narrow(small)
  if factor > 180 {
    panic("{what}: 8 times the size took {factor} times as long")
  }

  Console.print("ok: {what} ({factor} times as long)")
}

fn drawn_ring(edit rng: Rng, size: Int, share_to_right: F64, overlap: Int) -> List<Example> {
  var directions: List<Direction> = [:left, :right]
  while directions.size < size {
    directions.push(if rng.chance(share_to_right) { :right } else { :left })
  }

  var examples = ring(directions, overlap)
  rng.shuffle(edit examples)
  examples
}

fn main() {
  check_growth(
    size => ring(List.filled_by(size, at => Direction.all[at % 2]), 2),
    "examples that repeat their neighbors' evidence",
  )

  var rng = random.new(1)
  for share_to_right in [0.0, 0.5, 0.8] {
    for overlap in [1, 3, 6] {
      check_growth(
        size => drawn_ring(edit rng, size, share_to_right, overlap),
        "shuffled examples of {overlap} links, {share_to_right} of them to the right",
      )
    }
  }
}
