// Recovers the table of a spreadsheet's formula language, by asking about each undecided pair in
// turn. Then it shows what one miscopied example does.

import optable { Example, Level, OperatorLists, Table }

// Stands in for the old system, where you would type the expression and see how it's grouped.
fn ask_old_system(expression: Str) -> Example {
  hidden = Table.new([
    Level { associativity: :left, operators: ["&"] },
    Level { associativity: :left, operators: ["+", "-"] },
    Level { associativity: :left, operators: ["*"] },
    Level { associativity: :right, operators: ["^"] },
  ])

  Example { expression, grouping: hidden.parse(expression).text() }
}

fn main() {
  lists: OperatorLists? = OperatorLists.new(binary: ["&", "+", "-", "*", "^"], prefix: [])
  var examples: List<Example> = [
    Example { expression: "net + net * rate - fee", grouping: "(net + (net * rate)) - fee" },
    Example { expression: "sum * (1 + rate) ^ n", grouping: "sum * ((1 + rate) ^ n)" },
    Example { expression: "label & a + b", grouping: "label & (a + b)" },
  ]

  while optable.infer(examples, lists) is :solved(solution) {
    undecided = solution.undecided()
    pair = undecided.first() else {
      Console.print("\nThe table, loosest first:\n{solution.table}")
      Console.print("\n1 - 2 ^ 3 ^ 4 + 5 is {solution.table.parse("1 - 2 ^ 3 ^ 4 + 5")}")
      break
    }

    answer = ask_old_system(pair.expression)
    Console.print("{undecided.size} undecided. The old system says {answer.grouping}")
    examples.push(answer)
  }

  examples.push(Example { expression: "a & b ^ c", grouping: "(a & b) ^ c" })
  if optable.infer(examples, lists) is :conflict(conflict) {
    Console.print("\nWith a miscopied example, these conflict:")
    for at in conflict.examples { Console.print("  {at}: {examples[at].grouping}") }
    Console.print("\nWhy: {conflict}")
  }
}
