// Prunes a decision tree that tells whether a mushroom is safe to eat. Each loss is the number of
// mushrooms that a node would get wrong if it asked no more questions.

import pruning { Node, Price, Sequence }

data Row { name: Text, parent: Int?, training_errors: Int, validation_errors: Int }

fn row(name: Str, parent: Int?, training_errors: Int, validation_errors: Int) -> Row {
  Row { name, parent, training_errors, validation_errors }
}

const rows: List<Row> = [
  row("any mushroom", none, 90, 47),
  row("no smell", 0, 22, 10),
  row("smells", 0, 18, 11),
  row("white spores", 1, 6, 3),
  row("brown spores", 1, 3, 2),
  row("green spores", 1, 0, 1),
  row("of almond", 2, 2, 2),
  row("foul", 2, 4, 2),
  row("in woods", 3, 2, 3),
  row("in grass", 3, 3, 2),
  row("wide cap", 7, 1, 1),
  row("narrow cap", 7, 2, 3),
]

fn names(ids: [Size]) -> Text { ids.map(id => rows[id].name).join(", ") }

fn main() {
  sequence = Sequence(rows.map(row => Node { parent: row.parent, loss: row.training_errors }))
  held_out = rows.map(row => row.validation_errors)

  Console.print("price  leaves  loss  validation  collapses")
  for at, validation in sequence.validation_losses(held_out) {
    stage = sequence.stages[at]
    cells = [
      ("{stage.price}", 5),
      ("{stage.leaf_count}", 8),
      ("{stage.loss}", 6),
      ("{validation}", 12),
    ]
    numbers = cells.map(((text, width)) => text.pad_start(width)).join("")
    Console.print("{numbers}  {names(stage.collapsed)}".trim_end())
  }

  Console.print("\nAt a price of 7: {names(sequence.at(Price(7)).leaves)}")
  for margin in [0, 12] {
    choice = sequence.choose(held_out, margin)
    Console.print("Within {margin} of the best validation loss: {names(choice.pruning.leaves)}")
  }
}
