// Cross-validates with a million nodes in all, as a few large folds and as many small ones. It
// checks the scores, and that neither takes quadratic time.

import pruning { Fold, Node, Price, Sequence }
import random
import ./support/growing { grow }
import ./support/timing { panic_if_always_slow, time_to_sort }

// This is several times what the slowest case takes.
const sorts_to_cross_validate = 300

// The fold's loss has to be that of its match's leaves, and the match has to hold the typical
// price, as nearly as floats can tell.
fn check_match(sequence: Sequence, rows: Int, fold: Fold, at: Size, matched: Size, loss: i128) {
  stages = fold.sequence.stages
  leaves = fold.sequence.at(stages[matched].price).leaves
  if loss != leaves.sum(id => i128(fold.held_out_losses[id])) {
    panic("a fold's loss in stage {at} isn't that of its match")
  }

  next = sequence.stages.get(at + 1) else return
  typical = (to_float(sequence.stages[at].price) * to_float(next.price)).sqrt()
  scaled = typical * F64(fold.training_rows) / F64(rows)
  if scaled < to_float(stages[matched].price) * (1.0 - 1e-12)
      or (stages.get(matched + 1) is some(after)
        and scaled > to_float(after.price) * (1.0 + 1e-12)) {
    panic("the match of stage {at} isn't the best at its typical price")
  }
}

fn to_float(price: Price) -> F64 { F64(price.numerator) / F64(price.denominator) }

// Returns whether the scores for one set of folds came in time, and panics if one is wrong.
fn scores_rightly_in_time(name: Str, sequence: Sequence, rows: Int, folds: [Fold]) -> Bool {
  sort_time = time_to_sort(folds.sum(fold => Int(fold.sequence.node_count())))
  start = Clock.monotonic()
  found = sequence.cross_validate(rows, folds)
  elapsed = Clock.monotonic() - start

  count = sequence.stages.size
  for at in [0, count / 3, found.best, found.stage, count - 1] {
    score = found.scores[at]
    for position, fold in folds {
      check_match(sequence, rows, fold, at, score.matches[position], score.fold_losses[position])
    }

    if score.total.to_i128() != score.fold_losses.sum() { panic("stage {at} has the wrong total") }
  }

  Console.print("{name}: {count} stages scored in {elapsed}, a sort in {sort_time}")
  elapsed <= sort_time * sorts_to_cross_validate
}

// Returns a balanced tree, and what its losses were multiplied by.
fn grow_scaled(size: Size, is_huge: Bool, edit rng: random.Rng) -> (List<Node>, Int) {
  nodes = grow(size, :balanced, :root_first, edit rng)
  scale = if is_huge { Int.max_value() / 2 / nodes[0].loss } else { 1 }
  (nodes.map(node => Node { ..node, loss: node.loss * scale }), scale)
}

// Huge row counts and losses make every product wide, which is the slowest case.
fn check_scores_and_time(fold_count: Size, size: Size, is_huge: Bool, edit rng: random.Rng) {
  name = "{fold_count} folds of {size} nodes, with {if is_huge { "huge" } else { "small" }} numbers"
  rows = if is_huge { Int.max_value() } else { 10 * size }
  var folds = List<Fold>()
  for _ in 0..fold_count {
    (nodes, scale) = grow_scaled(size, is_huge, edit rng)
    folds.push(Fold {
      sequence: Sequence(nodes),
      training_rows: rows - rng.below(rows / 5),
      held_out_rows: 1 + rng.below(rows / 5),
      held_out_losses: nodes.map(node => node.loss + rng.below(10 * size * scale)),
    })
  }

  (main_nodes, _) = grow_scaled(size, is_huge, edit rng)
  main_tree = Sequence(main_nodes)
  if main_tree.stages.size < size / 4 { panic("the main tree has too few stages to time") }
  panic_if_always_slow(name, () => scores_rightly_in_time(name, main_tree, rows, folds))
}

fn main() {
  var rng = random.new(1)
  for is_huge in [false, true] {
    check_scores_and_time(10, 100_001, is_huge, edit rng)
    check_scores_and_time(1000, 1001, is_huge, edit rng)
  }
}
