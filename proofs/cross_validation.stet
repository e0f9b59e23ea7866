// Why an estimate, which sees only lists of numbers, says what the claims say of the folds.

part of pruning

proof fn estimate_is_of_folds(
  sequence: Sequence,
  at: Int,
  rows: Int,
  folds: [Fold],
  losses: [Int],
) {
  require 0 <= at < sequence.stages.size, losses.size == folds.size
  require every position, fold in folds { losses[position] == sequence.fold_loss(at, rows, fold) }

  spec held_out = folds.map(fold => fold.held_out_rows)
  claim losses.sum() == sequence.total_loss(at, rows, folds)
  claim held_out.sum() == all_held_out(folds)
  claim estimates.scatter(losses, held_out) == sequence.scatter(at, rows, folds)
  claim sequence.scatter(at, rows, folds) >= 0

  prove losses == folds.map(fold => sequence.fold_loss(at, rows, fold))
}

proof fn sums_ignore_order(
  sequence: Sequence,
  at: Int,
  rows: Int,
  folds: [Fold],
  reordered: [Fold],
) {
  require 0 <= at < sequence.stages.size, is_permutation(folds, reordered)
  claim all_held_out(folds) == all_held_out(reordered)
  claim sequence.total_loss(at, rows, folds) == sequence.total_loss(at, rows, reordered)
  claim sequence.scatter(at, rows, folds) == sequence.scatter(at, rows, reordered)

  permutation_sum(
    folds,
    reordered,
    fold => squared(
      sequence.fold_loss(at, rows, fold) * all_held_out(folds)
        - sequence.total_loss(at, rows, folds) * fold.held_out_rows
    ),
  )
}
