// Picks a stage by cross-validation, with the one-standard-error rule.

part of pruning

// A tree that was grown on some of the rows, and its losses on rows that were held out.
pub data Fold {
  sequence: Sequence,
  training_rows: Int,
  held_out_rows: Int,
  held_out_losses: List<Int>,  // One for each node of this fold's tree.
}

// How one stage of the main tree did in the folds. Its lists are in the order of the folds.
pub data Score {
  matches: List<Size>,      // The stage of each fold that stands in for it.
  fold_losses: List<i128>,  // The sum of the held-out losses over each match's leaves.
  total: Integer,           // With no limit on the folds, this might not fit in an i128.
  standard_error: F64,      // This is approximate, for printing and plotting.
}

pub data CrossValidation {
  scores: List<Score>,  // One for each stage of the main tree.
  best: Size,           // The stage with the least total, or the smallest of those that tie.
  stage: Size,          // The stage that was chosen, whose pruning and total these are.
  pruning: Pruning,
  total: Integer,
}

// A case that holds a number gives the position of the fold that's at fault.
pub type CrossValidationError =
  | too_few_folds
  | no_main_rows
  | no_training_rows(Size)
  | no_held_out_rows(Size)
  | not_one_loss_per_node(Size)
  | denominator_not_positive
  | negative_allowance

pub CrossValidationError is Shown {
  fn text(self) -> Text {
    match self {
      :too_few_folds => "cross-validation needs at least two folds"
      :no_main_rows => "the main tree has to be grown on at least one row"
      :no_training_rows(fold) => "the tree of fold {fold} has to be grown on at least one row"
      :no_held_out_rows(fold) => "fold {fold} has to hold out at least one row"
      :not_one_loss_per_node(fold) => "fold {fold} has to have one held-out loss for each node"
      :denominator_not_positive => "an allowance's denominator has to be positive"
      :negative_allowance => "an allowance can't be a negative number of standard errors"
    }
  }
}

// Scores each stage of this tree, which was grown on `rows` rows, by its matches in the folds. Then
// picks the smallest whose total is above the best's by at most `allowance` of the best's standard
// errors.
pub fn Sequence.cross_validate(
  self,
  rows: Int,
  folds: [Fold],
  allowance: Allowance = Allowance { numerator: 1 },
) -> CrossValidation fails CrossValidationError {
  check_folds(rows, folds)
  if allowance.denominator < 1 { fail :denominator_not_positive }
  if allowance.numerator < 0 { fail :negative_allowance }

  scores = @score_stages(rows, folds)
  best = last_best(scores)
  estimate = Estimate(scores[best].fold_losses, folds.map(fold => fold.held_out_rows))
  stage = scores.find_last_where(score => estimate.allows(score.total, allowance))
    else panic("the best is within the allowance")
  total = scores[stage].total
  CrossValidation { scores, best, stage, pruning: @at(@stages[stage].price), total }
}

fn Sequence.score_stages(self, rows: Int, folds: [Fold]) -> List<Score> {
  matches = folds.map(fold => {
    matching.match_stages(@schedule, rows, fold.sequence.schedule, fold.training_rows)
  })

  stage_losses = folds.map(fold => fold.stage_losses())
  held_out_rows = folds.map(fold => fold.held_out_rows)

  var scores = List<Score>()
  for at in 0..@stages.size {
    fold_losses = List.filled_by(folds.size, fold => stage_losses[fold][matches[fold][at]])
    estimate = Estimate(fold_losses, held_out_rows)
    scores.push(Score {
      matches: matches.map(stages => stages[at]),
      fold_losses,
      total: estimate.total,
      standard_error: estimate.standard_error(),
    })
  }

  scores
}

fn last_best(scores: [Score]) -> Size {
  require not scores.is_empty()

  var best: Size = 0
  for at, score in scores {
    if score.total.compare(scores[best].total) <= 0 { best = at }
  }

  best
}

fn check_folds(rows: Int, folds: [Fold]) fails CrossValidationError {
  if rows < 1 { fail :no_main_rows }
  if folds.size < 2 { fail :too_few_folds }
  for at, fold in folds {
    if fold.training_rows < 1 { fail :no_training_rows(at) }
    if fold.held_out_rows < 1 { fail :no_held_out_rows(at) }
    if fold.held_out_losses.size != fold.sequence.node_count() { fail :not_one_loss_per_node(at) }
  }
}

// The held-out loss of each of the fold's own stages.
fn Fold.stage_losses(self) -> List<i128> {
  require @held_out_losses.size == @sequence.node_count()

  @sequence.schedule.leaf_totals(@sequence.tree, @held_out_losses)
}
