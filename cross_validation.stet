// Picks a stage by cross-validation, with the one-standard-error rule.

part of pruning

// A tree that was grown on some of the rows, and its losses on rows that were held out.
pub data Fold {
  sequence: Sequence,
  training_rows: Int,
  held_out_rows: Int,
  held_out_losses: List<Int>,  // One for each node of this fold's tree.
}

// How one stage of the main tree did in the folds. Its lists are in the order of the folds.
pub data Score {
  matches: List<Size>,      // The stage of each fold that stands in for it.
  fold_losses: List<i128>,  // The sum of the held-out losses over each match's leaves.
  total: Integer,           // With no limit on the folds, this might not fit in an i128.
  standard_error: F64,      // This is approximate, for printing and plotting.
}

pub data CrossValidation {
  scores: List<Score>,  // One for each stage of the main tree.
  best: Size,           // The stage with the least total, or the smallest of those that tie.
  stage: Size,          // The stage that was chosen, whose pruning and total these are.
  pruning: Pruning,
  total: Integer,
}

// A case that holds a number gives the position of the fold that's at fault.
pub type CrossValidationError =
  | too_few_folds
  | no_main_rows
  | no_training_rows(Size)
  | no_held_out_rows(Size)
  | not_one_loss_per_node(Size)
  | denominator_not_positive
  | negative_allowance

pub CrossValidationError is Shown {
  fn text(self) -> Text {
    match self {
      :too_few_folds => "cross-validation needs at least two folds"
      :no_main_rows => "the main tree has to be grown on at least one row"
      :no_training_rows(fold) => "the tree of fold {fold} has to be grown on at least one row"
      :no_held_out_rows(fold) => "fold {fold} has to hold out at least one row"
      :not_one_loss_per_node(fold) => "fold {fold} has to have one held-out loss for each node"
      :denominator_not_positive => "an allowance's denominator has to be positive"
      :negative_allowance => "an allowance can't be a negative number of standard errors"
    }
  }
}

// Scores each stage of this tree, which was grown on `rows` rows, by its matches in the folds. Then
// picks the smallest whose total is above the best's by at most `allowance` of the best's standard
// errors.
//
// Besides the trees, it needs about 40 bytes times this tree's stages times the folds.
pub fn Sequence.cross_validate(
  self,
  rows: Int,
  folds: [Fold],
  allowance: Allowance = Allowance { numerator: 1 },
) -> CrossValidation fails CrossValidationError {
  claim never panics
  claim terminates
  claim succeeds
    == (are_usable(rows, folds) and allowance.numerator >= 0 and allowance.denominator >= 1)
  claim if fails error { error.is_true_of(rows, folds, allowance) }
  claim if fails :negative_allowance {
    fractions.is_negative(allowance.numerator, allowance.denominator)
  }

  claim if succeeds { @are_scores(result.scores, rows, folds) }
  claim if succeeds { @is_best(result.best, rows, folds) }
  claim if succeeds {
    result.best <= result.stage < @stages.size
      and result.pruning == @at(@stages[result.stage].price)
      and result.total.value() == @total_loss(result.stage, rows, folds)
  }

  // It's within the allowance, and every stage that's within the allowance has all of its nodes.
  claim if succeeds {
    @is_allowed(result.stage, result.best, rows, folds, allowance)
  }

  claim if succeeds {
    every at, stage in @stages {
      if @is_allowed(at, result.best, rows, folds, allowance) {
        at <= result.stage and is_within(result.pruning.roles, @roles_at(stage.price))
      }
    }
  } by {
    roles_shrink(self, stage.price, @stages[result.stage].price)
  }

  // These follow from the claims above, but an importer's guards can only use ones this short.
  claim if succeeds {
    result.stage < @stages.size and result.stage < result.scores.size
  }

  claim if succeeds { result.best < result.scores.size }

  check_arguments(rows, folds, allowance)

  scores = @score_stages(rows, folds)
  best = last_best(scores)
  stage = @last_allowed(scores, best, rows, folds, allowance)
  total = scores[stage].total
  CrossValidation { scores, best, stage, pruning: @at(@stages[stage].price), total }
}

fn Sequence.score_stages(self, rows: Int, folds: [Fold]) -> List<Score> {
  proved require are_usable(rows, folds)
  claim @are_scores(result, rows, folds)

  matches = folds.map(fold => {
    matching.match_stages(@schedule, rows, fold.sequence.schedule, fold.training_rows)
  })

  stage_losses = folds.map(fold => fold.sequence.stage_totals(fold.held_out_losses))
  held_out_rows = folds.map(fold => fold.held_out_rows)

  var scores = List<Score>()
  for at in 0..@stages.size {
    invariant scores.size == at
    invariant every done, score in scores { @is_score(score, done, rows, folds) }

    fold_losses = List.filled_by(folds.size, fold => stage_losses[fold][matches[fold][at]])
    prove every position, fold in folds { fold_losses[position] == @fold_loss(at, rows, fold) }
    proof estimate_is_of_folds(self, at, rows, folds, fold_losses)
    estimate = Estimate(fold_losses, held_out_rows)
    scores.push(Score {
      matches: matches.map(stages => stages[at]),
      fold_losses,
      total: estimate.total,
      standard_error: estimate.standard_error(),
    })
  }

  scores
}

fn last_best(scores: [Score]) -> Size {
  require not scores.is_empty()
  claim result < scores.size
  claim every at, score in scores {
    scores[result].total.value() < score.total.value()
      or (scores[result].total.value() == score.total.value() and at <= result)
  }

  var best: Size = 0
  for at, score in scores {
    if score.total.compare(scores[best].total) <= 0 { best = at }
  }

  best
}

fn Sequence.last_allowed(
  self,
  scores: [Score],
  best: Size,
  rows: Int,
  folds: [Fold],
  allowance: Allowance,
) -> Size {
  proved require @are_scores(scores, rows, folds) and best < scores.size
  claim best <= result < scores.size and @is_allowed(result, best, rows, folds, allowance)
  claim every at in result + 1..scores.size { not @is_allowed(at, best, rows, folds, allowance) }

  estimate = Estimate(scores[best].fold_losses, folds.map(fold => fold.held_out_rows))
  proof estimate_is_of_folds(self, best, rows, folds, scores[best].fold_losses)
  prove estimate.denominator.value() == (folds.size - 1) * squared(all_held_out(folds))
  for at in reverse best + 1..scores.size {
    if estimate.allows(scores[at].total, allowance) { return at }
  }

  best
}

// Fails for the first fault, in the order of the arguments.
fn check_arguments(rows: Int, folds: [Fold], allowance: Allowance) fails CrossValidationError {
  claim succeeds
    == (are_usable(rows, folds) and allowance.numerator >= 0 and allowance.denominator >= 1)
  claim if fails error { error.is_true_of(rows, folds, allowance) }

  if rows < 1 { fail :no_main_rows }
  if folds.size < 2 { fail :too_few_folds }
  for at, fold in folds {
    if fold.training_rows < 1 { fail :no_training_rows(at) }
    if fold.held_out_rows < 1 { fail :no_held_out_rows(at) }
    if fold.held_out_losses.size != fold.sequence.node_count() { fail :not_one_loss_per_node(at) }
  }

  if allowance.denominator < 1 { fail :denominator_not_positive }
  if allowance.numerator < 0 { fail :negative_allowance }
}

// The claims above are written in these terms.

pub spec fn are_usable(rows: Int, folds: [Fold]) -> Bool {
  rows >= 1 and folds.size >= 2 and every fold in folds {
    fold.training_rows >= 1
      and fold.held_out_rows >= 1
      and fold.held_out_losses.size == fold.sequence.parents().size
  }
}

// Whether what the error says is so.
pub spec fn CrossValidationError.is_true_of(
  self,
  rows: Int,
  folds: [Fold],
  allowance: Allowance,
) -> Bool {
  match self {
    :too_few_folds => folds.size < 2
    :no_main_rows => rows < 1
    :no_training_rows(at) => at < folds.size and folds[at].training_rows < 1
    :no_held_out_rows(at) => at < folds.size and folds[at].held_out_rows < 1
    :not_one_loss_per_node(at) =>
      at < folds.size and folds[at].held_out_losses.size != folds[at].sequence.parents().size
    :denominator_not_positive => allowance.denominator < 1
    :negative_allowance => allowance.numerator < 0 and allowance.denominator >= 1
  }
}

pub spec fn Sequence.match_in(self, at: Int, rows: Int, fold: Fold) -> Int {
  require 0 <= at < @stages.size
  claim 0 <= result < fold.sequence.stages.size

  matching.match_of(@schedule.starts, rows, fold.sequence.schedule.starts, fold.training_rows, at)
}

// This is 0 for a fold that would be refused.
pub spec fn Sequence.fold_loss(self, at: Int, rows: Int, fold: Fold) -> Int {
  require 0 <= at < @stages.size

  if fold.held_out_losses.size != fold.sequence.parents().size { return 0 }
  fold.sequence.stage_total(@match_in(at, rows, fold), fold.held_out_losses)
}

pub spec fn Sequence.total_loss(self, at: Int, rows: Int, folds: [Fold]) -> Int {
  require 0 <= at < @stages.size

  folds.sum(fold => @fold_loss(at, rows, fold))
}

pub spec fn Sequence.is_score(self, score: Score, at: Int, rows: Int, folds: [Fold]) -> Bool {
  require 0 <= at < @stages.size

  score.matches.size == folds.size
    and score.fold_losses.size == folds.size
    and score.total.value() == @total_loss(at, rows, folds)
    and every position, fold in folds {
      score.matches[position] == @match_in(at, rows, fold)
        and score.fold_losses[position] == @fold_loss(at, rows, fold)
    }
}

pub spec fn Sequence.are_scores(self, scores: [Score], rows: Int, folds: [Fold]) -> Bool {
  scores.size == @stages.size and every at, score in scores { @is_score(score, at, rows, folds) }
}

// Whether a stage has the least total, and is the last of those that do.
pub spec fn Sequence.is_best(self, best: Int, rows: Int, folds: [Fold]) -> Bool {
  0 <= best < @stages.size and every at in 0..@stages.size {
    spec excess = @total_loss(at, rows, folds) - @total_loss(best, rows, folds)
    excess > 0 or (excess == 0 and at <= best)
  }
}

pub spec fn all_held_out(folds: [Fold]) -> Int { folds.sum(fold => fold.held_out_rows) }

// The sum over the folds of (loss - portion)², multiplied by the square of `all_held_out`. A
// fold's portion is the total times its held-out rows, over `all_held_out`.
pub spec fn Sequence.scatter(self, at: Int, rows: Int, folds: [Fold]) -> Int {
  require 0 <= at < @stages.size

  folds.sum(
    fold => squared(
      @fold_loss(at, rows, fold) * all_held_out(folds)
        - @total_loss(at, rows, folds) * fold.held_out_rows
    )
  )
}

// Whether a stage's total is within the allowance of the best's. With K folds, the square of the
// best's standard error is K / (K - 1) times the sum of (loss - portion)².
pub spec fn Sequence.is_allowed(
  self,
  at: Int,
  best: Int,
  rows: Int,
  folds: [Fold],
  allowance: Allowance,
) -> Bool {
  require 0 <= at < @stages.size, 0 <= best < @stages.size

  estimates.is_near(
    @total_loss(at, rows, folds) - @total_loss(best, rows, folds),
    allowance,
    folds.size * @scatter(best, rows, folds),
    (folds.size - 1) * squared(all_held_out(folds)),
  )
}
