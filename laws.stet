// The rules that relate several calls or stages to each other, and so can't be claims on any one
// call. They're grouped by subject.

part of pruning

// ---- Prices and stages ----

// Raising the price never brings a node back.
pub proof fn nodes_never_return(sequence: Sequence, low: Price, high: Price) {
  require not high.is_below(low)
  claim is_within(sequence.at(high).roles, sequence.at(low).roles)

  roles_shrink(sequence, low, high)
}

// Each stage starts at a higher price than the one before it, and has a different pruning.
pub proof fn stages_are_distinct(sequence: Sequence, at: Int) {
  require 0 < at < sequence.stages.size

  spec before = sequence.stages[at - 1].price
  spec after = sequence.stages[at].price
  claim before.is_below(after) and sequence.roles_at(before) != sequence.roles_at(after)

  roles_in_stage(sequence, at - 1, before)
  roles_in_stage(sequence, at, after)
  if sequence.schedule.ends.find(at) is some(id) {
    prove sequence.roles_at(before)[id] != sequence.roles_at(after)[id]
  }
}

// The stages miss no pruning: from 0 up, it only changes at their prices.
pub proof fn stages_are_complete(sequence: Sequence, at: Int, price: Price) {
  require 0 <= at < sequence.stages.size, not price.is_below(sequence.stages[at].price)
  require at + 1 == sequence.stages.size or price.is_below(sequence.stages[at + 1].price)
  claim sequence.stages[0].price.numerator == 0
  claim sequence.roles_at(price) == sequence.roles_at(sequence.stages[at].price)

  roles_in_stage(sequence, at, price)
  roles_in_stage(sequence, at, sequence.stages[at].price)
}

// A stage lists, in increasing order, just those of its leaves that were split before it.
pub proof fn collapsed_are_new_leaves(sequence: Sequence, at: Int) {
  require 0 <= at < sequence.stages.size

  spec roles = sequence.roles_at(sequence.stages[at].price)
  claim sequence.stages[at].collapsed == range_list(0, roles.size)
    .filter(id => roles[id] is :leaf and sequence.is_split_before(at, id))

  prove every id in 0..roles.size {
    sequence.schedule.collapses_in(sequence.tree, at, id)
      == (roles[id] is :leaf and sequence.is_split_before(at, id))
  } by {
    new_leaf_collapses(sequence, at, id)
  }
}

// Someone who cuts their own tree by these lists never cuts a node twice, and has something to cut
// at every price above 0.
pub proof fn each_stage_collapses_something_new(sequence: Sequence, earlier: Int, at: Int) {
  require 0 <= earlier < at < sequence.stages.size

  spec collapsed = sequence.stages[at].collapsed
  claim collapsed.size > 0
  claim every id in collapsed { not sequence.stages[earlier].collapsed.has(id) }

  some_node_collapses(sequence, at)
}

// ---- Cross-validation ----

// Reordering the folds changes neither the best stage nor the choice, nor whether they're refused.
pub proof fn order_of_folds_is_ignored(
  sequence: Sequence,
  rows: Int,
  folds: [Fold],
  reordered: [Fold],
  allowance: Allowance,
) {
  require is_permutation(folds, reordered)
  claim if sequence.cross_validate(rows, folds, allowance) returns first {
    spec second = sequence.cross_validate(rows, reordered, allowance)
    second.best == first.best and second.stage == first.stage
  }

  prove are_usable(rows, folds) == are_usable(rows, reordered)
  prove every at in 0..sequence.stages.size {
    sequence.total_loss(at, rows, folds) == sequence.total_loss(at, rows, reordered)
      and sequence.scatter(at, rows, folds) == sequence.scatter(at, rows, reordered)
      and all_held_out(folds) == all_held_out(reordered)
  } by {
    sums_ignore_order(sequence, at, rows, folds, reordered)
  }
}

// If a stage's typical price, scaled to a fold, is a fraction, then the match is the pruning that
// the fold's own `at` gives there.
pub proof fn match_is_best_at_typical_price(
  sequence: Sequence,
  at: Int,
  rows: Int,
  fold: Fold,
  price: Price,
) {
  require 0 <= at < sequence.stages.size - 1, rows >= 1, fold.training_rows >= 1

  spec low = sequence.stages[at].price
  spec high = sequence.stages[at + 1].price
  spec matched = sequence.match_in(at, rows, fold)
  claim if squared(price.numerator * rows) * (low.denominator * high.denominator)
      == squared(price.denominator * fold.training_rows) * (low.numerator * high.numerator) {
    fold.sequence.roles_at(price) == fold.sequence.roles_at(fold.sequence.stages[matched].price)
  }

  if squared(price.numerator * rows) * (low.denominator * high.denominator)
      == squared(price.denominator * fold.training_rows) * (low.numerator * high.numerator) {
    prove every start in fold.sequence.schedule.starts {
      matching.is_reached(start, fold.training_rows, low, high, rows)
        == not prices.is_under(price, start)
    } by {
      matching.reached_up_to_typical(start, price, fold.training_rows, low, high, rows)
    }

    stages_are_complete(fold.sequence, matched, price)
  }
}

// ---- Shares of the root's loss ----

// Giving back a stage's share is never refused, and gets that stage's pruning.
pub proof fn shares_get_their_stages(sequence: Sequence, at: Int) {
  require 0 <= at < sequence.stages.size
  claim if sequence.stage_shares() returns listed {
    sequence.at_share(listed[at]) == sequence.at(sequence.stages[at].price)
  }

  if sequence.stage_shares() returns listed {
    share_is_its_price(sequence, listed[at], sequence.stages[at].price)
  }
}

// If a share of the root's loss is a Price, then `at_share` and `at` give the same pruning.
pub proof fn share_is_its_price(sequence: Sequence, share: Share, price: Price) {
  require share.is_exactly(price, sequence.root_loss())
  claim sequence.at_share(share) == sequence.at(price)

  prove every at, stage in sequence.stages {
    if sequence.is_in_stage(share, at) {
      sequence.roles_at(price) == sequence.roles_at(stage.price)
    }
  } by {
    stages_are_complete(sequence, at, price)
  }
}

// ---- The order of shares ----

// Each stage's share is below every later one, and isn't below itself or an earlier one.
pub proof fn shares_rise(sequence: Sequence, at: Int, other: Int) {
  require 0 <= at < sequence.stages.size, 0 <= other < sequence.stages.size
  claim if sequence.stage_shares() returns listed {
    listed[at].is_below(listed[other]) == (at < other)
  }

  if sequence.root_loss() > 0 and sequence.stage_shares() returns listed {
    spec price = sequence.stages[other].price
    below_share_of_price(listed[at], listed[other], price, sequence.root_loss())
    prove sequence.stages[at].price.is_below(price) == (at < other)
    prove listed[at].is_at_least(price, sequence.root_loss())
      == not sequence.stages[at].price.is_below(price)
  }
}

// Someone who looks up a setting among the stages' shares finds the stage that `at_share` gives.
pub proof fn setting_finds_its_stage(sequence: Sequence, setting: Share, at: Int) {
  require 0 <= at < sequence.stages.size, sequence.root_loss() > 0

  spec listed = sequence.stage_shares()
  claim if not setting.is_below(listed[at])
      and (at + 1 == listed.size or setting.is_below(listed[at + 1])) {
    sequence.at_share(setting) == sequence.at(sequence.stages[at].price)
  }

  prove every other, stage in sequence.stages {
    setting.is_below(listed[other]) == not setting.is_at_least(stage.price, sequence.root_loss())
  } by {
    below_share_of_price(setting, listed[other], stage.price, sequence.root_loss())
  }

  prove every other in 0..sequence.stages.size {
    if sequence.is_in_stage(setting, at) and sequence.is_in_stage(setting, other) { at == other }
  } by {
    in_one_stage(sequence, setting, at, other)
  }
}
