// Gives a price as a share of the root's loss.

part of pruning

pub type RootLossError = negative_root_loss | zero_root_loss

pub RootLossError is Shown {
  fn text(self) -> Text {
    match self {
      :negative_root_loss => "the root's loss is negative, so no share of it is a price above 0"
      :zero_root_loss => "the root's loss is 0, so no share of it is a price above 0"
    }
  }
}

// Returns the best pruning at the price that's `share` times the root's loss. If several tie, it's
// the smallest of them. It fails if that price would be negative.
pub fn Sequence.at_share(self, share: Share) -> Pruning fails RootLossError {
  claim never panics
  claim terminates
  claim fails == (share.numerator * @root_loss() < 0)
  claim if fails error { error is :negative_root_loss and @root_loss() < 0 }
  claim if succeeds {
    is_pruning(result.roles, @parents())
      and result.leaves == leaves_of(result.roles)
      and result.loss == leaf_total(result.roles, @training_losses())
  }

  // It's the pruning of the stage that has the price.
  claim if succeeds {
    any at, stage in @stages { @is_in_stage(share, at) and result == @at(stage.price) }
  }

  claim if succeeds {
    is_smallest_of_cheapest(result.roles, @parents(), roles => @cost_at_share(roles, share))
  }

  root_loss = @losses[@tree.root()]
  if root_loss < 0 and share.numerator > 0 { fail :negative_root_loss }

  // That price may be too wide for a Price, but the start of its stage has the same pruning.
  stage = @find_stage(share, root_loss)
  proof best_throughout_stage(self, stage, share)
  @at(@stages[stage].price)
}

// This is a binary search. A proof can't see through `partition_point` if its test allocates.
fn Sequence.find_stage(self, share: Share, root_loss: Int) -> Size {
  proved require root_loss == @root_loss(), share.numerator * root_loss >= 0
  claim result < @stages.size and @is_in_stage(share, result)

  var low: Size = 0, high: Size = @stages.size
  while low + 1 < high {
    // The price is at or above the start of stage `low`, and below that of stage `high`.
    invariant share.is_at_least(@stages[low].price, root_loss)
    invariant high == @stages.size or not share.is_at_least(@stages[high].price, root_loss)
    decreases high - low

    middle = (low + high) / 2
    if shares.decide_is_at_least(share, @stages[middle].price, root_loss) {
      low = middle
    } else {
      high = middle
    }
  }

  low
}

// Returns the share at which each stage starts, which `at_share` takes back. The first is always 0.
// It fails if there's a later stage and the root's loss isn't positive, since no share gets that
// stage.
pub fn Sequence.stage_shares(self) -> List<Share> fails RootLossError {
  claim never panics
  claim terminates
  claim fails == (@root_loss() <= 0 and @stages.size > 1)
  claim if fails error {
    match error {
      :negative_root_loss => @root_loss() < 0
      :zero_root_loss => @root_loss() == 0
    }
  }

  claim if succeeds { result.size == @stages.size }
  claim if succeeds { result[0].numerator == 0 }
  claim if succeeds {
    every at, share in result { share.is_exactly(@stages[at].price, @root_loss()) }
  }

  if @stages.size == 1 { return [Share.zero()] }

  root_loss = @losses[@tree.root()]
  if root_loss < 0 { fail :negative_root_loss }
  if root_loss == 0 { fail :zero_root_loss }
  @stages.map(stage => shares.share_of(stage.price, root_loss))
}

// The claims above are written in these terms.

// The loss that was given for the node with no parent.
pub spec fn Sequence.root_loss(self) -> Int {
  claim every id, parent in @parents() {
    if parent is none { result == @training_losses()[id] }
  }

  @losses[@tree.top_down[0]]
}

// The leaves' loss plus that share of the root's loss for each leaf, all multiplied by the share's
// denominator.
pub spec fn Sequence.cost_at_share(self, roles: [Role], share: Share) -> Int {
  require roles.size == @parents().size

  leaf_total(roles, @training_losses()) * share.denominator
    + leaves_of(roles).size * (share.numerator * @root_loss())
}

// Whether that share of the root's loss is at or above a stage's price, and below the next one's.
pub spec fn Sequence.is_in_stage(self, share: Share, at: Int) -> Bool {
  require 0 <= at < @stages.size

  share.is_at_least(@stages[at].price, @root_loss())
    and (at + 1 == @stages.size or not share.is_at_least(@stages[at + 1].price, @root_loss()))
}
