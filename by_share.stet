// Gives a price as a share of the root's loss.

part of pruning

pub type RootLossError = negative_root_loss | zero_root_loss

pub RootLossError is Shown {
  fn text(self) -> Text {
    match self {
      :negative_root_loss => "the root's loss is negative, so no share of it is a price above 0"
      :zero_root_loss => "the root's loss is 0, so no share of it is a price above 0"
    }
  }
}

// Returns the best pruning at the price that's `share` times the root's loss. If several tie, it's
// the smallest of them. It fails if that price would be negative.
pub fn Sequence.at_share(self, share: Share) -> Pruning fails RootLossError {
  root_loss = @losses[@tree.root()]
  if root_loss < 0 and share.numerator > 0 { fail :negative_root_loss }

  // That price may be too wide for a Price, but the start of its stage has the same pruning.
  next = @stages.partition_point(stage => share.reaches(stage.price, root_loss))
  @at(@stages[next - 1].price)
}

// Returns the share at which each stage starts, which `at_share` takes back. The first is always 0.
// It fails if there's a later stage and the root's loss isn't positive, since no share gets that
// stage.
pub fn Sequence.stage_shares(self) -> List<Share> fails RootLossError {
  if @stages.size == 1 { return [Share.zero()] }

  root_loss = @losses[@tree.root()]
  if root_loss < 0 { fail :negative_root_loss }
  if root_loss == 0 { fail :zero_root_loss }
  @stages.map(stage => shares.share_of(stage.price, root_loss))
}
