// Lemmas about a whole sequence. Those in core/ take its parts one by one, so the package's other
// proofs call these instead.

part of pruning

proof fn best_at_price(sequence: Sequence, price: Price) {
  spec best = sequence.roles_at(price)
  spec losses = sequence.losses
  claim is_pruning(best, sequence.parents())
  claim is_smallest_of_cheapest(best, sequence.parents(), roles => cost(roles, losses, price))

  prunings.roles_follow(sequence.tree, losses, sequence.collapse_prices, price)
  prove every rival: List<Role> {
    if is_pruning(rival, sequence.parents()) {
      is_preferred(best, rival, cost(rival, losses, price) - cost(best, losses, price))
    }
  } by {
    prunings.following_is_preferred(
      sequence.tree, losses, sequence.collapse_prices, price, best, rival,
    )
  }
}
