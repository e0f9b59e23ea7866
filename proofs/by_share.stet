// Why a stage's pruning is the best at every share in the stage, even one whose price is too wide
// to be a Price, and why comparing shares finds that stage.

part of pruning

proof fn best_throughout_stage(sequence: Sequence, at: Int, share: Share) {
  require 0 <= at < sequence.stages.size, sequence.is_in_stage(share, at)

  spec best = sequence.roles_at(sequence.stages[at].price)
  claim is_smallest_of_cheapest(
    best,
    sequence.parents(),
    roles => sequence.cost_at_share(roles, share),
  )

  prove every rival: List<Role> {
    if is_pruning(rival, sequence.parents()) {
      spec extra = sequence.cost_at_share(rival, share) - sequence.cost_at_share(best, share)
      is_preferred(best, rival, extra)
    }
  } by {
    preferred_throughout_stage(sequence, at, share, rival)
  }
}

proof fn preferred_throughout_stage(sequence: Sequence, at: Int, share: Share, rival: List<Role>) {
  require 0 <= at < sequence.stages.size, sequence.is_in_stage(share, at)
  require is_pruning(rival, sequence.parents())

  spec start = sequence.stages[at].price
  spec roles = sequence.roles_at(start)
  spec extra = sequence.cost_at_share(rival, share) - sequence.cost_at_share(roles, share)
  claim is_preferred(roles, rival, extra)

  spec top = share.numerator * sequence.root_loss()
  spec bottom = share.denominator
  spec extra_loss = leaf_total(rival, sequence.losses) - leaf_total(roles, sequence.losses)
  spec leaves_saved = leaves_of(roles).size - leaves_of(rival).size

  // At any price, the rival's extra cost is its extra loss, less the price of the leaves it saves.
  prove extra == extra_loss * bottom - leaves_saved * top

  // A rival that saves no leaves is no better at the start, and gains nothing as the price rises.
  best_at_price(sequence, start)
  prove is_preferred(roles, rival, extra_loss * start.denominator - leaves_saved * start.numerator)
  if leaves_saved <= 0 {
    prove extra * start.denominator
      >= (extra_loss * start.denominator - leaves_saved * start.numerator) * bottom
  }

  // One that saves some draws level at a fraction that does fit in a Price. If that were in this
  // stage, the rival would have all of the stage's nodes, and so couldn't have fewer leaves.
  if leaves_saved > 0 and extra_loss * bottom <= leaves_saved * top {
    leaf_total_fits(sequence, roles)
    leaf_total_fits(sequence, rival)
    spec level = prices.price_from_terms(extra_loss, leaves_saved)
    prove not level.is_below(start)
    prove level.numerator * bottom <= top * level.denominator
    prove at + 1 == sequence.stages.size or level.is_below(sequence.stages[at + 1].price)
    stages_are_complete(sequence, at, level)
    best_at_price(sequence, level)
    prove cost(rival, sequence.losses, level) == cost(roles, sequence.losses, level)
    prunings.within_has_fewer_leaves(sequence.tree, roles, rival)
  }
}

proof fn leaf_total_fits(sequence: Sequence, roles: [Role]) {
  require roles.size == sequence.losses.size
  claim -max_total <= leaf_total(roles, sequence.losses) <= max_total

  sum_bounds(
    range_list(0, roles.size),
    id => if roles[id] is :leaf { sequence.losses[id] } else { 0 },
    Int.min_value(),
    Int.max_value(),
  )
}

// Being below the share that a price is means falling short of that price.
proof fn below_share_of_price(share: Share, other: Share, price: Price, loss: Int) {
  require loss > 0, other.is_exactly(price, loss)
  claim share.is_below(other) == not share.is_at_least(price, loss)
}

// The stages' prices rise, so a share that's in one stage is in no other.
proof fn in_one_stage(sequence: Sequence, share: Share, at: Int, other: Int) {
  require 0 <= at < sequence.stages.size, 0 <= other < sequence.stages.size
  require sequence.root_loss() > 0
  claim if sequence.is_in_stage(share, at) and sequence.is_in_stage(share, other) { at == other }

  if at != other {
    spec end = sequence.stages[min(at, other) + 1].price
    spec start = sequence.stages[max(at, other)].price
    prove not start.is_below(end)
    fractions.order_is_transitive(
      share.numerator * sequence.root_loss(),
      share.denominator,
      end.numerator,
      end.denominator,
      start.numerator,
      start.denominator,
    )
  }
}
