// Computes the best pruning of a tree at every price of a leaf, and picks among those prunings by
// their validation losses, or by cross-validation.

pub module

must not panic
must terminate

part by_share, cross_validation, laws, proofs/by_share, proofs/cross_validation, proofs/pruning

import big { Integer }
import ./core/estimates { Estimate }
import ./core/fractions
import ./core/links
import ./core/matching
import ./core/prices
import ./core/products { squared }
import ./core/prunings {
  cost, is_preferred, is_pruning, is_smallest_of_cheapest, is_within, leaf_total, leaves_of,
  roles_at,
}
import ./core/savings { are_collapse_prices }
import ./core/schedules { Schedule }
import ./core/shares
import ./core/trees { Tree, is_tree, max_total }

pub type Allowance = estimates.Allowance
pub type Price = prices.Price
pub type PriceError = prices.PriceError
pub type Pruning = prunings.Pruning
pub type Role = prunings.Role
pub type Share = shares.Share
pub type ShareError = shares.ShareError
pub type TreeError = trees.TreeError

// A node is known by its position in the list of nodes, which may be in any order.
pub data Node {
  parent: Int?,  // This is none for the root.
  loss: Int,     // The total loss that would result from stopping here.
}

// One pruning of the sequence. It's the best from its own price up to, but not including, the next
// stage's. `sequence.at(stage.price)` returns its nodes.
pub data Stage {
  price: Price,
  loss: i128,
  leaf_count: Size,
  collapsed: List<Size>,  // The nodes that become leaves at this price, in increasing order.
}

// The best prunings of one tree, at every price.
pub type Sequence {
  pub readonly stages: List<Stage>,  // In order of rising price, starting at 0.
  tree: Tree,
  losses: List<Int>,
  collapse_prices: List<Price?>,
  schedule: Schedule,
}
  claim are_collapse_prices(@collapse_prices, @tree, @losses)
    and @schedule.agrees_with(@collapse_prices)
  claim @stages.size == @schedule.starts.size
  claim every at, stage in @stages {
    spec roles = roles_at(@tree.parents, @collapse_prices, stage.price)
    identical(stage.price, @schedule.starts[at])
      and stage.loss == leaf_total(roles, @losses)
      and stage.leaf_count == leaves_of(roles).size
  }
  claim every at, stage in @stages { stage.collapsed == @schedule.collapsed_in(@tree, at) }

pub fn Sequence.new(nodes: [Node]) -> Sequence fails TreeError {
  claim terminates
  claim succeeds == is_tree(nodes.map(node => node.parent))
  claim if fails error { error.is_true_of(nodes.map(node => node.parent)) }
  claim if succeeds {
    result.parents() == nodes.map(node => node.parent)
      and result.training_losses() == nodes.map(node => node.loss)
  }

  // This follows from the claim above, but an importer's guards can only use one that's this short.
  claim if succeeds { result.node_count() == nodes.size }

  tree = Tree(nodes.map(node => node.parent))
  losses = nodes.map(node => node.loss)
  collapse_prices = links.find_collapse_prices(tree, losses)
  schedule = Schedule(collapse_prices)
  proof schedules.stages_add_up(schedule, tree, losses, collapse_prices)
  stages = list_stages(tree, losses, schedule)
  Sequence { stages, tree, losses, collapse_prices, schedule }
}

fn list_stages(tree: Tree, losses: [Int], schedule: Schedule) -> List<Stage> {
  require losses.size == tree.size(), schedule.ends.size == tree.size()

  // Each stage's number of leaves fits in a Size.
  proved require every at in 0..schedule.starts.size {
    0 <= 1 - schedule.gain_in_stage(tree, List.filled(tree.size(), 1), at) <= tree.size()
  }

  stage_losses = schedule.leaf_totals(tree, losses)
  leaf_counts = schedule.leaf_totals(tree, List.filled(tree.size(), 1))
  collapsed = schedule.collapsed_nodes(tree)
  List.filled_by(schedule.starts.size, at => Stage {
    price: schedule.starts[at],
    loss: stage_losses[at],
    leaf_count: Size(leaf_counts[at]),
    collapsed: collapsed[at],
  })
}

// How many nodes the whole tree has.
pub fn Sequence.node_count(self) -> Size { @losses.size }

// Returns the pruning whose loss plus `price` for each leaf is least. If several tie, it's the
// smallest of them.
pub fn Sequence.at(self, price: Price) -> Pruning {
  claim result.roles == @roles_at(price) and is_pruning(result.roles, @parents())
  claim result.leaves == leaves_of(result.roles)
    and result.loss == leaf_total(result.roles, @training_losses())
  claim is_smallest_of_cheapest(
    result.roles,
    @parents(),
    roles => cost(roles, @training_losses(), price),
  ) by {
    best_at_price(self, price)
  }

  prunings.at_price(@tree, @losses, @collapse_prices, price)
}

// Returns the lowest price at which a node isn't split, because it has collapsed or an ancestor
// has. That's 0 for a node with no children. It's none if the node is split at every price, which
// can only happen in a line of only children that starts at the root.
pub fn Sequence.collapse_price(self, node: Int) -> Price? {
  require 0 <= node < @node_count()
  claim every price: Price {
    (@roles_at(price)[node] is :split) == prices.is_under(price, result)
  }

  @collapse_prices[node]
}

// The stage that validation picked.
pub data Choice {
  stage: Size,  // Its position in `stages`.
  pruning: Pruning,
  validation_loss: i128,
}

pub type ValidationError = not_one_loss_per_node | negative_margin

pub ValidationError is Shown {
  fn text(self) -> Text {
    match self {
      :not_one_loss_per_node => "there has to be one validation loss for each node"
      :negative_margin => "a margin can't be negative"
    }
  }
}

// Returns each stage's validation loss. `node_losses` has, for each node, the validation loss that
// would result from stopping there.
pub fn Sequence.validation_losses(self, node_losses: [Int]) -> List<i128> fails ValidationError {
  claim fails == (node_losses.size != @parents().size)
  claim if fails error { error is :not_one_loss_per_node }
  claim if succeeds { result.size == @stages.size }
  claim if succeeds {
    every total in result { -max_total <= total <= max_total }
  }

  claim if succeeds {
    every at, total in result { total == @stage_total(at, node_losses) }
  }

  if node_losses.size != @tree.size() { fail :not_one_loss_per_node }
  @stage_totals(node_losses)
}

// This is `validation_losses` for a caller that has already checked the number of losses.
fn Sequence.stage_totals(self, node_losses: [Int]) -> List<i128> {
  require node_losses.size == @node_count()
  claim result.size == @stages.size
  claim every total in result { -max_total <= total <= max_total }
  claim every at, total in result { total == @stage_total(at, node_losses) } by {
    stage_total_telescopes(self, at, node_losses)
  }

  @schedule.leaf_totals(@tree, node_losses)
}

// Picks the smallest pruning in the sequence whose validation loss is at most `margin` above the
// best of them.
pub fn Sequence.choose(self, node_losses: [Int], margin: Int = 0) -> Choice fails ValidationError {
  claim fails == (margin < 0 or node_losses.size != @parents().size)
  claim if fails error {
    match error {
      :not_one_loss_per_node => node_losses.size != @parents().size
      :negative_margin => margin < 0
    }
  }

  claim if succeeds {
    result.stage < @stages.size
      and result.pruning == @at(@stages[result.stage].price)
      and result.validation_loss == leaf_total(result.pruning.roles, node_losses)
  }

  // It's within the margin, and every stage that's within the margin has all of its nodes.
  claim if succeeds { @is_within_margin(result.stage, node_losses, margin) }
  claim if succeeds {
    every at, stage in @stages {
      if @is_within_margin(at, node_losses, margin) {
        is_within(result.pruning.roles, @roles_at(stage.price))
      }
    }
  } by {
    roles_shrink(self, stage.price, @stages[result.stage].price)
  }

  if margin < 0 { fail :negative_margin }

  totals = @validation_losses(node_losses)
  stage = last_within(totals, margin)
  Choice { stage, pruning: @at(@stages[stage].price), validation_loss: totals[stage] }
}

fn last_within(totals: [i128], margin: Int) -> Size {
  require not totals.is_empty(), margin >= 0
  proved require every total in totals { -max_total <= total <= max_total }
  claim result < totals.size and every total in totals { totals[result] <= total + margin }
  claim every at in result + 1..totals.size {
    any total in totals { totals[at] > total + margin }
  }

  best = totals.min() else panic("there's a stage")
  totals.find_last_where(total => total - best <= margin)
    else panic("the best is within the margin")
}

// The claims above are written in these terms.

pub spec fn Sequence.parents(self) -> [Int?] { @tree.parents }

pub spec fn Sequence.training_losses(self) -> [Int] { @losses }

// The roles that `at` returns.
pub spec fn Sequence.roles_at(self, price: Price) -> [Role] {
  roles_at(@tree.parents, @collapse_prices, price)
}

// Whether a node is split in the stage before this one, or for the first, in the whole tree.
pub spec fn Sequence.is_split_before(self, at: Int, node: Int) -> Bool {
  require 0 <= at < @stages.size, 0 <= node < @parents().size

  if at == 0 {
    any parent in @parents() { parent == node }
  } else {
    @roles_at(@stages[at - 1].price)[node] is :split
  }
}

// The sum of some losses over a stage's leaves.
pub spec fn Sequence.stage_total(self, at: Int, node_losses: [Int]) -> Int {
  require 0 <= at < @stages.size, node_losses.size == @parents().size

  leaf_total(@roles_at(@stages[at].price), node_losses)
}

pub spec fn Sequence.is_within_margin(self, at: Int, node_losses: [Int], margin: Int) -> Bool {
  require 0 <= at < @stages.size, node_losses.size == @parents().size

  every other in 0..@stages.size {
    @stage_total(at, node_losses) <= @stage_total(other, node_losses) + margin
  }
}
