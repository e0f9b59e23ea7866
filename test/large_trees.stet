// Runs trees of up to a million nodes through the package, in the shapes that are slowest for it
// and for the textbook loop. It checks their answers, and that no shape takes quadratic time.

import pruning { Node, Price, Sequence }
import random
import ./support/growing { Numbering, Shape, grow }
import ./support/timing { panic_if_always_slow, time_to_sort }

// Quadratic code fails at the first size in seconds, where it would take minutes at the second.
const sizes = [160_001, 1_000_001]

// Each stage has to match the pruning at its price, and cost the same there as the one before.
fn check_stage_against_pruning(sequence: Sequence, at: Size) {
  stage = sequence.stages[at]
  pruning = sequence.at(stage.price)
  if pruning.loss != stage.loss or pruning.leaves.size != stage.leaf_count {
    panic("stage {at} isn't the pruning at its price")
  }

  if at == 0 { return }
  before = sequence.stages[at - 1]
  if Price(stage.loss - before.loss, before.leaf_count - stage.leaf_count) != stage.price {
    panic("stage {at} doesn't start where it ties with the one before")
  }
}

// Asking for every node's collapse price has to take about as long as one pass over the nodes. This
// gives up at the limit, since a pass for each node would take minutes.
fn looks_up_all_within(sequence: Sequence, limit: Duration) -> Bool {
  start = Clock.monotonic()
  var splits = 0
  for node in 0..sequence.node_count() {
    if sequence.collapse_price(node) != Price.zero() { splits += 1 }
    if node % 1024 == 0 and Clock.monotonic() - start > limit { return false }
  }

  if splits != sequence.at(Price.zero()).roles.count(role => role is :split) {
    panic("the nodes that outlast price 0 aren't those that it splits")
  }

  true
}

// Returns how long it takes to list the stages' shares, and to give one of them back.
fn time_shares(sequence: Sequence) -> Duration {
  at = sequence.stages.size / 3
  start = Clock.monotonic()
  pruning = sequence.at_share(sequence.stage_shares()[at])
  elapsed = Clock.monotonic() - start
  if pruning != sequence.at(sequence.stages[at].price) {
    panic("the share of stage {at} doesn't get its pruning")
  }

  elapsed
}

// These are several times what the slowest shape takes. A build that merges its heaps the wrong way
// round takes over 3,000 sorts at the first size.
const sorts_to_build = 300
const sorts_to_choose = 30
const sorts_to_look_up = 30
const sorts_for_shares = 30

// Returns whether the answers for one tree came in time, and panics if one is wrong.
fn answers_rightly_in_time(name: Str, nodes: [Node], held_out: [Int]) -> Bool {
  sort_time = time_to_sort(nodes.size)
  start = Clock.monotonic()
  sequence = Sequence(nodes)
  build_time = Clock.monotonic() - start
  choice = sequence.choose(held_out, 1000)
  choose_time = Clock.monotonic() - start - build_time
  share_time = time_shares(sequence)

  count = sequence.stages.size
  for at in [0, count / 3, choice.stage, count - 1] { check_stage_against_pruning(sequence, at) }
  if sequence.stages[count - 1].leaf_count != 1 { panic("the last stage has several leaves") }
  if choice.validation_loss != choice.pruning.leaves.sum(id => i128(held_out[id])) {
    panic("the choice's validation loss isn't that of its leaves")
  }

  Console.print(
    "{name}: {count} stages in {build_time}, a choice in {choose_time}, "
      + "shares in {share_time}, a sort in {sort_time}"
  )
  build_time <= sort_time * sorts_to_build
    and choose_time <= sort_time * sorts_to_choose
    and share_time <= sort_time * sorts_for_shares
    and looks_up_all_within(sequence, sort_time * sorts_to_look_up)
}

fn main() {
  var rng = random.new(1)
  for size in sizes {
    for shape in Shape.all {
      for numbering in Numbering.all {
        name = "{shape.name} of {size} nodes, {numbering.name}"
        nodes = grow(size, shape, numbering, edit rng)
        held_out = nodes.map(node => node.loss + rng.below(10 * size))
        panic_if_always_slow(name, () => answers_rightly_in_time(name, nodes, held_out))
      }
    }
  }
}
