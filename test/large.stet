// Runs trees of up to a million nodes through the package, in the shapes that are slowest for it
// and for the textbook loop. It checks their answers, and that no shape takes quadratic time. Then
// it does the same for cross-validation.

import pruning { Fold, Node, Price, Sequence }
import random

// Quadratic code fails at the first size in seconds, where it would take minutes at the second.
const sizes = [160_001, 1_000_001]

// A fern is a long spine, where each node also has a small branch of two leaves.
type Shape = balanced | comb | fern | line | star | bushy

// A node's children are taken in the order of their numbers, so a fern's small branch comes before
// the rest of its spine in one of these, and after it in the other.
type Numbering = root_first | root_last

fn parent_of(id: Int, shape: Shape, edit rng: random.Rng) -> Int {
  match shape {
    :balanced => (id - 1) / 2
    :comb => (id - 1) / 2 * 2
    :fern => (id - 1) / 4 * 4 + if id % 4 >= 2 { 1 } else { 0 }
    :line => id - 1
    :star => 0
    :bushy => rng.below(id)
  }
}

// Splits gain more the nearer they are to the root, so that most get a stage of their own.
fn grow(size: Size, shape: Shape, numbering: Numbering, edit rng: random.Rng) -> List<Node> {
  var nodes: List<Node> = [Node { parent: none, loss: 0 }]
  for id in 1..size {
    nodes.push(Node { parent: parent_of(id, shape, edit rng), loss: 0 })
  }

  for id in reverse 1..size {
    nodes[id].loss += 10 * (size - id) + rng.below(100)
    if nodes[id].parent is some(parent) { nodes[parent].loss += nodes[id].loss }
  }

  nodes[0].loss += 100 * size
  match numbering {
    :root_first => nodes
    :root_last =>
      nodes.reversed().map(node => Node { ..node, parent: node.parent.map(id => size - 1 - id) })
  }
}

// Each stage has to match the pruning at its price, and cost the same there as the one before.
fn check(sequence: Sequence, at: Size) {
  stage = sequence.stages[at]
  pruning = sequence.at(stage.price)
  if pruning.loss != stage.loss or pruning.leaves.size != stage.leaf_count {
    panic("stage {at} isn't the pruning at its price")
  }

  if at == 0 { return }
  before = sequence.stages[at - 1]
  if Price(stage.loss - before.loss, before.leaf_count - stage.leaf_count) != stage.price {
    panic("stage {at} doesn't start where it ties with the one before")
  }
}

// Times are measured in sorts of as many random numbers as the tree has nodes, so that the limits
// hold on a slow or busy machine too.
fn time_to_sort(size: Size) -> Duration {
  var rng = random.new(2), numbers = List<Int>()
  for _ in 0..size { numbers.push(rng.below(1 << 60)) }

  start = Clock.monotonic()
  numbers.sort_with((a, b) => a < b)
  elapsed = Clock.monotonic() - start
  if not numbers.is_sorted() { panic("the numbers weren't sorted") }
  elapsed
}

// Asking for every node's collapse price has to take about as long as one pass over the nodes. This
// gives up at the limit, since a pass for each node would take minutes.
fn looks_up_all_within(sequence: Sequence, limit: Duration) -> Bool {
  start = Clock.monotonic()
  var splits = 0
  for node in 0..sequence.node_count() {
    if sequence.collapse_price(node) != Price.zero() { splits += 1 }
    if node % 1024 == 0 and Clock.monotonic() - start > limit { return false }
  }

  if splits != sequence.at(Price.zero()).roles.count(role => role is :split) {
    panic("the nodes that outlast price 0 aren't those that it splits")
  }

  true
}

// Returns how long it takes to list the stages' shares, and to give one of them back.
fn time_shares(sequence: Sequence) -> Duration {
  at = sequence.stages.size / 3
  start = Clock.monotonic()
  pruning = sequence.at_share(sequence.stage_shares()[at])
  elapsed = Clock.monotonic() - start
  if pruning != sequence.at(sequence.stages[at].price) {
    panic("the share of stage {at} doesn't get its pruning")
  }

  elapsed
}

// These are several times what the slowest shape takes. A build that merges its heaps the wrong way
// round takes over 3,000 sorts at the first size.
const sorts_to_build = 300
const sorts_to_choose = 30
const sorts_to_look_up = 30
const sorts_for_shares = 30
const sorts_to_cross_validate = 300

// Checks the answers for one tree, and returns whether they came in time.
fn run(name: Str, nodes: [Node], held_out: [Int]) -> Bool {
  sort_time = time_to_sort(nodes.size)
  start = Clock.monotonic()
  sequence = Sequence(nodes)
  build_time = Clock.monotonic() - start
  choice = sequence.choose(held_out, 1000)
  choose_time = Clock.monotonic() - start - build_time
  share_time = time_shares(sequence)

  count = sequence.stages.size
  for at in [0, count / 3, choice.stage, count - 1] { check(sequence, at) }
  if sequence.stages[count - 1].leaf_count != 1 { panic("the last stage has several leaves") }
  if choice.validation_loss != choice.pruning.leaves.sum(id => i128(held_out[id])) {
    panic("the choice's validation loss isn't that of its leaves")
  }

  Console.print(
    "{name}: {count} stages in {build_time}, a choice in {choose_time}, "
      + "shares in {share_time}, a sort in {sort_time}"
  )
  build_time <= sort_time * sorts_to_build
    and choose_time <= sort_time * sorts_to_choose
    and share_time <= sort_time * sorts_for_shares
    and looks_up_all_within(sequence, sort_time * sorts_to_look_up)
}

// The fold's loss has to be that of its match's leaves, and the match has to hold the typical
// price, as nearly as floats can tell.
fn check_match(sequence: Sequence, rows: Int, fold: Fold, at: Size, matched: Size, loss: i128) {
  stages = fold.sequence.stages
  leaves = fold.sequence.at(stages[matched].price).leaves
  if loss != leaves.sum(id => i128(fold.held_out_losses[id])) {
    panic("a fold's loss in stage {at} isn't that of its match")
  }

  next = sequence.stages.get(at + 1) else return
  typical = (to_float(sequence.stages[at].price) * to_float(next.price)).sqrt()
  scaled = typical * F64(fold.training_rows) / F64(rows)
  if scaled < to_float(stages[matched].price) * (1.0 - 1e-12)
      or (stages.get(matched + 1) is some(after)
        and scaled > to_float(after.price) * (1.0 + 1e-12)) {
    panic("the match of stage {at} isn't the best at its typical price")
  }
}

fn to_float(price: Price) -> F64 { F64(price.numerator) / F64(price.denominator) }

// Checks the answers for one set of folds, and returns whether they came in time.
fn run_folds(name: Str, sequence: Sequence, rows: Int, folds: [Fold]) -> Bool {
  sort_time = time_to_sort(folds.sum(fold => Int(fold.sequence.node_count())))
  start = Clock.monotonic()
  found = sequence.cross_validate(rows, folds)
  elapsed = Clock.monotonic() - start

  count = sequence.stages.size
  for at in [0, count / 3, found.best, found.stage, count - 1] {
    score = found.scores[at]
    for position, fold in folds {
      check_match(sequence, rows, fold, at, score.matches[position], score.fold_losses[position])
    }

    if score.total.to_i128() != score.fold_losses.sum() { panic("stage {at} has the wrong total") }
  }

  Console.print("{name}: {count} stages scored in {elapsed}, a sort in {sort_time}")
  elapsed <= sort_time * sorts_to_cross_validate
}

// Huge row counts and losses make every product wide, which is the slowest case.
fn cross_validate(fold_count: Size, size: Size, is_huge: Bool, edit rng: random.Rng) {
  name = "{fold_count} folds of {size} nodes, with {if is_huge { "huge" } else { "small" }} numbers"
  rows = if is_huge { Int.max_value() } else { 10 * size }
  var folds = List<Fold>()
  for _ in 0..=fold_count {
    var nodes = grow(size, :balanced, :root_first, edit rng)
    scale = if is_huge { Int.max_value() / 2 / nodes[0].loss } else { 1 }
    for edit node in nodes { node.loss *= scale }
    folds.push(Fold {
      sequence: Sequence(nodes),
      training_rows: rows - rng.below(rows / 5),
      held_out_rows: 1 + rng.below(rows / 5),
      held_out_losses: nodes.map(node => node.loss + rng.below(10 * size * scale)),
    })
  }

  main_tree = folds.remove(fold_count).sequence
  if main_tree.stages.size < size / 4 { panic("the main tree has too few stages to time") }
  var tries = 1
  while not run_folds(name, main_tree, rows, folds) {
    if tries == 3 { panic("cross-validating {name} is too slow") }
    tries += 1
  }
}

fn main() {
  var rng = random.new(1)
  for size in sizes {
    for shape in Shape.all {
      for numbering in Numbering.all {
        name = "{shape.name} of {size} nodes, {numbering.name}"
        nodes = grow(size, shape, numbering, edit rng)
        held_out = nodes.map(node => node.loss + rng.below(10 * size))

        // A pause of the machine can spoil one try, but slow code spoils them all.
        var tries = 1
        while not run(name, nodes, held_out) {
          if tries == 3 { panic("the {name} is too slow") }
          tries += 1
        }
      }
    }
  }

  for is_huge in [false, true] {
    cross_validate(10, 100_001, is_huge, edit rng)
    cross_validate(1000, 1001, is_huge, edit rng)
  }
}
