#!/bin/sh
# Adds the package to a new program, as a user would, and proves that program's guards. Code inside
# the package can't stand in for it, since the prover knows more there than it tells an importer.
# Then it runs README.md's examples there.
set -eu

package=$PWD
scratch=$(mktemp -d)
trap 'rm -rf "$scratch"' EXIT

stet new "$scratch/user" tool empty
cd "$scratch/user"
stet add "$package" trees/pruning

cat > src/main.stet <<'END'
must only panic explicitly

import trees/pruning { Allowance, Fold, Node, Price, Sequence, Share }

pub fn collapse_prices(nodes: [Node]) -> List<Price?> {
  sequence = Sequence(nodes)
  List.filled_by(nodes.size, node => sequence.collapse_price(node))
}

pub fn look_up(sequence: Sequence, node: Int) -> Price? {
  if not (0 <= node < sequence.node_count()) { panic("there's no such node") }
  sequence.collapse_price(node)
}

// A `require` on a public call is let off by the package's own `must not panic`. So this makes every
// call with any arguments at all, except that a node has to be one of the tree's.
pub fn make_every_call(nodes: [Node], held_out: [Int], top: i128, bottom: Int, margin: Int) {
  claim never panics
  claim terminates

  price = Price(top, bottom)
  _ = Price.zero().is_below(price)
  _ = "{price}"

  sequence = Sequence(nodes)
  _ = sequence.at(price)
  for node in 0..nodes.size { _ = sequence.collapse_price(node) }
  _ = sequence.validation_losses(held_out)
  _ = sequence.stages[sequence.choose(held_out, margin).stage]
}

pub fn cross_validate(sequence: Sequence, rows: Int, folds: [Fold], allowance: Allowance) {
  claim never panics
  claim terminates

  found = sequence.cross_validate(rows, folds, allowance)
  _ = sequence.stages[found.stage]
  _ = found.scores[found.stage]
  _ = found.scores[found.best]
}

pub fn use_shares(sequence: Sequence, top: i128, bottom: i128) {
  claim never panics
  claim terminates

  _ = sequence.at_share(Share(top, bottom))
  shares = sequence.stage_shares()
  for at in 0..sequence.stages.size {
    _ = "{shares[at]}"
    _ = sequence.at_share(shares[at])
  }
}

// Any two shares can be compared, with nothing to test first.
pub fn is_smaller(share: Share, other: Share) -> Bool {
  claim never panics
  claim terminates
  claim result == (share.numerator * other.denominator < other.numerator * share.denominator)

  share.is_below(other)
}

// An importer can build on the promise that no pruning is cheaper, at a price or at a share.
pub proof fn price_gets_the_cheapest(sequence: Sequence, price: Price, other: Price) {
  spec best = sequence.at(price)
  spec rival = sequence.at(other)
  claim best.loss * price.denominator + best.leaves.size * price.numerator
    <= rival.loss * price.denominator + rival.leaves.size * price.numerator
}

pub proof fn share_gets_the_cheapest(sequence: Sequence, share: Share, other: Price) {
  require sequence.root_loss() >= 0

  spec best = sequence.at_share(share).roles
  spec rival = sequence.at(other).roles
  claim sequence.cost_at_share(best, share) <= sequence.cost_at_share(rival, share)
  claim if sequence.cost_at_share(best, share) == sequence.cost_at_share(rival, share) {
    every id, role in best { role is :removed or rival[id] is not :removed }
  }
}

fn main() {
  nodes = [Node { parent: none, loss: 1 }]
  _ = collapse_prices(nodes)
  _ = look_up(Sequence(nodes), 0)
  make_every_call(nodes, [1], 7, 2, 0)
  use_shares(Sequence(nodes), 1, 100)
  _ = is_smaller(Share(1, 30), Share(1, 10))
  fold = Fold { sequence: Sequence(nodes), training_rows: 1, held_out_rows: 1, held_out_losses: [1] }
  cross_validate(Sequence(nodes), 2, [fold, fold], Allowance { numerator: 1, denominator: 2 })
}
END

stet prove

# Each of README.md's examples has to print what the comments beside its prints say.
for example in 1 2 3; do
  awk -v wanted="$example" '/^```/ { fences++; next } fences == 2 * wanted - 1' \
    "$package/README.md" > src/main.stet
  sed -n 's|.*Console\.print.*  // ||p' src/main.stet > "$scratch/expected"
  test -s "$scratch/expected"
  stet run > "$scratch/printed"
  diff "$scratch/expected" "$scratch/printed"
done
