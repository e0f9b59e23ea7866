#!/bin/sh
# Adds the package to a new program, as a user would, and proves that program's guards. Code inside
# the package can't stand in for it, since the prover knows more there than it tells an importer.
set -eu

package=$PWD
scratch=$(mktemp -d)
trap 'rm -rf "$scratch"' EXIT

stet new "$scratch/user" tool empty
cd "$scratch/user"
stet add "$package" trees/pruning

cat > src/main.stet <<'END'
must only panic explicitly

import trees/pruning { Node, Price, Sequence }

pub fn collapse_prices(nodes: [Node]) -> List<Price?> {
  sequence = Sequence(nodes)
  List.filled_by(nodes.size, node => sequence.collapse_price(node))
}

fn main() {
  nodes = [Node { parent: none, loss: 1 }]
  _ = collapse_prices(nodes)
}
END

stet prove
