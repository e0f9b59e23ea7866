# pruning

This package decides how far to cut back a tree that has more detail than it should, such as a decision tree, a set of nested clusters or an adaptive partition. It finds every best trade between the tree's size and its fit, and can then pick one of them by a validation set or by cross-validation. The method is known as weakest-link or cost-complexity pruning. Here it uses exact fractions, so rounding never decides a tie.

## The terms
You give each node a **loss**, which is a whole number that says how badly the tree would do on that node's data if it stopped there. In a decision tree, it might be the number of rows that the node would get wrong.

A **pruning** is the tree with some of its branches collapsed. A node that collapses becomes a leaf, and everything below it is removed. A pruning's loss is the sum of its leaves' losses.

More leaves usually mean less loss, so you charge a **price** for each leaf, in the same units as the loss. A pruning's **cost** is its loss, plus the price times its number of leaves. The best pruning at a price is the one that costs least. If several tie, it's the smallest of them, which is the one with the fewest nodes.

As the price rises from 0, the best pruning stays the same for a while, and then one or more of its branches collapse. Each pruning along the way is a **stage**, which starts at some price and lasts until the next one starts. Together, the stages are the tree's **sequence**.

If you don't know what price to charge, measure each node's loss again on data that the tree wasn't grown on. These **validation losses** show which stage does best on new data. You can also give a **margin**, which is how much more validation loss you'd accept to get a smaller tree.

## A first example
1. Make a program with `stet new my_program tool empty`, and go into its folder.
2. Add this package with `stet add PATH/TO/pruning trees/pruning`. That checks some of its proofs, which may take a minute the first time.
3. Replace src/main.stet with the code below, and run it with `stet run`. The comment beside each print shows what it prints.

```
import trees/pruning { Node, Price, Sequence }

fn main() {
  // Each node has its parent's position, and the loss that would result from stopping there.
  sequence = Sequence([
    Node { parent: none, loss: 60 },
    Node { parent: 0, loss: 20 },
    Node { parent: 0, loss: 20 },
    Node { parent: 1, loss: 8 },
    Node { parent: 1, loss: 10 },
    Node { parent: 2, loss: 7 },
    Node { parent: 2, loss: 7 },
  ])

  Console.print("{sequence.stages.map(stage => stage.price)}")  // [0, 2, 6, 20]
  Console.print("{sequence.at(Price(7, 2)).leaves}")            // [1, 5, 6]

  // The stages' validation losses are 46, 42, 46 and 70.
  held_out = [70, 21, 25, 12, 13, 10, 11]
  Console.print("{sequence.choose(held_out).pruning.leaves}")             // [1, 5, 6]
  Console.print("{sequence.choose(held_out, margin: 4).pruning.leaves}")  // [1, 2]
}
```

Nodes and stages are numbered from 0. This tree has four stages, which start at prices 0, 2, 6 and 20. At a price of 7/2, the best pruning has the leaves 1, 5 and 6. They lose 20 + 7 + 7 = 34, so it costs 34 + 3 × 7/2 = 44.5, where the whole tree would cost 46. That stage also has the least validation loss, 42, so `choose` picks it. With a margin of 4, it accepts the next stage, which has only two leaves.

demo/main.stet is a longer example, which prunes a decision tree.

## The calls
| Call | What it gives |
|-|-|
| `Sequence(nodes)` | The sequence. It fails with a `TreeError` unless the nodes form one tree. |
| `sequence.stages` | Each best pruning, from price 0 up: the `price` at which it starts, its `loss`, its `leaf_count` and the nodes that `collapsed` into leaves there. |
| `sequence.at(price)` | The best pruning at a price: its `leaves`, its `loss`, and `roles`, which says whether each node is `:split`, a `:leaf` or `:removed`. |
| `sequence.at_share(share)` | The best pruning at a share of the root's loss. See below. |
| `sequence.stage_shares()` | The share of the root's loss at which each stage starts. |
| `sequence.collapse_price(node)` | The lowest price at which a node isn't split, or none if no price is that high. The node has to exist. |
| `sequence.node_count()` | How many nodes the whole tree has. They're numbered from 0. |
| `sequence.validation_losses(node_losses)` | Each stage's validation loss, from one validation loss for each node. |
| `sequence.choose(node_losses, margin = 0)` | The smallest stage whose validation loss is at most `margin` above the best. |
| `sequence.cross_validate(rows, folds, allowance)` | Each stage's score in the folds, and the smallest stage within `allowance` standard errors of the best. See below. |
| `Price(numerator, denominator = 1)` | An exact price. It fails with a `PriceError` if it's negative or its denominator is below 1. Compare two with `==` or `is_below`. |
| `Share(numerator, denominator = 1)` | An exact share. It fails with a `ShareError` if it's negative or its denominator is below 1. Compare two with `==` or `is_below`. |

A price, a share or an allowance whose denominator is below 1, such as −1/−2, is refused for the denominator, whatever its numerator is. Otherwise, one whose numerator is negative is refused as negative.

## Limits
Nodes may come in any order and have any number of children, and a split may make the loss worse. A loss is any Int, even a negative one. It's a total and not an average, since a pruning's loss is the sum of its leaves'. A split into an only child adds no leaf, so it goes only if it gains nothing or an ancestor collapses.

Building the sequence takes O(n log² n) time at worst, the calls that take a price, a share or validation losses take O(n), as does `stage_shares`, and `collapse_price` takes O(1). Nothing recurses, so a tree can be of any depth. A million nodes take a second or so, and about 250 MB. [Cross-validation can take far more](#its-time-and-memory).

Your program can say `must only panic explicitly`, and the function that calls the package can say `claim never panics`, as in test/importer.sh. But Stet 55 rejects a program that says `must not panic` and builds a sequence, since that line doesn't use the claims of a package that you've added.

## Shares of the root's loss
You can also give a price as a **share** of the root's loss, which those who prune decision trees call the complexity parameter. Pruning at 1/100 means that each extra leaf has to save more than a hundredth of it, whatever units the losses are in.

```
import trees/pruning { Node, Sequence, Share }

fn main() {
  parents: List<Int?> = [none, 0, 0, 1, 1, 2, 2]
  losses = [60, 20, 20, 8, 10, 7, 7]
  sequence = Sequence(List.filled_by(7, id => Node { parent: parents[id], loss: losses[id] }))

  // A twentieth of the root's loss is a price of 3.
  Console.print("{sequence.at_share(Share(1, 20)).leaves}")  // [1, 5, 6]

  // The stages start at prices 0, 2, 6 and 20.
  shares = sequence.stage_shares()
  Console.print("{shares}")                               // [0, 1/30, 1/10, 1/3]
  Console.print("{sequence.at_share(shares[2]).leaves}")  // [1, 2]

  // A setting is in the last stage whose share it isn't below. Here that's stage 1.
  setting = Share(1, 20)
  Console.print("{shares.map(share => setting.is_below(share))}")  // [false, false, true, true]
}
```

A share may be above 1, and needn't be given in lowest terms. The root's loss is the one that you gave for the node with no parent. If that's 0 or less, as a log-likelihood can be, **give a price instead**: call `at`, and read each stage's `price` from `stages`. No share of such a loss is a price above 0, so a share never gets a later stage than the first, and these calls may fail with a `RootLossError`:

| The root's loss | `at_share` | `stage_shares` |
|-|-|-|
| 0 | Every share gets the first stage. | It fails unless there's only one stage, whose share is 0. |
| Negative | A share of 0 gets the first stage. Any other fails, since a price can't be negative. | It fails unless there's only one stage, whose share is 0. |

## Cross-validation
If you can't spare a validation set, grow the main tree on all your rows, and one more tree for each of two or more **folds**. A fold holds out some of the rows, grows its tree on the others, and measures each node's loss on those that it held out. The trees may differ in shape and size, and the row counts needn't add up.

Each stage of the main tree is scored by its **match** in each fold, which is the fold's stage that stands in for it. The call then picks the smallest stage whose score is near enough to the best. Your **allowance** says how near, as a number of standard errors.

```
import trees/pruning { Allowance, Fold, Node, Sequence }

fn grow(parents: [Int?], losses: [Int]) -> Sequence {
  Sequence(List.filled_by(parents.size, id => Node { parent: parents[id], loss: losses[id] }))
}

// Each fold's tree was grown on 60 rows, and has a loss for each node on the 30 that were held out.
fn fold(take sequence: Sequence, held_out_losses: [Int]) -> Fold {
  Fold { sequence, training_rows: 60, held_out_rows: 30, held_out_losses }
}

fn main() {
  sequence = grow([none, 0, 0, 1, 1, 2, 2], [60, 20, 20, 8, 10, 7, 7])
  folds = [
    fold(grow([none, 0, 0, 1, 1, 2, 2], [40, 14, 13, 6, 7, 4, 5]), [22, 8, 7, 4, 5, 3, 3]),
    fold(grow([none, 0, 0, 1, 1], [40, 14, 12, 5, 6]), [20, 9, 5, 3, 3]),
    fold(grow([none, 0, 0], [40, 13, 14]), [21, 9, 9]),
  ]

  // The main tree was grown on 90 rows.
  found = sequence.cross_validate(90, folds)
  totals = found.scores.map(score => "{score.total} ± {score.standard_error.to_fixed(1)}")
  Console.print(totals.join(", "))                  // 44 ± 6.1, 43 ± 6.1, 47 ± 3.6, 63 ± 1.7
  Console.print("{found.scores[2].matches}")        // [2, 1, 0]
  Console.print("{found.scores[2].fold_losses}")    // [15, 14, 18]
  Console.print("{found.best} and {found.stage}")   // 1 and 2
  Console.print("{found.pruning.leaves}")           // [1, 2]

  half = sequence.cross_validate(90, folds, Allowance { numerator: 1, denominator: 2 })
  Console.print("{half.pruning.leaves}")            // [1, 5, 6]
}
```

`scores` is the table, with a line for each stage of the main tree:

| Field | What it holds |
|-|-|
| `matches` | The stage's match in each fold, in your order. That's the fold's best stage at the typical price √(this stage's price × the next one's), times the fold's training rows over the main tree's. On a boundary it's the smaller tree. The last stage matches each fold's last. |
| `fold_losses` | For each fold, the sum of the held-out losses over the match's leaves. |
| `total` | The sum of those. It's a `big.Integer`, since there's no limit on the folds. It prints as a number, and has `to_int()` and `to_float()`. |
| `standard_error` | The total's standard error, as an approximate F64. With K folds, its square is K/(K−1) times the sum of (loss − portion)², where a fold's portion is the total times its held-out rows, over all the held-out rows. |

`best` is the smallest of the stages with the least total. The choice, `stage`, is the smallest whose total is above the best's by at most `allowance` of the best's standard errors, or by one if you give no allowance. `pruning` and `total` are the choice's.

The call fails with a `CrossValidationError` for fewer than two folds, a row count below 1, a fold without one held-out loss for each node, or an allowance that's negative or has a denominator below 1. If a fold is at fault, the error has its position, from 0.

### Its time and memory
Cross-validation takes both time and memory in proportion to the nodes of all the trees, plus the main tree's stages times the folds. Ten folds of 100,000 nodes take a second or two at most, and so do 1,000 folds of 1,000 nodes for a main tree of that size.

The table has an entry for each stage and fold, and the call always builds all of it, so it can be far larger than the trees. To estimate your peak memory beforehand, allow **40 bytes × `sequence.stages.size` × the number of folds**, plus 250 bytes for each node of every tree. These peaks were measured for a whole program, in a native 64-bit build:

| The main tree's nodes | Its stages | Folds | Each fold's nodes | Estimate | Measured |
|-:|-:|-:|-:|-:|-:|
| 100,001 | 50,001 | 10 | 100,001 | 295 MB | 234 MB |
| 100,001 | 50,001 | 100 | 101 | 228 MB | 227 MB |
| 100,001 | 50,001 | 1,000 | 101 | 2,050 MB | 1,776 MB |
| 131 | 66 | 100,000 | 7 | 439 MB | 463 MB |

## What's proved
These hold for every input, and `stet prove` checks them.

**Trees, prices and shares**
- `Sequence(nodes)` succeeds just if the nodes form a tree: there's one root, and each node's parents lead to it. If it fails, what its error says is true, of the node that it names if it names one.
- A `Price` or a `Share` is the fraction that you gave, in lowest terms, so two are `==` just if they're the same fraction. Making one fails just for a negative numerator or a denominator below 1. Its error says which, and names the denominator if both are bad. So only a fraction below 0 is refused as negative, and the same goes for an allowance.
- One price or share `is_below` another just if it's the smaller fraction, however large their terms are.

**The pruning at a price**
- No pruning costs less than the one that `at` returns, and any that ties with it has all of its nodes. Its `leaves` and `loss` agree with its `roles`.
- Raising the price never brings a node back.
- A node is split at just the prices below its `collapse_price`, compared as exact fractions.

**Stages and validation**
- The stages' prices start at 0 and rise, and the pruning changes at those prices and nowhere else. Each stage's loss, leaf count and validation loss are those of its pruning.
- A stage's `collapsed` has, in increasing order, just those of its leaves that were split in the stage before, or for the first stage, in the whole tree. No node is in two of those lists, and only the first can be empty.
- `choose` returns the smallest stage whose validation loss is within the margin of the best stage's. It fails just for a negative margin or the wrong number of losses, and its error says which.

**Shares of the root's loss**
- `at_share` returns the smallest of the cheapest prunings at exactly the share times the root's loss, even if that price is too large or too fine for a `Price`. Where it fits in one, `at` gives the same pruning. It fails just if that price is negative.
- Each of `stage_shares`, times the root's loss, is its stage's price, and the first is 0. Giving one back to `at_share` gets that stage's pruning. `stage_shares` fails just if there are several stages and the root's loss is 0 or negative, and its error says which.
- Each of `stage_shares` is below just the later ones. If the root's loss is positive, `at_share` gives the pruning of the last stage whose share yours isn't below.

**Cross-validation**
- Each stage gets the matches, fold losses and total that are described above, with no rounding. Where a typical price, scaled to a fold, fits in a `Price`, the match is the pruning that the fold's own `at` gives there.
- `best` is the smallest of the stages with the least total. The choice is the smallest stage within the allowance, by the exact standard error. The `pruning` and `total` are the choice's.
- Reordering the folds changes neither `best` nor the choice.
- The call fails just for the reasons above, and what its error says is true, of the fold that it names if it names one.

`choose` and `cross_validate` compare only the stages, so a pruning outside the sequence may do better on your held-out rows. Even the whole tree may be outside it, since a branch that gains nothing in training is already gone at price 0.

Every call ends, even if the parents form a cycle. No losses are large enough to overflow a sum, and no call panics, except `collapse_price` if its node is negative or isn't below `node_count()`. Running out of memory isn't covered.

No call's running time is proved, not even that a deep tree avoids quadratic time. Just one step toward that is: when the build merges two branches' records of their collapses, it moves only the smaller.

The claims are in pruning.stet, by_share.stet, cross_validation.stet, laws.stet, core/fractions.stet, core/prices.stet, core/shares.stet and core/links.stet, and the terms that they use are defined there and in core/prunings.stet, core/trees.stet, core/matching.stet and core/estimates.stet.

## What's only tested
`stet test --scripts` checks these on examples or on random inputs.

- The stages are those of collapsing the weakest link, which is the branch that gains least for each extra leaf, again and again. The package finds them in one pass instead.
- A price, a share and each error print the right text.
- If you leave them out, a margin is 0, a denominator is 1 and an allowance is 1.
- The approximate `standard_error` is close to the exact one. No match or choice uses it.
- If a call has several reasons to fail, it gives the one that NOTES.md says.
- The calls are fast enough. test/large_trees.stet builds trees of up to a million nodes in six shapes, each numbered both ways, and fails if a build takes longer than 300 sorts of as many numbers, or if a `choose`, listing the stages' shares and giving one back, or asking for every node's `collapse_price` takes longer than 30. That catches quadratic time in those shapes, but not another factor of log n. test/large_folds.stet cross-validates balanced trees at both of the sizes above, with small numbers and with huge ones, and fails if that takes longer than 300 sorts of as many numbers as the folds have nodes.
- The examples on this page print what their comments say. test/importer.sh runs them.

The figures for memory were measured by hand, and are neither proved nor tested.
