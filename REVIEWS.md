# Reviews

## 2027-01-07, at 406e293: no bug found
I called the package from a separate program that had added it by `stet add`.

- **Answers.** 16,300 random trees of up to 45 nodes matched an independent model that uses exact fractions: stages, collapse prices, `at`, both calls for shares, `choose` and `cross_validate`, whose standard errors agreed to 14 digits. They had shuffled numbering, only children, many ties, negative losses, and losses, rows and allowances at an Int's limits. Prices and shares were on each side of a boundary and exactly on it, up to an i128's limit.
- **Refusals.** Empty lists, cycles, second roots, unknown parents, and bad prices, shares, margins and folds were refused. A caller can't forge a price or a share, or change a sequence's stages.
- **Size.** A million nodes, in eight shapes with five patterns of loss each, took at most 0.9 s to build and about 0.1 s for any later call. The four shapes that I measured took at most 228 MB. Cross-validation with huge numbers took at most 1.2 s, from 2 folds of a million nodes to 100,000 folds of 7.

### For the owner to decide
These do what NOTES.md says, but could hurt a user.

1. **A root's loss of 0 or less** (the open question in NOTES.md). With parents -,0,0 and losses 0,-5,-5, even a share of 1000 gets the whole tree, with no warning, though a price of 10 prunes it. With losses -10,-20,-20, as log-likelihoods can be, every share above 0 is refused. `stage_shares` fails for both.
2. **Validation never sees a split that gains nothing in training.** With parents -,0,0, losses 10,5,5 and validation losses 100,0,0, `choose` returns the root, with a validation loss of 100, where the whole tree's is 0. This follows from the settled rule that prices aren't negative, but such splits are common where a loss counts wrong labels.

### Smaller things
- `Price(-1, -2)` is refused with "a price can't be negative", while `Share(-1, -2)` is refused for its denominator.
- An importer can't put a `Stage`, a `Pruning` or a `CrossValidation` in a string, only their fields.

## 2027-01-07, at 64a98b8: no bug found
This looked where the review above didn't, again from a separate importing program.

- **Trees grown from rows.** 240 sets of classification and regression trees, grown on synthetic data of 8 to 300 rows, with 2 to 10 folds or leave-one-out, matched an independent exact model on stages, collapsed nodes, shares, `choose` and the whole table of `cross_validate`.
- **Answers on larger trees.** So did 60 trees of 300 to 3,000 nodes, with up to 1,499 stages, many ties, and losses across an Int's range. The model finds the stages by intersecting the prunings' cost lines, and not by weakest links.
- **Other builds.** All 300 cases gave the same answers in the optimized, `--dev`, JavaScript and Wasm builds.
- **Shipping.** `stet release` and `stet publish` pass for the package, and `stet release` passes for a program that imports it. README.md is right about which of the two no-panic lines an importer can use. An importer can list all six errors in a `fails`, key a Map by `Price`, and share one sequence among tasks.
- **Size.** A million nodes whose prices come in seven orders, most of them chosen to slow a sort or a heap, took at most 0.7 s to build. Ten million nodes took 6.4 s and 2.1 GB. Building, cross-validating and refusing trees 20,000 times took no more memory than 100 times did.

### For the owner to decide
The two points above are still open, and there's one more.

1. **Cross-validation's memory grows as the stages times the folds.** README.md gives only its time. A main tree of 100,001 nodes and 50,001 stages, with 1,000 folds of just 101 nodes, took 6 s and 1.7 GB, even for a caller who wants only the choice. That's beyond the sizes that the ticket asked for, and most of it is the table that it asked for.

### Smaller things
- An importer can't ask which of two shares is smaller, since a `Share` has no `is_below`, as a `Price` has. Nor can it pass the stages to `json.encode`.
- The package has no LICENSE file, which `stet add` and `stet publish` both point out.
