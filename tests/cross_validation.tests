import pruning { Allowance, CrossValidation, CrossValidationError, Fold, Node, Sequence }
import random
import ./one_standard_error { PlainFold }
import ./samples { Losses, fold, random_losses, random_tree, seven_nodes, three_folds, tree_of }

// Its stages start at 0 and at `gain`.
fn stump(gain: Int) -> List<Node> { tree_of([none, 0, 0], [gain, 0, 0]) }

fn two_stumps() -> List<Fold> {
  [fold(stump(5), 10, 10, [6, 1, 2]), fold(stump(5), 10, 10, [8, 3, 4])]
}

// Each line has a stage's matches, fold losses, total and standard error.
fn lines(found: CrossValidation) -> List<Text> {
  found.scores.map(score => {
    "{score.matches}; {score.fold_losses}; {score.total}; {score.standard_error.to_fixed(6)}"
  })
}

test "each stage gets its matches, their losses, the total and its standard error" {
  expect lines(Sequence(seven_nodes()).cross_validate(90, three_folds())) == [
    "[0, 0, 0]; [15, 11, 18]; 44; 6.082763",  // √37
    "[1, 0, 0]; [14, 11, 18]; 43; 6.082763",
    "[2, 1, 0]; [15, 14, 18]; 47; 3.605551",  // √13
    "[3, 2, 1]; [22, 20, 21]; 63; 1.732051",  // √3
  ]
}

test "a fold's portion of the total goes by the rows that it held out" {
  folds = [fold(stump(5), 30, 10, [4, 1, 2]), fold(stump(5), 10, 30, [9, 4, 5])]
  found = Sequence(stump(10)).cross_validate(40, folds)
  expect lines(found) == ["[0, 0]; [3, 9]; 12; 0.000000", "[1, 1]; [4, 9]; 13; 1.500000"]

  // It's the best stage's standard error that counts.
  expect Sequence(stump(10)).cross_validate(40, folds, Allowance { numerator: 1000 }).stage == 0
}

test "on a boundary, the match is the smaller tree" {
  sequence = Sequence(tree_of([none, 0, 0, 1, 1], [10, 2, 0, 0, 0]))
  folds = [fold(stump(2), 10, 10, [5, 1, 1]), fold(stump(3), 10, 10, [5, 1, 1])]
  expect lines(sequence.cross_validate(20, folds))[1] == "[1, 0]; [5, 2]; 7; 3.000000"
}

test "a hair below a boundary, the match is the larger tree" {
  m = 1_000_000_000_000_000_000
  sequence = Sequence(tree_of([none, 0, 0, 1, 1], [2 * m, m - 1, 0, 0, 0]))
  folds = [fold(stump(m / 2), 1, 1, [5, 1, 1]), fold(stump(m / 2 - 1), 1, 1, [5, 1, 1])]
  expect sequence.cross_validate(2, folds).scores[1].matches == [0, 1]
}

test "a tree with one stage matches each fold's last" {
  found = Sequence(tree_of([none], [5])).cross_validate(20, two_stumps())
  expect lines(found) == ["[1, 1]; [6, 8]; 14; 2.000000"]
  expect found.stage == 0 and found.pruning.leaves == [0]
}

fn choice(found: CrossValidation) -> Text {
  "best {found.best}, stage {found.stage}, leaves {found.pruning.leaves}, total {found.total}"
}

test "the choice is the smallest stage within the allowance, which is 1 if none is given" {
  sequence = Sequence(seven_nodes())
  expect choice(sequence.cross_validate(90, three_folds()))
    == "best 1, stage 2, leaves [1, 2], total 47"

  allowance = Allowance { numerator: each(0, 1), denominator: 2 }
  expect choice(sequence.cross_validate(90, three_folds(), allowance))
    == "best 1, stage 1, leaves [1, 5, 6], total 43"
}

test "exactly one standard error above the best is within" {
  sequence = Sequence(stump(10))
  found = sequence.cross_validate(20, two_stumps())
  expect lines(found) == ["[0, 0]; [3, 7]; 10; 4.000000", "[1, 1]; [6, 8]; 14; 2.000000"]
  expect found.stage == 1

  allowance = Allowance { numerator: 999_999, denominator: 1_000_000 }
  expect sequence.cross_validate(20, two_stumps(), allowance).stage == 0
}

test "a total that's 1 beyond a huge standard error is outside" {
  // Stage 0 has losses of 0 and m, so its total and its standard error are both m.
  m = each(4, 1 << 61)
  over = each(0, 1)
  rows = each(1, Int.max_value())
  folds = [fold(stump(5), rows, rows, [m, 0, 0]), fold(stump(5), rows, rows, [m + over, m, 0])]
  sequence = Sequence(stump(10))
  expect sequence.cross_validate(rows, folds).stage == 1 - over

  most = Int.max_value()
  expect sequence.cross_validate(rows, folds, Allowance {
    numerator: most,
    denominator: most,
  }).stage == 1 - over

  expect sequence.cross_validate(rows, folds, Allowance {
    numerator: most - 1,
    denominator: most,
  }).stage == 0
}

test "if totals tie, the best is the smallest of them" {
  same = fold(seven_nodes(), 90, 30, [20, 5, 5, 2, 3, 2, 3])
  found = Sequence(seven_nodes()).cross_validate(90, [same, same])
  expect found.scores.map(score => "{score.total}") == ["20", "20", "20", "40"]
  expect found.scores.all(score => score.standard_error == 0.0)
  expect choice(found) == "best 2, stage 2, leaves [1, 2], total 20"
}

test "the choice may lie beyond stages that are outside the allowance" {
  folds = [
    fold(seven_nodes(), 90, 30, [6, 50, 50, 1, 1, 1, 1]),
    fold(seven_nodes(), 90, 30, [10, 50, 50, 2, 2, 2, 2]),
  ]

  found = Sequence(seven_nodes()).cross_validate(90, folds)
  expect found.scores.map(score => "{score.total}") == ["12", "106", "200", "16"]
  expect choice(found) == "best 0, stage 3, leaves [0], total 16"
}

test "the sequences may end below the root" {
  nodes = tree_of([none, 0, 1, 1], [20, 12, 4, 2])
  folds = [fold(nodes, 10, 10, [0, 6, 1, 2]), fold(nodes, 10, 10, [0, 8, 3, 4])]
  found = Sequence(nodes).cross_validate(20, folds)
  expect lines(found) == ["[0, 0]; [3, 7]; 10; 4.000000", "[1, 1]; [6, 8]; 14; 2.000000"]
  expect choice(found) == "best 0, stage 1, leaves [1], total 14"
}

test "a total may be too large for an Int" {
  huge = fold(stump(10), 1, 1, List.filled(3, Int.max_value()))
  found = Sequence(stump(10)).cross_validate(2, [huge, huge])
  expect found.scores.map(score => "{score.total}")
    == ["36893488147419103228", "18446744073709551614"]
  expect found.scores.all(score => score.standard_error == 0.0)
  expect found.best == 1 and found.stage == 1
}

test "too few folds or rows are refused" {
  sequence = Sequence(seven_nodes())
  expect sequence.cross_validate(90, three_folds()[..each(0, 1)]) fails :too_few_folds
  expect sequence.cross_validate(each(0, Int.min_value()), three_folds()) fails :no_main_rows
}

test "a fold that's at fault is named" {
  sequence = Sequence(seven_nodes())
  at = Size(each(0..3))
  rows = each(0, -1)
  var folds = three_folds()
  folds[at].held_out_losses = List.filled(each(0, 2, 8), 1)
  expect sequence.cross_validate(90, folds) fails :not_one_loss_per_node(at)
  folds[at].held_out_rows = rows
  expect sequence.cross_validate(90, folds) fails :no_held_out_rows(at)
  folds[at].training_rows = rows
  expect sequence.cross_validate(90, folds) fails :no_training_rows(at)
}

test "one fault is enough, and the first fold that has one is named" {
  sequence = Sequence(seven_nodes())
  var folds = three_folds()
  folds[2].held_out_rows = 0
  expect sequence.cross_validate(90, folds) fails :no_held_out_rows(2)
  folds = three_folds()
  folds[1].held_out_losses = [20, 9, 5, 3, 3, 1, 1]
  expect sequence.cross_validate(90, folds) fails :not_one_loss_per_node(1)
  folds[2].training_rows = 0
  expect sequence.cross_validate(90, folds) fails :not_one_loss_per_node(1)
}

test "of several faults, the one in the earliest argument is given" {
  sequence = Sequence(seven_nodes())
  negative = Allowance { numerator: -1 }
  expect sequence.cross_validate(0, [], negative) fails :no_main_rows
  expect sequence.cross_validate(90, [], negative) fails :too_few_folds

  root = tree_of([none], [5])
  folds = [fold(root, 1, 1, [5]), fold(root, 1, 0, [5])]
  over_zero = Allowance { numerator: -1, denominator: 0 }
  expect sequence.cross_validate(2, folds, over_zero) fails :no_held_out_rows(1)
}

fn message(error: CrossValidationError) -> Text { "{error}" }

test message {
  :too_few_folds            => "cross-validation needs at least two folds"
  :no_main_rows             => "the main tree has to be grown on at least one row"
  :no_training_rows(0)      => "the tree of fold 0 has to be grown on at least one row"
  :no_held_out_rows(2)      => "fold 2 has to hold out at least one row"
  :not_one_loss_per_node(1) => "fold 1 has to have one held-out loss for each node"
}

// Small counts make ties and boundaries common, and huge ones make the products wide.
fn random_count(edit rng: random.Rng, is_huge: Bool) -> Int {
  if is_huge { Int.max_value() / (1 + rng.below(3)) - rng.below(2) } else { 1 + rng.below(3) }
}

fn random_folds(
  edit rng: random.Rng,
  kind: Losses,
  held_out: Losses,
  is_huge: Bool,
) -> List<PlainFold> {
  var folds = List<PlainFold>()
  for _ in 0..2 + rng.below(4) {
    nodes = random_tree(edit rng, 16, kind)
    training_rows = random_count(edit rng, is_huge)
    held_out_rows = random_count(edit rng, is_huge)
    losses = random_losses(edit rng, nodes.size, held_out)
    folds.push(PlainFold { nodes, training_rows, held_out_rows, losses })
  }

  folds
}

fn build_fold(plain: PlainFold) -> Fold {
  fold(plain.nodes, plain.training_rows, plain.held_out_rows, plain.losses)
}

test "the table and the choice are the model's, in any order of the folds" (
  seed: Int,
  kind: Losses,
  held_out: Losses,
  is_huge: Bool,
) {
  var rng = random.new(seed)
  nodes = random_tree(edit rng, 24, kind)
  rows = random_count(edit rng, is_huge)
  var folds = random_folds(edit rng, kind, held_out, is_huge)
  allowance = Allowance {
    numerator: random_count(edit rng, is_huge) - 1,
    denominator: random_count(edit rng, is_huge),
  }

  expected = one_standard_error.cross_validate(nodes, rows, folds, allowance)
  sequence = Sequence(nodes)
  found = sequence.cross_validate(rows, folds.map(build_fold), allowance)
  expect found.scores.size == expected.scores.size
  for at, plain in expected.scores {
    score = found.scores[at]
    expect score.matches == plain.matches and score.fold_losses == plain.losses
    expect score.total.to_i128() == plain.total
    squared =
      plain.squared_error.top.divide_to_float(plain.squared_error.bottom) else panic("it fits")
    expect (score.standard_error - squared.sqrt()).abs() <= 1e-15 * squared.sqrt()
  }

  expect found.best == expected.best and found.stage == expected.stage
  expect found.pruning.leaves == expected.leaves
  expect found.total.to_i128() == expected.scores[expected.stage].total

  rng.shuffle(edit folds)
  shuffled = sequence.cross_validate(rows, folds.map(build_fold), allowance)
  expect shuffled.best == expected.best and shuffled.stage == expected.stage
}
