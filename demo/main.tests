import system { FakeLog, FakeStdout }

test "the demo lists the stages, and validation drops the two splits that overfit" {
  var stdout = FakeStdout.new()
  code = with Console = edit stdout, Log = FakeLog.new() { main() }
  expect code == 0
  expect stdout.out.utf8_lossy() == """
    price  leaves  loss  validation  collapses
        0       7    13          14
        1       5    15          10  white spores, foul
     13/2       3    28          14  no smell
       12       2    40          21  smells
       50       1    90          47  any mushroom

    At a price of 7: no smell, of almond, foul
    Within 0 of the best validation loss: white spores, brown spores, green spores, of almond, foul
    Within 12 of the best validation loss: no smell, smells

    """
}
