import system { FakeLog, FakeStdout }

test "the demo finds the step that lost the total, corrects it, and gets the right mean" {
  var stdout = FakeStdout.new()
  code = with Console = edit stdout, Log = FakeLog.new() { main() }
  expect code == 0
  expect stdout.out.utf8_lossy().lines() == [
    "The mean should be 60, but the run ends with mean = 17, total = 70.",
    "Going back through the writes to total:",
    "  step 9: total goes from 0 to 70",
    "  step 7: total goes from 170 to 0",
    "A total shouldn't fall. Just before that, index = 2, score = 0, total = 170.",
    "Named step 6 \"before the bug\".",
    "Rewound to step 6, and corrected the total to 170.",
    "Now the run ends with mean = 60, total = 240.",
  ]
}
