import system { FakeLog, FakeStdout }

// The last fineness is a tie, 585.25.
test "the worksheet matches the working on paper" {
  var stdout = FakeStdout.new()
  code = with Console = edit stdout, Log = FakeLog.new() { main() }
  expect code == 0
  expect stdout.out.utf8_lossy().lines() == [
    "sample 0.5000 g, fineness 750.0 (exact)",
    "sample 0.5018 g, fineness 916.5 (rounded)",
    "sample 0.4000 g, fineness 585.2 (rounded)",
    "total 1.4018 g",
    "5 replicates, from 916.5 to 916.8",
    "mean 916.67 (exact)",
    "range 0.30 (exact)",
    "standard deviation 0.12 (rounded)",
  ]
}
