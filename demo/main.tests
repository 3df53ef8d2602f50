import sim
import system { FakeLog, FakeStdout }

test "the demo shows backups cutting the tail, and steering saving reads" {
  sim.set_max_delay(0ms)
  var stdout = FakeStdout.new()
  code = with Console = edit stdout, Log = FakeLog.new() { main() }
  expect code == 0
  printed = stdout.out.utf8_lossy()
  tails = printed.lines().filter_map(
    line => line.cut_text("99th percentile ").1
      .map(rest => rest.trim_suffix(" ms").to_int() else panic("not a number"))
  )
  expect tails.size == 2 and tails[0] == 200 and tails[1] < 70

  failures = printed.lines()
    .filter(line => line.ends_with(" of 3000 reads failed"))
    .filter_map(
      line => line.cut_text(": ").1.map(rest => rest.cut(' ').0.to_int() else panic("not a number"))
    )

  // The clients all start at once, so up to 34 reads go to east before its first reply.
  expect failures.size == 2 and failures[0] > 750 and failures[1] <= 34
  expect printed.count(" is sick") == 1 and printed.contains("  east is sick")
}
