fn recorded(window: SampleCount, milliseconds: [Int]) -> Latencies {
  var latencies = Latencies(window)
  for ms in milliseconds { latencies.record(ms * 1ms) }
  latencies
}

test "a percentile is the sample at the nearest rank" {
  latencies = recorded(10, [50, 15, 40, 20, 35])
  expect latencies.at(0.001) == 15ms
  expect latencies.at(40) == 20ms
  expect latencies.at(40.001) == 35ms
  expect latencies.at(100) == 50ms
}

test "no samples have no percentile" { expect recorded(10, []).at(50) is none }

test "the oldest sample is forgotten, and only one of several that are equal" {
  expect recorded(3, [900, 900, 1, 2]).at(100) == 900ms
  expect recorded(3, [900, 900, 1, 2, 3]).at(100) == 3ms
  expect recorded(1, [1, 2, 3]).at(1) == 3ms
}

type SmallWindow = u8 where 1 <= it <= 12

test "it agrees with counting the last samples" (
  window: SmallWindow,
  samples: List<u8>,
  percentile: Percentile,
) {
  latencies = recorded(window, samples.map(ms => Int(ms)))
  last = samples.last_items(window)
  high_enough =
    last.filter(ms => last.count(other => other <= ms) * 100_000 >= percentile.units * last.size)
  expect latencies.at(percentile) == high_enough.min().map(ms => Int(ms) * 1ms)
}
