// Exact percentiles of the most recent latencies.

pub type Wait = Duration where it >= 0s

// Such as 95 or 99.9.
pub type Percentile = Decimal(3) where 0 < it <= 100

// A Percentile of 100, in thousandths.
const hundred = 100_000

pub type SampleCount = u32 where it >= 1

// `recent` has the oldest sample first, and `ascending` has the same samples in order of length.
pub type Latencies {
  pub readonly window: SampleCount,
  pub readonly recent: Deque<Wait> = Deque(),
  ascending: List<Wait> = [],
}
  claim @recent.size <= @window and @ascending.size == @recent.size
  claim is_permutation(@ascending, @recent.items())
  claim every i in 0..@ascending.size {
    every j in 0..i { @ascending[j] <= @ascending[i] }
  }

pub fn Latencies.new(window: SampleCount) -> Latencies { Latencies { window } }

// Adds a sample, and forgets the oldest one if the window is full.
pub fn Latencies.record(edit self, latency: Wait) {
  spec all = old @recent.items() + [latency]

  claim @recent.items() == all[max(0, all.size - @window)..]

  if @recent.size == @window and @recent.pop_front() is some(oldest) {
    @ascending.remove(@ascending.partition_point(sample => sample < oldest))
  }

  @recent.push_back(latency)
  @ascending.insert(@ascending.partition_point(sample => sample < latency), latency)
}

// Returns the shortest sample that at least that percentage of the samples don't exceed (the
// "nearest rank"), or none if there are no samples.
pub fn Latencies.at(self, percentile: Percentile) -> Wait? {
  spec everything = Percentile(100).units

  claim (result is none) == @recent.is_empty()
  claim if result is some(latency) {
    @recent.items().count(sample => sample <= latency) * everything
        >= percentile.units * @recent.size
      and @recent.items().count(sample => sample < latency) * everything
        < percentile.units * @recent.size
  }

  if @ascending.is_empty() { return none }
  rank = (percentile.units * @ascending.size).ceil_div(hundred)
  @ascending[rank - 1]
}
