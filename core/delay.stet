// Chooses how long to wait before each backup.

import ./latencies { Latencies, Percentile, SampleCount, Wait }

// A delay that follows a percentile of the last `window` latencies.
pub data Adaptive {
  percentile: Percentile,

  // The longest delay, which is also the delay until there are enough samples. It has no default
  // because it's essential: if a replica stops answering, the percentile can climb to the deadline,
  // and backups would stop just when they're needed.
  max_delay: Wait,
  window: SampleCount = 1000,

  // How many samples are enough. A full window always is.
  min_samples: SampleCount = 20,

  // The shortest delay. A replica that's slower than the delay plus its stand-in's reply loses its
  // trials, so make this as long as the slowest healthy replica may take.
  min_delay: Wait = 0s,
} where min_delay <= max_delay

pub type Delay = fixed(Wait) | adaptive(Adaptive)

// A Delay, with whatever it has learned.
pub type Pacer = fixed(Wait) | adaptive(Adaptive, Latencies)

pub fn Pacer.new(delay: Delay) -> Pacer {
  match delay {
    :fixed(wait) => :fixed(wait)
    :adaptive(options) => :adaptive(options, Latencies(options.window))
  }
}

pub fn Pacer.delay(self) -> Wait {
  match self {
    :fixed(wait) => wait
    :adaptive(options, samples) => {
      is_warm = samples.recent.size >= min(options.min_samples, options.window)
      if is_warm and samples.at(options.percentile) is some(latency) {
        max(min(latency, options.max_delay), options.min_delay)
      } else {
        options.max_delay
      }
    }
  }
}

pub fn Pacer.record(edit self, latency: Wait) {
  if edit self is :adaptive(_, samples) { samples.record(latency) }
}
