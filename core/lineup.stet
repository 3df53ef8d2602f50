// What a steered request knows of its alternatives, and all that it tells its hedger's Health. A
// request that isn't steered has no Lineup, and so never reads or changes a Health.

import ./health { Health, Policy }
import ./latencies { Wait }
import ./race { Attempt }
import ./sickness

// What an attempt's result is judged by: when it was launched, the delay that was read then, and
// the era that its name was in.
pub data Launch { time: MonotonicTime, delay: Wait, era: Size }

pub data Entrant { name: Text, launch: Launch? = none }

// There's an entrant for each alternative, at the same position.
pub data Lineup { policy: Policy, entrants: List<Entrant> }

pub fn Lineup.is_resting(self, health: Health, index: Size, now: MonotonicTime) -> Bool {
  @entrants.get(index) is some(entrant) and health.is_resting(entrant.name, now)
}

pub fn Lineup.launch(edit self, edit health: Health, index: Size, delay: Wait, now: MonotonicTime) {
  proved require index < @entrants.size

  edit entrant = @entrants[index]
  entrant.launch = Launch { time: now, delay, era: health.launch(entrant.name, @policy, now) }
}

// Takes in an attempt's failure.
pub fn Lineup.strike(self, edit health: Health, attempt: Attempt, now: MonotonicTime) {
  proved require attempt.index < @entrants.size

  entrant = @entrants[attempt.index]
  if entrant.launch is some(launch) { health.strike(entrant.name, @policy, launch.era, now) }
}

// Takes in the results of a request that's just been won or timed out, in launch order. An attempt
// that hasn't had its whole delay may be as quick as any, so it earns no strike. Every steered
// request ends here, so it's inline for speed.
pub inline fn Lineup.judge(
  self,
  edit health: Health,
  running: [Attempt],
  winner: Attempt?,
  deadline: MonotonicTime,
  now: MonotonicTime,
) {
  proved require every attempt in running { attempt.index < @entrants.size }

  claim every name: Text {
    sickness.standing(health, name)
      == sickness.after_results(old health, name, self, running, winner, deadline, now)
  }

  for attempt in running {
    entrant = @entrants[attempt.index]
    launch = entrant.launch else continue
    if winner == attempt {
      health.win(entrant.name, launch.era)
    } else if min(now, deadline) - launch.time >= launch.delay {
      health.strike(entrant.name, @policy, launch.era, now)
    }
  }
}
