// The rules on strikes, rests and choosing that the hedger's calls claim to keep. None of this is
// compiled.

import ./health { Health, Policy, Sick }
import ./latencies { Wait }
import ./lineup { Lineup }
import ./race { Attempt, Race, Step }

// What's known of one name. It's sick if it has a rest's end. `era` counts the times that it
// has fallen sick or recovered.
pub spec data Standing { strikes: Int, rest_end: MonotonicTime?, era: Int }

pub spec fn standing(health: Health, name: Str) -> Standing {
  record = health.records.get(name) else return Standing { strikes: 0, rest_end: none, era: 0 }
  match record.condition {
    :well(strikes) => Standing { strikes, rest_end: none, era: record.era }
    :sick(rest_end) => Standing { strikes: 0, rest_end, era: record.era }
  }
}

// A rest is over at exactly its end.
pub spec fn is_resting(name: Standing, now: MonotonicTime) -> Bool {
  name.rest_end is some(rest_end) and rest_end > now
}

// A strike counts against a name that's well, and hasn't changed since the attempt's launch. At the
// limit, the name is sick and rests from now.
pub spec fn after_strike(
  name: Standing,
  policy: Policy,
  launch_era: Int,
  now: MonotonicTime,
) -> Standing {
  if name.era != launch_era or name.rest_end is not none { return name }
  if name.strikes + 1 >= policy.strike_limit {
    Standing { strikes: 0, rest_end: now + policy.rest, era: name.era + 1 }
  } else {
    Standing { ..name, strikes: name.strikes + 1 }
  }
}

// A win takes one strike from a well name that has any, and leaves a sick one well with none,
// unless the name has changed since the attempt's launch.
pub spec fn after_win(name: Standing, launch_era: Int) -> Standing {
  if name.era != launch_era { return name }
  if name.rest_end is none {
    return Standing { ..name, strikes: max(name.strikes - 1, 0) }
  }

  Standing { strikes: 0, rest_end: none, era: name.era + 1 }
}

// Launching a sick name whose rest is over starts a new one.
pub spec fn after_launch(name: Standing, policy: Policy, now: MonotonicTime) -> Standing {
  if name.rest_end is none or is_resting(name, now) { return name }
  Standing { ..name, rest_end: now + policy.rest }
}

// A name's standing once the attempts that were running at a win or a timeout have been taken in
// order. The winner wins, and each other earns a strike if it ran for its delay before the
// deadline.
pub spec fn after_results(
  health: Health,
  name: Str,
  lineup: Lineup,
  running: [Attempt],
  winner: Attempt?,
  deadline: MonotonicTime,
  now: MonotonicTime,
) -> Standing {
  spec before = standing(health, name)

  // A name that's sick stays just as it is, unless it recovers.
  claim result.era >= before.era
  claim if before.rest_end is not none and result.era == before.era { result == before }

  last = running.last() else return standing(health, name)
  so_far = after_results(health, name, lineup, running[..running.size - 1], winner, deadline, now)
  entrant = lineup.entrants.get(last.index) else return so_far
  launch = entrant.launch else return so_far
  if entrant.name != name { return so_far }
  if winner == last { return after_win(so_far, launch.era) }
  if min(now, deadline) - launch.time < launch.delay { return so_far }
  after_strike(so_far, lineup.policy, launch.era, now)
}

// The list has just the sick names, each with its rest's end, in order and with no repeats.
pub spec fn lists_the_sick(health: Health, list: [Sick]) -> Bool {
  (every sick: Sick {
    list.has(sick) == (standing(health, sick.name).rest_end == sick.rest_end)
  })
    and every i in 0..list.size {
      every j in 0..i { list[j].name < list[i].name }
    }
}

// A name's standing once a call's failure, if it has one, has earned its strike.
pub spec fn after_failure(
  health: Health,
  name: Str,
  lineup: Lineup,
  failed: Attempt?,
  now: MonotonicTime,
) -> Standing {
  if failed is some(attempt)
      and lineup.entrants.get(attempt.index) is some(entrant)
      and entrant.name == name
      and entrant.launch is some(launch) {
    after_strike(standing(health, name), lineup.policy, launch.era, now)
  } else {
    standing(health, name)
  }
}

// All that a call does to any name. `failed` is the running attempt whose failure it reports before
// the deadline, if there is one.
pub spec fn keeps_standings(
  earlier: Health,
  later: Health,
  before: Race,
  after: Race,
  step: Step,
  failed: Attempt?,
) -> Bool {
  lineup = before.lineup else return identical(later, earlier)
  every name: Text {
    struck = after_failure(earlier, name, lineup, failed, after.now)
    standing(later, name) == match step.next {
      :settled(:won(winner)) =>
        after_results(earlier, name, lineup, before.running, winner, before.deadline, after.now)
      :settled(:timed_out) =>
        after_results(earlier, name, lineup, before.running, none, before.deadline, after.now)
      else => if step.launch is some(attempt) and name_at(lineup, attempt.index) == name {
        after_launch(struck, lineup.policy, after.now)
      } else {
        struck
      }
    }
  }
}

// No replica is blamed or cleared by a call that only says that an attempt was never sent.
pub spec fn judges_nobody(earlier: Health, later: Health) -> Bool {
  every name: Text {
    was = standing(earlier, name)
    stands = standing(later, name)
    stands.strikes == was.strikes and stands.era == was.era
  }
}

pub spec fn name_at(lineup: Lineup, index: Size) -> Text? {
  if lineup.entrants.get(index) is some(entrant) { entrant.name } else { none }
}

// Whether an alternative is resting when a call comes to choose.
pub spec fn rests_at(
  health: Health,
  race: Race,
  index: Size,
  failed: Attempt?,
  now: MonotonicTime,
) -> Bool {
  race.lineup is some(lineup)
    and lineup.entrants.get(index) is some(entrant)
    and is_resting(after_failure(health, entrant.name, lineup, failed, now), now)
}

// A launch takes the earliest untried alternative that isn't resting, or the earliest if all are.
pub spec fn chooses_earliest(
  health: Health,
  before: Race,
  after: Race,
  step: Step,
  failed: Attempt?,
) -> Bool {
  attempt = step.launch else return true
  every index: Size {
    if before.untried.has(index) {
      is_passable = rests_at(health, before, index, failed, after.now)
      if rests_at(health, before, attempt.index, failed, after.now) {
        is_passable and attempt.index <= index
      } else {
        is_passable or attempt.index <= index
      }
    }
  }
}

// An attempt is judged by its launch's time and delay, and the era that its name was in then.
// Those are never altered afterward, and nor are the names or the policy.
pub spec fn notes_launch(
  health: Health,
  before: Race,
  after: Race,
  step: Step,
  delay: Wait,
) -> Bool {
  earlier = before.lineup else return after.lineup is none
  later = after.lineup else return false
  later.policy == earlier.policy
    and later.entrants.size == earlier.entrants.size
    and every index, entrant in later.entrants {
      if step.launch is some(attempt) and attempt.index == index {
        entrant.name == earlier.entrants[index].name
          and entrant.launch is some(launch)
          and launch.time == after.now
          and launch.delay == delay
          and launch.era == standing(health, entrant.name).era
      } else {
        entrant == earlier.entrants[index]
      }
    }
}
