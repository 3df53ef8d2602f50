// All that a poll or a report promises, put together from the rules in rules.stet and
// sickness.stet. A poll is a call with no report, so what a report adds is each use of one here.
// None of this is compiled.

import ./budget { Budget }
import ./delay { Pacer }
import ./health { Health }
import ./latencies { Wait }
import ./race { Attempt, Outcome, Race, Step }
import ./rules
import ./sickness

// A request and its hedger, on one side of a call.
pub spec data State { race: Race, budget: Budget, pacer: Pacer, delay: Wait, health: Health }

pub spec data Report { attempt: Attempt, outcome: Outcome }

pub spec fn holds(
  before: State,
  after: State,
  now: MonotonicTime,
  report: Report?,
  step: Step,
) -> Bool {
  winner = counted_as(:succeeded, report, before.race, now)
  failed = counted_as(:failed, report, before.race, now)
  unsent = counted_as(:unsent, report, before.race, now)
  ends_rightly(before, after, now, step, reported: report?.attempt, winner: winner)
    and launches_rightly(before, after, step, failed, unsent)
    and steers_rightly(before, after, step, failed, unsent)
}

// Returns the attempt if the report has that outcome and counts, which it does only while the
// attempt is running and before the deadline.
spec fn counted_as(outcome: Outcome, report: Report?, race: Race, now: MonotonicTime) -> Attempt? {
  given = try report
  is_counted = race.running.has(given.attempt) and max(race.now, now) < race.deadline
  if is_counted and given.outcome == outcome { given.attempt } else { none }
}

// What goes on running, what's canceled, and how the request ends.
spec fn ends_rightly(
  before: State,
  after: State,
  now: MonotonicTime,
  step: Step,
  reported: Attempt?,
  winner: Attempt?,
) -> Bool {
  rules.settles_once(before.race, after.race, step)
    and rules.first_success_wins(step, winner)
    and rules.cancels_the_rest(before.race, after.race, step, reported)
    and rules.keeps_launch_order(before.race, after.race, step, reported)
    and rules.ends_in_time(before.race, after.race, after.budget, step, now)
}

// When an attempt is launched, what it costs, and what the delay learns from it.
spec fn launches_rightly(
  before: State,
  after: State,
  step: Step,
  failed: Attempt?,
  unsent: Attempt?,
) -> Bool {
  withdrawn = failed else unsent
  refunded = if unsent is some(attempt) and rules.is_first(attempt) { none } else { unsent }
  is_first_withdrawn = withdrawn is some(attempt) and rules.is_first(attempt)
  is_timed = rules.is_first_running(before.race) and not is_first_withdrawn
  rules.launches_untried(before.race, after.race, step)
    and rules.marks_first(before.race, step)
    and rules.launches_when_due(
      before.race, after.race, before.budget, step, before.delay, withdrawn, refunded,
    )
    and rules.sleeps_by_age(before.race, after.race, step)
    and rules.pays_for_launch(
      before.budget,
      after.budget,
      step,
      before.race.launched == 0,
      refunded,
    )
    and rules.remembers_peaks(before.budget, after.budget, refunded)
    and rules.samples_first_attempt(before.pacer, after.pacer, is_timed, after.race, step)
}

// Which alternative is launched, and what becomes of each name.
spec fn steers_rightly(
  before: State,
  after: State,
  step: Step,
  failed: Attempt?,
  unsent: Attempt?,
) -> Bool {
  sickness.chooses_earliest(before.health, before.race, after.race, step, failed)
    and sickness.keeps_standings(before.health, after.health, before.race, after.race, step, failed)
    and sickness.notes_launch(after.health, before.race, after.race, step, before.delay)
    and if unsent is not none { sickness.judges_nobody(before.health, after.health) }
}
