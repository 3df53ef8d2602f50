// All that a poll or a report promises, put together by subject from the rules in rules.stet and
// sickness.stet. A poll is a call with no report, so what a report adds is each use of one here.
// None of this is compiled.
//
// The hedger claims the subjects one by one, since a single function for all of them takes several
// times as long to prove.

import ./budget { Budget }
import ./delay { Pacer }
import ./health { Health }
import ./latencies { Wait }
import ./race { Attempt, Outcome, Race, Step }
import ./rules
import ./sickness

// A request and its hedger, on one side of a call.
pub spec data State { race: Race, budget: Budget, pacer: Pacer, delay: Wait, health: Health }

pub spec data Report { attempt: Attempt, outcome: Outcome }

pub spec data Call { before: State, now: MonotonicTime, report: Report? }

// Returns the reported attempt if it has that outcome and the report counts, which it does only
// while the attempt is running and before the deadline.
spec fn Call.counts_as(self, outcome: Outcome) -> Attempt? {
  report = try @report
  race = @before.race
  is_counted = race.running.has(report.attempt) and max(race.now, @now) < race.deadline
  if is_counted and report.outcome == outcome { report.attempt } else { none }
}

spec fn Call.withdrawn(self) -> Attempt? { @counts_as(:failed) else @counts_as(:unsent) }

spec fn Call.refunded(self) -> Attempt? {
  attempt = try @counts_as(:unsent)
  if rules.is_first(attempt) { none } else { attempt }
}

// What goes on running, what's canceled, and how the request ends.
pub spec fn Call.ends_rightly(self, after: State, step: Step) -> Bool {
  rules.settles_once(@before.race, after.race, step)
    and rules.first_success_wins(step, winner: @counts_as(:succeeded))
    and rules.cancels_the_rest(@before.race, after.race, step, @report?.attempt)
    and rules.keeps_launch_order(@before.race, after.race, step, @report?.attempt)
    and rules.ends_in_time(@before.race, after.race, after.budget, step, @now)
}

// When an attempt is launched, and what it costs.
pub spec fn Call.launches_rightly(self, after: State, step: Step) -> Bool {
  State { race, budget, delay, .. } = @before
  rules.launches_untried(race, after.race, step)
    and rules.marks_first(race, step)
    and rules.launches_when_due(race, after.race, budget, step, delay, @withdrawn(), @refunded())
    and rules.sleeps_by_age(race, after.race, step)
    and rules.pays_for_launch(budget, after.budget, step, race.launched == 0, @refunded())
    and rules.remembers_peaks(budget, after.budget, @refunded())
}

// What an adaptive delay learns.
pub spec fn Call.learns_rightly(self, after: State, step: Step) -> Bool {
  is_first_withdrawn = @withdrawn() is some(attempt) and rules.is_first(attempt)
  is_timed = rules.is_first_running(@before.race) and not is_first_withdrawn
  rules.samples_first_attempt(@before.pacer, after.pacer, is_timed, after.race, step)
}

// Which alternative is launched, and what becomes of each name.
pub spec fn Call.steers_rightly(self, after: State, step: Step) -> Bool {
  State { race, health, delay, .. } = @before
  failed = @counts_as(:failed)
  sickness.chooses_earliest(health, race, after.race, step, failed)
    and sickness.keeps_standings(health, after.health, race, after.race, step, failed)
    and sickness.notes_launch(after.health, race, after.race, step, delay)
    and if @counts_as(:unsent) is not none { sickness.judges_nobody(health, after.health) }
}
