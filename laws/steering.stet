// Laws on steering: when a name falls sick, how often it's tried then, and what sickness can't
// change.

import ../core/health { Health, Policy }
import ../core/race { Race }
import ../core/sickness
import ../hedge { Attempt, Delay, Hedger, Outcome, Request, Share, Steering, Step }
import ./calls { Call, make_call }

spec fn follows(request: Request<Int>, steering: Steering<Int>?) -> Bool {
  chosen = steering else return request.race.lineup is none
  request.race.lineup?.policy == Policy { strike_limit: chosen.strike_limit, rest: chosen.rest }
}

// Whatever is called, a hedger's requests are steered by the settings that its user chose.
pub fn requests_keep_the_settings(
  delay: Delay,
  share: Share,
  burst: u32,
  steering: Steering<Int>?,
  calls: [Call],
) -> List<Request<Int>> {
  claim every request in result { follows(request, steering) }

  var hedger = Hedger<Int>(delay, share, burst, steering), requests = List<Request<Int>>()
  for call in calls {
    invariant every request in requests { follows(request, steering) }

    _ = make_call(edit hedger, edit requests, call)
  }

  requests
}

// All that a hedger ever tells its Health. A Size is the era that the attempt was launched in.
pub type News = launch(Text, MonotonicTime) | strike(Text, Size, MonotonicTime) | win(Text, Size)

// Starts with a name that's new or has just recovered, and takes in news of any names until that
// one falls sick. Returns its counted results, as 1 for a strike and -1 for a win.
pub fn falls_sick_at_the_limit(
  edit health: Health,
  policy: Policy,
  name: Str,
  news: [News],
) -> List<Int> {
  require health.record(name).condition == :well(0)

  // It's sick exactly if its strikes outnumber its wins by the limit in some latest stretch, and no
  // earlier stretch got that far. So neither a few wins nor a good past can hide a bad replica.
  claim (sickness.standing(health, name).rest_end is not none)
    == any from in 0..result.size { result[from..].sum() >= policy.strike_limit }
  claim every to in 0..result.size {
    every from in 0..to { result[from..to].sum() < policy.strike_limit }
  }

  era = health.record(name).era
  var results = List<Int>()
  spec var worst = 0  // Where the stretch that its strikes come from begins.
  for item in news {
    invariant sickness.standing(health, name).era == era
      and sickness.standing(health, name).rest_end is none
    invariant sickness.standing(health, name).strikes < policy.strike_limit
    invariant 0 <= worst <= results.size
      and results[worst..].sum() == sickness.standing(health, name).strikes
    invariant every from in 0..results.size {
      results[from..].sum() <= sickness.standing(health, name).strikes
    }

    invariant every to in 0..results.size {
      every from in 0..to { results[from..to].sum() < policy.strike_limit }
    }

    match item {
      :launch(whose, now) => { _ = health.launch(whose, policy, now) }
      :strike(whose, launched_in, now) => {
        health.strike(whose, policy, launched_in, now)
        if whose == name and launched_in == era { results.push(1) }
      }
      :win(whose, launched_in) => {
        health.win(whose, launched_in)
        if whose == name and launched_in == era { results.push(-1) }
      }
    }

    :well(strikes) = health.record(name).condition else {
      prove worst < results.size and results[worst..].sum() >= policy.strike_limit
      return results
    }

    spec worst = if strikes == 0 { results.size } else { worst }
  }

  results
}

// `requests_keep_the_settings` shows that this is always true.
spec fn has_its_policy(hedger: Hedger<Int>, request: Request<Int>) -> Bool {
  if request.race.hedger == hedger.tag { follows(request, hedger.steering) }
}

fn has_well_untried(hedger: Hedger<Int>, race: Race) -> Bool {
  lineup = race.lineup else return false
  any index in 0..lineup.entrants.size {
    race.untried.has(index)
      and hedger.health.record(lineup.entrants[index].name).condition is :well(_)
  }
}

// Makes calls on any requests for as long as a name stays sick. Returns the times at which it was
// launched while its request had a well alternative left untried.
pub fn trials_are_a_rest_apart(
  edit hedger: Hedger<Int>,
  edit requests: List<Request<Int>>,
  name: Str,
  calls: [Call],
) -> List<MonotonicTime> {
  proved require every request in requests { has_its_policy(hedger, request) }
  spec before = sickness.standing(old hedger.health, name)

  // None is before the end of the rest that it began with, and each is a whole rest after the last.
  claim if before.rest_end is some(rest_end) and (old hedger).steering is some(chosen) {
    every i in 0..result.size {
      result[i] >= if i == 0 { rest_end } else { result[i - 1] + chosen.rest }
    }
  }

  era = hedger.health.record(name).era
  var times = List<MonotonicTime>()
  for call in calls {
    invariant every request in requests { has_its_policy(hedger, request) }
    invariant sickness.standing(hedger.health, name).era == era
    invariant if before.rest_end is some(rest_end) and (old hedger).steering is some(chosen) {
      sickness.standing(hedger.health, name).rest_end is some(latest)
        and latest >= (if times.last() is some(last) { last + chosen.rest } else { rest_end })
        and every i in 0..times.size {
          times[i] >= if i == 0 { rest_end } else { times[i - 1] + chosen.rest }
        }
    }

    step = make_call(edit hedger, edit requests, call)
    if hedger.health.record(name).era != era { return times }
    if call is :poll(which, _) | :report(which, _, _, _)
        and step?.launch is some(attempt)
        and requests.get(which) is some(request)
        and request.race.lineup is some(lineup)
        and lineup.entrants.get(attempt.index) is some(entrant)
        and entrant.name == name
        and has_well_untried(hedger, request.race) {
      times.push(request.race.now)
    }
  }

  times
}

// Gives the same call to twin requests, whose hedgers may differ in any name's health. It's a
// report if there's a reply, and otherwise a poll.
pub fn sickness_changes_only_the_choice(
  edit hedger: Hedger<Int>,
  edit request: Request<Int>,
  edit twin_hedger: Hedger<Int>,
  edit twin_request: Request<Int>,
  reply: (Attempt, Outcome)?,
  now: MonotonicTime,
) -> (Step, Step) {
  proved require identical(request, twin_request) and identical(hedger.budget, twin_hedger.budget)
  require hedger.delay() == twin_hedger.delay()
  require request.race.hedger == hedger.tag and request.race.hedger == twin_hedger.tag
  require if reply is some((attempt, _)) { request.race.has_launched(attempt) }

  // Sickness never changes whether something is launched, when to call, the ending or the cost.
  claim succeeds and (result.0.launch is none) == (result.1.launch is none)
  claim succeeds and result.0.next == result.1.next
  claim identical(hedger.budget, twin_hedger.budget)

  (attempt, outcome) =
    reply else return (hedger.poll(edit request, now), twin_hedger.poll(edit twin_request, now))

  (
    hedger.report(edit request, attempt, outcome, now),
    twin_hedger.report(edit twin_request, attempt, outcome, now),
  )
}
