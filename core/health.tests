import ../test/runs { at }

fn limit(strike_limit: StrikeLimit, rest: Rest = 1s) -> Policy { Policy { strike_limit, rest } }

// Launches an attempt that fails at once.
fn Health.fail_at(edit self, name: Str, policy: Policy, ms: Int) {
  era = @launch(name, policy, at(ms))
  @strike(name, policy, era, at(ms))
}

test "a name falls sick at the limit, and rests from then until exactly the rest's end" {
  policy = limit(3)
  var health = Health()
  for ms in [1, 2, 3] {
    expect health.sick().is_empty() and not health.is_resting("a", at(ms))
    health.fail_at("a", policy, ms)
  }

  expect health.sick() == [Sick { name: "a", rest_end: at(1003) }]
  expect health.is_resting("a", at(1003) - 1us) and not health.is_resting("a", at(1003))
  expect not health.is_resting("b", at(3))
}

test "a win takes a strike from a name, and attempts that are under way still count" {
  policy = limit(2)
  var health = Health()
  era = health.launch("a", policy, at(0))
  health.fail_at("a", policy, 1)
  health.win("a", era)
  health.strike("a", policy, era, at(2))
  expect health.sick().is_empty()
  health.strike("a", policy, era, at(3))
  expect health.sick() == [Sick { name: "a", rest_end: at(1003) }]
}

test "only a trial moves a sick name's rest, and only a win makes it well" {
  policy = limit(2)
  var health = Health()
  for ms in [0, 0, 999] { health.fail_at("a", policy, ms) }
  expect health.sick() == [Sick { name: "a", rest_end: at(1000) }]

  trial = health.launch("a", policy, at(1500))
  health.strike("a", policy, trial, at(1600))
  expect health.sick() == [Sick { name: "a", rest_end: at(2500) }]

  era = health.launch("a", policy, at(1700))
  health.win("a", era)
  health.fail_at("a", policy, 1800)
  expect health.sick().is_empty()
}

test "a result from before a name fell sick or recovered counts neither way" {
  policy = limit(1)
  var health = Health()
  while_well = health.launch("a", policy, at(0))
  health.fail_at("a", policy, 1)
  health.win("a", while_well)
  expect health.sick().size == 1

  while_sick = health.launch("a", policy, at(2))
  health.win("a", while_sick)
  health.strike("a", policy, each(while_well, while_sick), at(3))
  expect health.sick().is_empty()

  health.fail_at("a", policy, 4)
  health.win("a", while_sick)
  expect health.sick().size == 1
}

test "sick names are listed in the order of their bytes" {
  policy = limit(1)
  var health = Health()
  for name in ["b", "é", "", "a", "B", "ab"] { health.fail_at(name, policy, 0) }
  expect health.sick().map(sick => sick.name) == ["", "B", "a", "ab", "b", "é"]
}

test "a name has one record however often it's used, and none until its first strike" {
  policy = limit(1)
  var health = Health()
  for ms in 0..100 {
    health.fail_at("a", policy, ms)
    for name in ["a", "healthy {ms}"] {
      era = health.launch(name, policy, at(ms))
      health.win(name, era)
    }
  }

  expect health.records.size == 1
}

test "a huge rest never ends, and a huge limit is never reached" {
  policy = limit(1, rest: Duration.from_ms(Int.max_value()))
  var health = Health()
  health.fail_at("a", policy, 5)
  expect health.sick() == [Sick { name: "a", rest_end: MonotonicTime.distant_future() }]

  var patient = Health()
  patient.fail_at("a", limit(Int.max_value()), 5)
  expect patient.sick().is_empty()
}
