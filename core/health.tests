import ../test/runs { at }

fn health_with(strike_limit: StrikeLimit, rest: Rest = 1s) -> Health {
  Health(Policy { strike_limit, rest })
}

// Launches an attempt that fails at once.
fn Health.fail_at(edit self, name: Str, ms: Int) {
  era = @launch(name, at(ms))
  @strike(name, era, at(ms))
}

test "a name falls sick at the limit, and rests from then until exactly the rest's end" {
  var health = health_with(3)
  for ms in [1, 2, 3] {
    expect health.sick().is_empty() and not health.is_resting("a", at(ms))
    health.fail_at("a", ms)
  }

  expect health.sick() == [Sick { name: "a", rest_end: at(1003) }]
  expect health.is_resting("a", at(1003) - 1us) and not health.is_resting("a", at(1003))
  expect not health.is_resting("b", at(3))
}

test "a win takes a strike from a name, and attempts that are under way still count" {
  var health = health_with(2)
  era = health.launch("a", at(0))
  health.fail_at("a", 1)
  health.win("a", era)
  health.strike("a", era, at(2))
  expect health.sick().is_empty()
  health.strike("a", era, at(3))
  expect health.sick() == [Sick { name: "a", rest_end: at(1003) }]
}

test "only a trial moves a sick name's rest, and only a win makes it well" {
  var health = health_with(2)
  for ms in [0, 0, 999] { health.fail_at("a", ms) }
  expect health.sick() == [Sick { name: "a", rest_end: at(1000) }]

  trial = health.launch("a", at(1500))
  health.strike("a", trial, at(1600))
  expect health.sick() == [Sick { name: "a", rest_end: at(2500) }]

  era = health.launch("a", at(1700))
  health.win("a", era)
  health.fail_at("a", 1800)
  expect health.sick().is_empty()
}

test "a result from before a name fell sick or recovered counts neither way" {
  var health = health_with(1)
  while_well = health.launch("a", at(0))
  health.fail_at("a", 1)
  health.win("a", while_well)
  expect health.sick().size == 1

  while_sick = health.launch("a", at(2))
  health.win("a", while_sick)
  health.strike("a", each(while_well, while_sick), at(3))
  expect health.sick().is_empty()

  health.fail_at("a", 4)
  health.win("a", while_sick)
  expect health.sick().size == 1
}

test "sick names are listed in the order of their bytes" {
  var health = health_with(1)
  for name in ["b", "é", "", "a", "B", "ab"] { health.fail_at(name, 0) }
  expect health.sick().map(sick => sick.name) == ["", "B", "a", "ab", "b", "é"]
}

test "a name has one record however often it's used, and none until its first strike" {
  var health = health_with(1)
  for ms in 0..100 {
    health.fail_at("a", ms)
    for name in ["a", "healthy {ms}"] {
      era = health.launch(name, at(ms))
      health.win(name, era)
    }
  }

  expect health.records.size == 1
}

test "a huge rest never ends, and a huge limit is never reached" {
  var health = health_with(1, rest: Duration.from_ms(Int.max_value()))
  health.fail_at("a", 5)
  expect health.sick() == [Sick { name: "a", rest_end: MonotonicTime.distant_future() }]

  var patient = health_with(Int.max_value())
  patient.fail_at("a", 5)
  expect patient.sick().is_empty()
}
