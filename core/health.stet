// What a hedger remembers about each name: its strikes, and whether it's sick.

import ./sickness { after_launch, after_strike, after_win, standing }

pub type StrikeLimit = Int where it >= 1
pub type Rest = Duration where it > 0s

pub data Policy { strike_limit: StrikeLimit, rest: Rest }

// A name that's well has its strikes, and one that's sick has the end of its latest rest.
pub type Condition = well(Size) | sick(MonotonicTime)

// `era` counts the times that the name has fallen sick or recovered. An attempt's result counts
// only in the era that it was launched in, so a record is kept even after its name recovers.
pub data Record { condition: Condition = :well(0), era: Size = 0 }

// A name that's sick, and when its rest ends. It stays sick after that, until it wins.
pub data Sick { name: Text, rest_end: MonotonicTime }

pub type Health { pub readonly records: Map<Text, Record> = Map() }

pub fn Health.new() -> Health { Health {} }

pub fn Health.record(self, name: Str) -> Record { @records.get(name) else Record {} }

pub fn Health.is_resting(self, name: Str, now: MonotonicTime) -> Bool {
  claim result == sickness.is_resting(standing(self, name), now)

  @record(name).condition is :sick(rest_end) and now < rest_end
}

// Takes in a launch, and returns the era that its result has to be given with.
pub fn Health.launch(edit self, name: Str, policy: Policy, now: MonotonicTime) -> Size {
  claim result == standing(self, name).era
  claim every any_name: Text {
    before = standing(old self, any_name)
    standing(self, any_name)
      == if any_name == name { after_launch(before, policy, now) } else { before }
  }

  record = @record(name)

  // A trial starts a new rest at once, so that other requests keep away.
  if record.condition is :sick(rest_end) and now >= rest_end {
    @records[name] = Record { ..record, condition: :sick(now + policy.rest) }
  }

  record.era
}

pub fn Health.strike(edit self, name: Str, policy: Policy, era: Size, now: MonotonicTime) {
  claim every any_name: Text {
    before = standing(old self, any_name)
    standing(self, any_name)
      == if any_name == name { after_strike(before, policy, era, now) } else { before }
  }

  edit record = @records.get_or_insert(name, Record {})
  if era == record.era and edit record.condition is :well(strikes) {
    strikes += 1
    if strikes >= policy.strike_limit {
      record.condition = :sick(now + policy.rest)
      record.era += 1
    }
  }
}

pub fn Health.win(edit self, name: Str, era: Size) {
  claim every any_name: Text {
    before = standing(old self, any_name)
    standing(self, any_name) == if any_name == name { after_win(before, era) } else { before }
  }

  edit record = @records.get(name) else return
  if era != record.era { return }
  if edit record.condition is :well(strikes) {
    strikes = max(strikes - 1, 0)
  } else {
    record.condition = :well(0)
    record.era += 1
  }
}

// Returns the sick names, sorted.
pub fn Health.sick(self) -> List<Sick> {
  claim sickness.lists_the_sick(self, result)

  var sick = List<Sick>()
  for name, record in @records {
    invariant every one: Sick {
      sick.has(one)
        == (not _rest.has(one.name) and standing(self, one.name).rest_end == one.rest_end)
    }

    invariant every i in 0..sick.size {
      every j in 0..i { sick[j].name != sick[i].name }
    }

    if record.condition is :sick(rest_end) { sick.push(Sick { name, rest_end }) }
  }

  sick.sort_with((a, b) => a.name < b.name)
  sick
}
