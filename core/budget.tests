// Starts that many requests, each of which takes all the backups that it can get.
fn greedy(share: Share, burst: u32, requests: Int) -> Budget {
  var budget = Budget(share, burst)
  for _ in 0..requests {
    budget.count_first_attempt()
    while budget.try_backup() {}
  }

  budget
}

test "at 10%, the first backup is the tenth attempt" {
  expect greedy(0.1, 5, 0).backups() == 0
  expect greedy(0.1, 5, 8).backups() == 0
  expect greedy(0.1, 5, 9).backups() == 1
}

test "steady demand gets the whole share, even with a burst of one" {
  expect greedy(0.3, 1, 700).backups() == 300
  expect greedy(0.5, 1, 100).backups() == 100
  expect greedy(0.000001, 1, 999_999).backups() == 1
}

test "a share above a half pays for several backups for each request, up to the burst" {
  expect greedy(0.75, 10, 10).backups() == 30
  expect greedy(0.999999, 10, 10).backups() == 100
}

test "a share or a burst of zero allows no backups" {
  expect greedy(0, 10, 1000).backups() == 0
  expect greedy(0.9, 0, 1000).backups() == 0
}

test "a long quiet spell saves only the burst" {
  var budget = Budget(0.1, 3)
  for _ in 0..10_000 { budget.count_first_attempt() }
  expect budget.allowance() == 3
  while budget.try_backup() {}
  expect budget.backups() == 3
}

test "the largest burst doesn't overflow" {
  expect greedy(each(0, 0.5), 0xffff_ffff, 1).allowance() == 0
}

test "a refund brings back a whole backup, unless the budget has refilled" {
  var budget = Budget(0.5, 2)
  for _ in 0..2 { budget.count_first_attempt() }
  expect budget.try_backup() and budget.try_backup()
  budget.refund(1)
  expect budget.allowance() == 1 and budget.backups() == 1

  budget.count_first_attempt()
  budget.refund(2)
  expect budget.allowance() == 2 and budget.backups() == 0
}

test "what the cap would have cut off isn't refunded, even once there's room for it" {
  var budget = Budget(0.5, 1)
  for _ in 0..2 {
    budget.count_first_attempt()
    expect budget.try_backup()
  }

  budget.refund(1)
  expect budget.allowance() == 0
  budget.refund(2)
  expect budget.allowance() == 1
}

type Entry = first_attempt | backup(Size)

// The credit of a budget that only ever saw these launches.
fn replayed(share: Share, burst: u32, history: [Entry]) -> Int {
  var budget = Budget(share, burst)
  for entry in history {
    if entry == :first_attempt { budget.count_first_attempt() } else { expect budget.try_backup() }
  }

  budget.credit
}

// Tries every way to go on for that many calls. `history` leaves out the backups that were
// refunded.
fn explore(budget: Budget, history: [Entry], calls: Int) {
  expect budget.credit == replayed(budget.share, budget.burst, history)
  if calls == 0 { return }

  var earning = copy budget, spending = copy budget
  earning.count_first_attempt()
  explore(earning, history + [Entry.first_attempt], calls - 1)
  if spending.try_backup() {
    explore(spending, history + [Entry.backup(spending.paid)], calls - 1)
  }

  for entry in history {
    :backup(number) = entry else continue
    var refunding = copy budget
    refunding.refund(number)
    explore(refunding, history.filter(other => other != entry), calls - 1)
  }
}

test "after any few calls, the credit is as if the refunded backups had never been paid for" {
  explore(Budget(each(0.3, 0.5, 0.6, 0.8), each(1, 2, 3, 6)), [], calls: 10)
}

// Saves up for `quiet` requests, and then has each of the rest take one backup.
fn drained(share: Share, burst: u32, quiet: Int, requests: Int = 20_000) -> (Budget, List<Entry>) {
  var budget = Budget(share, burst), history = List.filled(quiet, Entry.first_attempt)
  for _ in 0..quiet { budget.count_first_attempt() }
  for _ in 0..requests {
    budget.count_first_attempt()
    expect budget.try_backup()
    history.extend([Entry.first_attempt, Entry.backup(budget.paid)])
  }

  (budget, history)
}

test "a slow drain keeps few peaks, and only a very old backup's refund falls short" {
  (budget, history) = drained(0.499999, burst: 10, quiet: 100)
  expect budget.peaks.size <= 8212
  for (number, shortfall) in [(20_000, 0), (20_000 - 4105, 0), (5000, 10_000)] {
    var refunding = copy budget
    refunding.refund(number)
    expect refunding.credit + shortfall
      == replayed(0.499999, 10, history.filter(entry => entry != :backup(number)))
  }
}

test "just as the budget forgets its oldest peaks, it refunds the latest burst + 4,096 exactly" {
  burst: u32 = each(2, 10, 500)
  kept = Int(burst) + 4096
  (budget, history) = drained(0.499999, burst, quiet: 1000, requests: 2 * kept + 1)
  expect budget.peaks.size == kept
  for later in [0, kept - 1, kept] {
    var refunding = copy budget
    number = budget.paid - later
    refunding.refund(number)
    due = replayed(0.499999, burst, history.filter(entry => entry != :backup(number)))
    expect if later < kept { refunding.credit == due } else { refunding.credit < due }
  }
}

test "a cap that's out of reach needs one peak, and every refund is whole" {
  var budget = drained(0.25, burst: 0xffff_ffff, quiet: 40_000).0
  expect budget.peaks.size == 1 and budget.allowance() == 0
  for number in 1..=20_000 { budget.refund(number) }
  expect budget.allowance() == 20_000
}
