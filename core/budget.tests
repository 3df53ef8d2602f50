// Starts that many requests, each of which takes all the backups that it can get.
fn greedy(share: Share, burst: u32, requests: Int) -> Budget {
  var budget = Budget(share, burst)
  for _ in 0..requests {
    budget.count_first_attempt()
    while budget.try_backup() {}
  }

  budget
}

test "at 10%, the first backup is the tenth attempt" {
  expect greedy(0.1, 5, 0).backups == 0
  expect greedy(0.1, 5, 8).backups == 0
  expect greedy(0.1, 5, 9).backups == 1
}

test "steady demand gets the whole share, even with a burst of one" {
  expect greedy(0.3, 1, 700).backups == 300
  expect greedy(0.5, 1, 100).backups == 100
  expect greedy(0.000001, 1, 999_999).backups == 1
}

test "a share above a half pays for several backups for each request, up to the burst" {
  expect greedy(0.75, 10, 10).backups == 30
  expect greedy(0.999999, 10, 10).backups == 100
}

test "a share or a burst of zero allows no backups" {
  expect greedy(0, 10, 1000).backups == 0
  expect greedy(0.9, 0, 1000).backups == 0
}

test "a long quiet spell saves only the burst" {
  var budget = Budget(0.1, 3)
  for _ in 0..10_000 { budget.count_first_attempt() }
  expect budget.allowance() == 3
  while budget.try_backup() {}
  expect budget.backups == 3
}

test "the largest burst doesn't overflow" {
  expect greedy(each(0, 0.5), 0xffff_ffff, 1).allowance() == 0
}
