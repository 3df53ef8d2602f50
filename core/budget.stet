// Keeps backups within a share of all the attempts launched.
//
// For a share s, "backups <= s * (firsts + backups)" is the same as
// "backups * (1 - s) <= firsts * s". So each first attempt earns s of credit, and each backup costs
// 1 - s. Credit is counted in whole millionths, so nothing is rounded.

// A fraction of all attempts, such as 0.05. It's below 1, since every request has a first attempt.
pub type Share = Decimal(6) where 0 <= it < 1

// A Share of 1, in millionths.
pub const whole = 1_000_000

pub type Budget {
  pub readonly share: Share,
  pub readonly burst: u32,
  pub readonly first_attempts: Size = 0,
  pub readonly backups: Size = 0,
  pub readonly credit: Size = 0,
}
  // All credit, whether it's spent or saved, was earned.
  claim @backups * (whole - @share.units) + @credit <= @first_attempts * @share.units

  // What's saved never pays for more than `burst` backups.
  claim @credit < (@burst + 1) * (whole - @share.units)

// A budget starts empty, since a backup on credit would exceed the share.
pub fn Budget.new(share: Share, burst: u32) -> Budget { Budget { share, burst } }

// Returns how many backups could be launched right now.
pub fn Budget.allowance(self) -> Int {
  spec cost = whole - @share.units

  claim 0 <= result <= @burst
  claim result * cost <= @credit < (result + 1) * cost

  @credit / backup_cost(@share)
}

pub fn Budget.count_first_attempt(edit self) {
  claim @first_attempts == old @first_attempts + 1 and @backups == old @backups

  // The cap leaves room for part of one more backup. Otherwise a small burst would lose the change
  // from each backup, and never reach the share.
  cap = (Int(@burst) + 1) * backup_cost(@share) - 1
  @credit = min(@credit + @share.units, cap)
  @first_attempts += 1
}

// Pays for a backup and returns true, or returns false if there's no allowance.
pub fn Budget.try_backup(edit self) -> Bool {
  claim result == ((old self).allowance() > 0)
  claim @backups == old @backups + Int(result) and @first_attempts == old @first_attempts

  // The rule as the user chose it, without the credit.
  claim @backups * whole <= @share.units * (@first_attempts + @backups)

  cost = backup_cost(@share)
  if @credit < cost { return false }
  @credit -= cost
  @backups += 1
  true
}

fn backup_cost(share: Share) -> Int { whole - share.units }
