// Keeps backups within a share of all the attempts launched.
//
// For a share s, "backups <= s * (firsts + backups)" is the same as
// "backups * (1 - s) <= firsts * s". So each first attempt earns s of credit, and each backup costs
// 1 - s. Credit is counted in whole millionths, so nothing is rounded.
//
// A backup that was never sent is refunded as if it hadn't been paid for. The credit would then
// have been higher ever since, and the cap might have cut some of that off. To refund that part too
// would let a burst exceed the cap, so the budget remembers how high the credit has been since each
// backup.

// A fraction of all attempts, such as 0.05. It's below 1, since every request has a first attempt.
pub type Share = Decimal(6) where 0 <= it < 1

// A Share of 1, in millionths.
pub const whole = 1_000_000

// How many peaks are always kept, besides one for each backup in a burst.
const spare_peaks = 4096

// The credit before the backup with that number was paid for.
pub data Peak { backup: Size, credit: Size }

pub type Budget {
  pub readonly share: Share,
  pub readonly burst: u32,
  pub readonly first_attempts: Size = 0,

  // How many backups have been paid for, which numbers them from 1, and how many were refunded.
  pub readonly paid: Size = 0,
  pub readonly refunded: Size = 0,
  pub readonly credit: Size = 0,

  // Only those that the credit hasn't climbed back to, so each is lower than the one before.
  pub readonly peaks: List<Peak> = [],
}
  // All credit, whether it's spent or saved, was earned.
  claim (@paid - @refunded) * (whole - @share.units) + @credit <= @first_attempts * @share.units

  // What's saved never pays for more than `burst` backups.
  claim @credit < (@burst + 1) * (whole - @share.units)

  claim every i in 0..@peaks.size {
    @peaks[i].backup <= @paid
      and @credit < @peaks[i].credit < (@burst + 1) * (whole - @share.units)
      and every j in 0..i {
        @peaks[j].backup < @peaks[i].backup and @peaks[j].credit > @peaks[i].credit
      }
  }

  // Its memory depends on the burst, and not on how many requests there have been.
  claim @peaks.size <= 2 * (@burst + spare_peaks)

// A budget starts empty, since a backup on credit would exceed the share.
pub fn Budget.new(share: Share, burst: u32) -> Budget { Budget { share, burst } }

pub fn Budget.backups(self) -> Int { @paid - @refunded }

// The highest that the credit is taken to have been since that many backups were paid for.
pub spec fn Budget.highest_since(self, paid: Int) -> Int {
  if @peaks.find_where(peak => peak.backup > paid) is some(at) {
    @peaks[at].credit
  } else {
    @credit
  }
}

// What a refund of that backup brings back, which is its cost less what the cap would have cut off.
pub spec fn Budget.refund_for(self, backup: Int) -> Int {
  cost = whole - @share.units
  min(cost, (@burst + 1) * cost - 1 - @highest_since(backup))
}

// Returns how many backups could be launched right now.
pub fn Budget.allowance(self) -> Int {
  spec cost = whole - @share.units

  claim 0 <= result <= @burst
  claim result * cost <= @credit < (result + 1) * cost

  @credit / backup_cost(@share)
}

pub fn Budget.count_first_attempt(edit self) {
  claim @first_attempts == old @first_attempts + 1 and @backups() == (old self).backups()
  claim every paid: Int {
    @highest_since(paid) == max((old self).highest_since(paid), @credit)
  }

  @credit = min(@credit + @share.units, cap(@share, @burst))
  @peaks.truncate(@peaks.partition_point(peak => peak.credit > @credit))
  @first_attempts += 1
}

// Pays for a backup and returns true, or returns false if there's no allowance.
pub fn Budget.try_backup(edit self) -> Bool {
  claim result == ((old self).allowance() > 0)
  claim @backups() == (old self).backups() + Int(result) and @first_attempts == old @first_attempts
  claim every paid: Int {
    if paid <= old @paid { @highest_since(paid) >= (old self).highest_since(paid) }
  }

  // The rule as the user chose it, without the credit.
  claim @backups() * whole <= @share.units * (@first_attempts + @backups())

  cost = backup_cost(@share)
  if @credit < cost { return false }
  @paid += 1
  @peaks.push(Peak { backup: @paid, credit: @credit })
  @credit -= cost

  // While the cap is too far off for every refund together to reach it, the peaks make no
  // difference. Otherwise the oldest give way, since a slow drain would leave one for each backup.
  kept = Int(@burst) + spare_peaks
  if (cap(@share, @burst) - @peaks[0].credit) / cost >= @paid {
    merge_oldest(edit @peaks, kept: 1)
  } else if @peaks.size > 2 * kept {
    merge_oldest(edit @peaks, kept)
  }

  true
}

// Makes one peak of the oldest, as high as the highest. That can lower a refund, but never raise
// one.
fn merge_oldest(edit peaks: List<Peak>, kept: Size) {
  proved require 1 <= kept <= peaks.size

  merged = peaks.size - kept
  peaks[merged].credit = peaks[0].credit
  peaks.remove_range(0, merged)
}

// Leaves the budget as it would be if the backup with that number had never been paid for.
pub fn Budget.refund(edit self, backup: Size) {
  spec returned = (old self).refund_for(backup)

  claim @refunded == old @refunded + 1 and @credit == old @credit + returned and returned >= 0
  claim every paid: Int {
    @highest_since(paid)
      >= (old self).highest_since(paid) + if paid >= backup { returned } else { 0 }
  }

  later = @peaks.partition_point(peak => peak.backup <= backup)
  highest = @peaks.get(later)?.credit else @credit
  amount = min(backup_cost(@share), cap(@share, @burst) - highest)

  @refunded += 1
  @credit += amount
  for edit peak in @peaks[later..] { peak.credit += amount }
  overtaken = @peaks[..later].partition_point(peak => peak.credit > highest + amount)
  @peaks.remove_range(overtaken, later)
}

fn backup_cost(share: Share) -> Int { whole - share.units }

// The cap leaves room for part of one more backup. Otherwise a small burst would lose the change
// from each backup, and never reach the share.
fn cap(share: Share, burst: u32) -> Int { (Int(burst) + 1) * backup_cost(share) - 1 }
