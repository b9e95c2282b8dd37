// Decides whether a folder's old listing is still good.
//
// Any change to a folder's names sets its change time (ctime), which no user can set back. But a
// drive's clock moves in ticks, so two changes in one tick leave the same time. An unchanged time
// therefore vouches for a listing only if that tick was over before the listing began.
import system { FileTime }

// Some drives keep times to 2 s, and the clock that the kernel stamps them with runs a little late.
const longest_tick = 3s

// Which folder this is, and when it last changed. It has no path, so it survives a rename above it.
pub data Stamp { device: Int, inode: Int, modified: FileTime, changed: FileTime }

// Where a drive's change times come from.
pub type Timekeeper =
  | this_machine
  | server      // Its clock may be any amount ahead of ours or behind it.
  | unreliable  // A folder's names can change while its stamp stays the same.

// What a refresh sees of a folder without listing it. `at` is read from our clock after the stamp
// is read, and before any names are.
pub data Check { stamp: Stamp, timekeeper: Timekeeper, at: Moment }

// What has to be known about a listing to reuse it. Both moments are by our clock, and `stamped_by`
// is one by which the drive's clock had reached `stamp.changed`.
pub data Basis { stamp: Stamp, stamped_by: Moment, listed_at: Moment }

// Returns the basis of a listing that's made just after `check`. `earlier` is the folder's last
// one.
pub fn Basis.new(check: Check, earlier: Basis?) -> Basis {
  claim result.stamp == check.stamp and result.listed_at == check.at

  stamped_by = if check.timekeeper is :this_machine {
    check.stamp.changed.moment()
  } else if earlier is some(basis) and basis.stamp == check.stamp {
    // All that we know of another clock is that it had made this stamp when we first saw it.
    min(basis.stamped_by, check.at)
  } else {
    check.at
  }

  Basis { stamp: check.stamp, stamped_by, listed_at: check.at }
}

pub fn Basis.allows_reuse(self, check: Check) -> Bool {
  claim if result {
    check.stamp == @stamp and check.timekeeper is not :unreliable
  }

  has_clock_gone_back = check.at < @listed_at
  if check.timekeeper is :unreliable or check.stamp != @stamp or has_clock_gone_back {
    return false
  }

  @listed_at - @stamped_by > longest_tick
}

// The rest states the rules from the drive's side. `skew` is how far its clock is ahead of ours, in
// nanoseconds.
spec fn nanos(time: FileTime) -> Int { time.seconds * 1_000_000_000 + time.subsecond_nanos }

spec fn is_valid(time: FileTime) -> Bool { 0 <= time.subsecond_nanos < 1_000_000_000 }

// Whether the drive's clock had reached the stamp's change time by the end of this microsecond.
spec fn was_stamped_by(stamp: Stamp, moment: Moment, skew: Int) -> Bool {
  nanos(stamp.changed) < (moment.micros() + 1) * 1000 + skew
}

// A folder that changes after its listing began is listed again, even within the same tick, and
// however wrong the drive's clock is.
pub proof fn a_later_change_is_never_missed(
  basis: Basis,
  later: Check,
  changed_at: Moment,
  skew: Int,
) {
  require was_stamped_by(basis.stamp, basis.stamped_by, skew)
  require changed_at >= basis.listed_at

  // The drive gives the change a time that's up to 3 s early.
  require nanos(later.stamp.changed) >= changed_at.micros() * 1000 + skew - 3_000_000_000

  claim not basis.allows_reuse(later)
}

// Whether the folder has changed since this listing began, by the conditions above.
pub spec fn Basis.is_older_than(self, stamp: Stamp) -> Bool {
  any skew: Int {
    was_stamped_by(@stamp, @stamped_by, skew)
      and nanos(stamp.changed) >= @listed_at.micros() * 1000 + skew - 3_000_000_000
  }
}

// Every basis meets the first condition above, or else is never reused.
pub proof fn every_basis_is_sound(check: Check, earlier: Basis?, later: Check, skew: Int) {
  require is_valid(check.stamp.changed)
  require if check.timekeeper is :this_machine {
    skew == 0
  } else {
    was_stamped_by(check.stamp, check.at, skew)
  }

  require if earlier is some(basis) { was_stamped_by(basis.stamp, basis.stamped_by, skew) }

  claim was_stamped_by(check.stamp, Basis(check, earlier).stamped_by, skew)
    or not Basis(check, earlier).allows_reuse(later)
}

// A folder that has been still for more than 3 s isn't listed again and again.
pub proof fn a_still_folder_is_reused(first: Check, second: Check, third: Check) {
  require first.stamp == second.stamp == third.stamp
  require first.timekeeper == second.timekeeper == third.timekeeper
  require first.at + 3s < second.at <= third.at

  claim if first.timekeeper is :this_machine and first.stamp.changed.moment() <= first.at {
    Basis(second, none).allows_reuse(third)
  }

  claim if first.timekeeper is :server { Basis(second, Basis(first, none)).allows_reuse(third) }
}
