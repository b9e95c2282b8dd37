fn check_at(seconds: Int, changed: Int, timekeeper: Timekeeper = :this_machine) -> Check {
  time = FileTime.from_seconds(changed)
  stamp = Stamp { device: 1, inode: 2, modified: time, changed: time }
  Check { stamp, timekeeper, at: Moment.from_seconds(seconds) }
}

fn is_reused_on_local_disk(changed: Int, listed: Int, checked: Int) -> Bool {
  Basis(check_at(listed, changed), none).allows_reuse(check_at(checked, changed))
}

test is_reused_on_local_disk {
  100, 104, 104             => true
  -100, 104, 105            => true
  100, 100, 9999            => false  // It's the time of the listing that counts.
  100, 103, 9999            => false
  9999, 100, 200            => false
  Int.max_value(), 100, 200 => false
  100, 200, 199             => false  // Our clock was set back.
}

test "any difference in a folder's times or identity has it listed again" {
  check = check_at(200, changed: 100)
  a_moment_later = FileTime.from_seconds(100, 1)
  stamp = each(
    Stamp { ..check.stamp, device: 9 },
    Stamp { ..check.stamp, inode: 9 },
    Stamp { ..check.stamp, modified: a_moment_later },
    Stamp { ..check.stamp, changed: a_moment_later },
  )

  expect not Basis(check, none).allows_reuse(Check { ..check, stamp })
}

test "a server's stamp is trusted only once we've seen it last for a tick" {
  changed = each(0, 1000, 9999)  // Its clock is behind ours, the same or ahead.
  first = Basis(check_at(1000, changed, :server), none)
  second = Basis(check_at(1002, changed, :server), first)
  third = Basis(check_at(1004, changed, :server), second)
  later = check_at(2000, changed, :server)
  expect [first, second, third].map(basis => basis.allows_reuse(later)) == [false, false, true]
}

test "a drive with unreliable times is always listed" {
  first = Basis(check_at(1000, 0, :unreliable), none)
  second = Basis(check_at(2000, 0, :unreliable), first)
  expect not second.allows_reuse(check_at(3000, 0, :unreliable))
}
