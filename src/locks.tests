import system { FakeDisk }

with Fs, Disk, FileInfo, FileControl = FakeDisk.new()

fn lock_file() -> io.File { io.open_to_write("locks") }

fn is_free(is_wanted: [Bool]) -> Bool {
  _ = lock_some(lock_file(), is_wanted, 1s) catch Busy(_) { return false }
  true
}

test "a lock keeps others from just its own records, until it's dropped" {
  held = lock_some(lock_file(), [false, true, false], 0s)
  expect is_free([true, false, true])
  expect not is_free([true, true, false])
  expect is_free([true, false, false])  // The attempt that gave up has let go of the first.
  expect lock_all(lock_file(), 1s) fails Busy {}

  _ = take held
  expect is_free([true, true, true])
}

test "a lock on all the records keeps others from each" {
  _held = lock_all(lock_file(), 0s)
  expect not is_free([true]) and not is_free([false, false, true])
}

test "a wait for a held record lasts as long as was asked" {
  _held = lock_some(lock_file(), [true], 0s)
  started = Clock.monotonic()
  if each(true, false) {
    expect lock_some(lock_file(), [true], 3s) fails Busy {}
  } else {
    expect lock_all(lock_file(), 3s) fails Busy {}
  }

  expect 3s <= Clock.monotonic() - started <= 3s + retry_interval
}
