// Locks on records. Record number n is locked by an fcntl lock on byte n of one file, so the kernel
// releases it when the process ends, however that happens.
//
// A process holds one Locks at a time (main.stet claims it), and takes its records in rising order.
// So it only waits for a record that's above all those that it holds, and no processes can wait for
// each other in a circle. To lock more records, drop the Locks and start again.
import io
import tasks

const retry_interval = 2ms

// The records stay locked until this is dropped.
pub unique type Locks { file: io.File } cleanup release()

fn Locks.new(take file: io.File) -> Locks { Locks { file } }

// Closing the file is what frees the records. This marks that moment, so that claims can name it.
fn release() {}

pub spec fn are_all_released() -> Bool {
  after Locks.new returned _ { release called }
}

// The kernel has granted this record's lock to the file that these Locks keep open.
pub spec fn Locks.covers(self, number: Int) -> Bool { was_granted(@file, number) }

spec fn was_granted(file: io.File, number: Int) -> Bool {
  any Disk.lock(handle, first, count, mode) returned :done {
    handle == file.handle and mode is :exclusive and first <= number < first + count
  }
}

// Another process held a record for all of the wait.
pub data Busy {}

// Locks each record whose number is true in `is_wanted`.
pub fn lock_some(take file: io.File, is_wanted: [Bool], wait: Duration) -> Locks {
  claim before lock_range(_, next, _, _) {
    every lock_range(_, earlier, _, _) returned _ { earlier < next }
  }

  claim if succeeds {
    every number, wanted in is_wanted {
      if wanted { result.covers(number) }
    }
  }

  held = Locks(file)
  deadline = Clock.monotonic() + wait
  for number, wanted in is_wanted {
    if wanted { lock_range(held.file, number, 1, deadline) }
  }

  held
}

// Locks every record in one step, so it holds none while it waits.
pub fn lock_all(take file: io.File, wait: Duration) -> Locks {
  claim if succeeds {
    every number in 0..Size.largest() { result.covers(number) }
  }

  held = Locks(file)
  lock_range(held.file, 0, Size.largest(), Clock.monotonic() + wait)
  held
}

fn lock_range(file: io.File, first: Size, count: Size, deadline: MonotonicTime) {
  require count > 0

  loop {
    match Disk.lock(file.handle, first, count, :exclusive) {
      :done => return
      :failed(:busy) => {}
      :failed(reason) => fail file.error(reason)
    }

    if Clock.monotonic() >= deadline or tasks.sleep(retry_interval) is not :woke { fail Busy {} }
  }
}
