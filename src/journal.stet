// Changes several records as one, even if the process is killed or the power fails.
//
// The new records are first saved together as one journal entry, and that's the moment at which the
// change happens. Then each record's own file is replaced, and the entry is removed. The writer
// holds the records' locks throughout. So if you hold a record's lock and find it in an entry, the
// writer has stopped, and you have to finish its change before you read that record.
import io
import ./folder { Entry, LockedFolder, SharedFolder }
import ./resident { Name }

// The disk failed during a change, which may have happened or not. It hasn't happened in part.
pub data InDoubt { cause: io.Error }

// It's safe to repeat.
pub fn commit(locked: LockedFolder, entry: Entry) {
  proved require locked.holds_all(entry.records)
  claim before LockedFolder.save_record(_, _) { LockedFolder.save_entry returned _ }
  claim before LockedFolder.remove_entry(_, _) { LockedFolder.save_record never failed }

  {
    // A killed process may have removed an older entry and not synced that. A power cut mustn't
    // bring it back beside this one, since it would undo this change.
    locked.sync_journal()
    locked.save_entry(entry)
    for record in entry.records { locked.save_record(record) }
    locked.remove_entry(entry)
  } catch cause {
    fail InDoubt { cause }
  }
}

// Locks at least these units' records, and finishes any change to them that was left half done.
pub fn lock_settled(shared: SharedFolder, units: [Name]) -> LockedFolder {
  from shared
  claim if succeeds {
    every unit in units { result.holds(unit) }
  }

  var wanted = Set.of(units)
  loop {
    invariant every unit in units { wanted.has(unit) }

    locked = shared.lock(wanted.keys())
    unfinished =
      shared.read_entries().filter(entry => entry.records.any(record => wanted.has(record.unit)))
    if unfinished.all(entry => entry.records.all(record => wanted.has(record.unit))) {
      for entry in unfinished { commit(locked, entry) }
      return locked
    }

    // The others may come earlier in the order, so this lets go of its locks and starts again.
    for entry in unfinished { wanted.extend(entry.records.map(record => record.unit)) }
  }
}

// Locks every record, and finishes every change that was left half done.
pub fn lock_all_settled(shared: SharedFolder) -> LockedFolder {
  locked = shared.lock_all()
  for entry in shared.read_entries() { commit(locked, entry) }
  locked
}
