// Changes several records as one, even if the process is killed or the power fails.
//
// The new records are first saved together as one journal entry, and that's the moment at which the
// change happens. Then each record's own file is replaced, and the entry is removed. The writer
// holds the records' locks throughout. So if you hold a record's lock and find it in an entry, the
// writer has stopped, and you have to finish its change before you read that record.
import io
import ./folder { Entry, SharedFolder }
import ./locks { Locks }
import ./resident { Name }

// The disk failed during a change, which may have happened or not. It hasn't happened in part.
pub data InDoubt { cause: io.Error }

// The caller has to hold the locks of all the entry's records. It's safe to repeat.
pub fn commit(shared: SharedFolder, entry: Entry) {
  claim before SharedFolder.save_record(_, _) { SharedFolder.save_entry returned _ }
  claim before SharedFolder.remove_entry(_, _) { SharedFolder.save_record never failed }

  {
    // A killed process may have removed an older entry and not synced that. A power cut mustn't
    // bring it back beside this one, since it would undo this change.
    shared.sync_journal()
    shared.save_entry(entry)
    for record in entry.records { shared.save_record(record) }
    shared.remove_entry(entry)
  } catch cause {
    fail InDoubt { cause }
  }
}

// Locks at least these units' records, and finishes any change to them that was left half done.
pub fn lock_settled(shared: SharedFolder, units: [Name]) -> Locks {
  var wanted = Set.of(units)
  loop {
    locks = shared.lock(wanted.keys())
    unfinished =
      shared.read_entries().filter(entry => entry.records.any(record => wanted.has(record.unit)))
    needed = Set.of(unfinished.flat_map(entry => entry.records.map(record => record.unit)))
    if wanted.has_all(needed) {
      for entry in unfinished { commit(shared, entry) }
      return locks
    }

    // The others may come earlier in the order, so this lets go of its locks and starts again.
    wanted.add_all(needed)
  }
}

// Locks every record, and finishes every change that was left half done.
pub fn lock_all_settled(shared: SharedFolder) -> Locks {
  locks = shared.lock_all()
  for entry in shared.read_entries() { commit(shared, entry) }
  locks
}
