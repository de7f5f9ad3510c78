// Changes several records as one, even if the process is killed or the power fails.
//
// The new records are first saved together as one journal entry, and that's the moment at which the
// change happens. Then each record's own file is replaced, as is complex.json for a mark, and the
// entry is removed. The writer holds the records' locks throughout. So if you hold a record's lock
// and find it in an entry, the writer has stopped, and you have to finish its change before you
// read that record.
import io
import ./folder { Entry, LockedFolder, SharedFolder }
import ./resident { Name }

// The disk failed during a change, which may have happened or not. It hasn't happened in part.
pub data InDoubt { cause: io.Error }

// It's safe to repeat.
pub fn commit(locked: LockedFolder, entry: Entry) {
  proved require locked.holds_all(entry.records)
  claim never uses files except [
    LockedFolder.make_journal,
    LockedFolder.sync_journal,
    LockedFolder.save_entry,
    LockedFolder.save_record,
    LockedFolder.save_space,
    LockedFolder.remove_entry,
  ]

  claim before LockedFolder.save_entry(_, saved) {
    saved == entry and LockedFolder.make_journal returned _ and LockedFolder.sync_journal returned _
  }

  // A record is only replaced while the journal has the whole change.
  claim before LockedFolder.save_record(_, record) {
    entry.records.has(record)
      and LockedFolder.save_entry returned _
      and LockedFolder.remove_entry never called
  }

  claim before LockedFolder.save_space(_, space) {
    entry.marked == space
      and LockedFolder.save_entry returned _
      and LockedFolder.remove_entry never called
  }

  claim before LockedFolder.remove_entry(_, removed) {
    removed == entry
      and (entry.marked is none or LockedFolder.save_space returned _)
      and every record in entry.records { LockedFolder.save_record(_, record) returned _ }
  }

  claim if succeeds { LockedFolder.remove_entry returned _ }

  {
    locked.make_journal()

    // A killed process may have removed an older entry and not synced that. A power cut mustn't
    // bring it back beside this one, since it would undo this change.
    locked.sync_journal()
    locked.save_entry(entry)
    for record in entry.records { locked.save_record(record) }
    if entry.marked is some(space) { locked.save_space(space) }
    locked.remove_entry(entry)
  } catch io.Error(cause) {
    fail InDoubt { cause }
  }
}

// The journal was read after the locks were taken, and each change in it that touches these units
// has been finished since.
pub spec fn are_settled(units: [Name]) -> Bool {
  (after SharedFolder.lock_file returned _ { SharedFolder.read_entries returned _ })
    and last SharedFolder.read_entries returned entries
    and every entry in entries {
      if entry.records.any(record => units.has(record.unit)) { commit(_, entry) returned _ }
    }
}

spec fn was_in_journal(entry: Entry) -> Bool {
  last SharedFolder.read_entries returned entries and entries.has(entry)
}

// Locks at least these units' records, and finishes any change to them that was left half done.
pub fn lock_settled(shared: SharedFolder, units: [Name]) -> LockedFolder {
  from shared
  claim before commit(_, entry) { was_in_journal(entry) }
  claim if succeeds { are_settled(units) }
  claim if succeeds { result.today() == shared.today }
  claim if succeeds {
    every unit in units { result.holds(unit) }
  }

  var wanted = Set.of(units)
  loop {
    invariant every unit in units { wanted.has(unit) }

    locked = shared.lock(wanted.keys())
    unfinished =
      shared.read_entries().filter(entry => entry.records.any(record => wanted.has(record.unit)))
    if unfinished.all(entry => entry.records.all(record => wanted.has(record.unit))) {
      finish_all(locked, unfinished)
      return locked
    }

    // The others may come earlier in the order, so this lets go of its locks and starts again.
    for entry in unfinished { wanted.extend(entry.records.map(record => record.unit)) }
  }
}

// Locks every record, and finishes every change that was left half done.
pub fn lock_all_settled(shared: SharedFolder) -> LockedFolder {
  claim before commit(_, entry) { was_in_journal(entry) }
  claim if succeeds { are_settled(shared.units()) }

  locked = shared.lock_all()
  finish_all(locked, shared.read_entries())
  locked
}

fn finish_all(locked: LockedFolder, entries: [Entry]) {
  proved require every entry in entries { locked.holds_all(entry.records) }
  claim if succeeds {
    every entry in entries { commit(_, entry) returned _ }
  }

  for entry in entries { commit(locked, entry) }
}
