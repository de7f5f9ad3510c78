// Reads and changes records while other terminals do too. Each function here locks what it needs,
// and has let go by the time that it returns.
import ./folder { Entry, SharedFolder }
import ./group { Action, Group }
import ./journal
import ./resident { Name, Resident }

// Carries out one resident's action, and returns their group as it then is.
pub fn act(shared: SharedFolder, unit: Name, action: Action) -> Group {
  _locks = journal.lock_settled(shared, [unit])
  was = shared.read_record(unit)
  var now = Group.of([was])
  now.apply(0, action)
  if now.members[0] != was { journal.commit(shared, Entry { records: now.members }) }
  now
}

// Returns every record, as they all were at one moment.
pub fn snapshot(shared: SharedFolder) -> List<Resident> {
  _locks = journal.lock_all_settled(shared)
  shared.read_records(shared.complex.units)
}
