// Reads and changes records while other terminals do too. Each function here locks what it needs,
// and has let go by the time that it returns.
import ./folder { SharedFolder }
import ./group { Action, Group }
import ./resident { Name, Resident }

// Carries out one resident's action, and returns their group as it then is.
pub fn act(shared: SharedFolder, unit: Name, action: Action) -> Group {
  _locks = shared.lock([unit])
  was = shared.read_record(unit)
  var now = Group.of([was])
  now.apply(0, action)
  if now.members[0] != was { shared.save_record(now.members[0]) }
  now
}

// Returns every record, as they all were at one moment.
pub fn snapshot(shared: SharedFolder) -> List<Resident> {
  _locks = shared.lock_all()
  shared.read_records(shared.complex.units)
}
