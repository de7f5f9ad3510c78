// The files in the shared folder:
//
//     complex.json          the units and spaces, which only a mark changes
//     residents/UNIT.json   one resident's record
//     journal/UNIT.json     a change that's being written, named after its first record
//     locks                 an empty file, with a byte to lock for each unit in complex.json
import file_trees
import io
import json { Json }
import system
import ./calendar { Today }
import ./locks { Locks }
import ./promises { have_own_spaces }
import ./resident { Name, Resident, Space }

pub data Complex { units: List<Name>, spaces: List<Space> }
Complex is Json { is_saved = true }

// The new records of one change. A mark's also has the space as complex.json is to have it.
pub data Entry { records: List<Resident>, marked: Space? = none }
  where records.size > 0 and (marked is none or records.any(record => record.space == marked))

Entry is Json { is_saved = true }

// A file doesn't hold what this program would have written there.
pub data Damaged { reason: Text }

// The complex has no unit or space of this name.
pub type Unknown = unit(Name) | space(Name)

fn Complex.mark(edit self, marked: Space) {
  claim @units == old @units and @spaces.size == (old @spaces).size
  claim every i, was in old @spaces {
    @spaces[i] == if was.name == marked.name { marked } else { was }
  }

  @spaces = @spaces.map(space => if space.name == marked.name { marked } else { space })
}

pub fn Complex.spaces_named(self, names: [Name]) -> List<Space> {
  by_name = Map.of(@spaces, space => (space.name, space))
  names.map(name => by_name.get(name) else fail Unknown.space(name))
}

// Records can each be valid and still not fit together, as when one is restored from a backup.
pub fn Complex.find_damage(self, records: [Resident]) -> Damaged? {
  claim (result is none) == have_own_spaces(records, @spaces)

  known = Set.of(@spaces)
  var holders = Map<Name, Size>()
  for at, record in records {
    invariant every name, holder in holders { holder < at and records[holder].space.name == name }

    (unit, space) = (record.unit, record.space.name)
    if not known.has(record.space) {
      return Damaged { reason: "{unit}'s space {space} doesn't match complex.json" }
    }

    if holders.get(space) is some(other) {
      return Damaged { reason: "{records[other].unit} and {unit} both have space {space}" }
    }

    holders[space] = at
  }

  none
}

// The folder, as one command has opened it. Other people can write to it, so it's reached through
// an io.Folder, which follows no link.
pub type SharedFolder {
  files: io.Folder,
  pub readonly complex_at_open: Complex,  // It may lack marks, whether half written or made since.
  lock_wait: Duration,
  pub readonly today: Today,
}

// The folder, while these units' records are locked. Nothing is written except through one of
// these.
pub type LockedFolder { shared: read SharedFolder, locks: Locks, units: ProofOnly<List<Name>> }

pub spec fn LockedFolder.today(self) -> Today { @shared.today }

pub spec fn LockedFolder.holds(self, unit: Name) -> Bool { @units.has(unit) }

pub spec fn LockedFolder.holds_all(self, records: [Resident]) -> Bool {
  every record in records { @holds(record.unit) }
}

pub spec fn LockedFolder.holds_everyone(self) -> Bool { @units == @shared.units() }

// Each unit that it holds has a byte in the lock file, and that byte is locked.
spec fn LockedFolder.has_its_locks(self) -> Bool {
  roster = @shared.units()
  (every unit in @units { roster.has(unit) }) and every number, unit in roster {
    if @holds(unit) { @locks.covers(number) }
  }
}

// Makes the folder, which appears whole or not at all. It fails if the name is taken.
pub fn create(path: Path, residents: [Resident]) {
  complex = Complex {
    units: residents.map(each => each.unit),
    spaces: residents.map(each => each.space),
  }

  options = system.TreeOptions { max_total_bytes: Size.largest(), mode: 0o666 }
  file_trees.save_tree_with(path, options, (edit tree) => {
    tree.add_file("complex.json", add => add(json.encode(complex)))
    tree.add_file("locks", _ => {})
    tree.add_folder("journal")
    for each in residents {
      tree.add_file(record_file(each.unit), add => add(json.encode(each)))
    }
  })
}

pub fn open(path: Path, lock_wait: Duration, today: Today) -> SharedFolder {
  claim if succeeds { io.sync_parent returned _ }

  files = io.Folder.open_to_edit(path)
  io.sync_parent(path)  // `create` may have been killed just before it made the name durable.
  complex = read_json<Complex>(files, "complex.json")
  SharedFolder { files, complex_at_open: complex, lock_wait, today }
}

// The units, in the roster's order. They never change.
pub fn SharedFolder.units(self) -> [Name] { @complex_at_open.units }

// Fails at the first name that no space has. That needs no lock, since no mark changes a name.
pub fn SharedFolder.check_space_names(self, names: [Name]) {
  _ = @complex_at_open.spaces_named(names)
}

// Locks these units' records, in the roster's order.
pub fn SharedFolder.lock(self, units: [Name]) -> LockedFolder {
  from self
  claim if succeeds { result.units == units and result.has_its_locks() }
  claim if succeeds { result.today() == @today }

  for unit in units {
    if not @units().has(unit) { fail Unknown.unit(unit) }
  }

  held = locks.lock_some(@lock_file(), @units().map(unit => units.has(unit)), @lock_wait)
  LockedFolder { shared: self, locks: held, units: proof_only(units) }
}

pub fn SharedFolder.lock_all(self) -> LockedFolder {
  claim if succeeds { result.units == @units() and result.has_its_locks() }
  claim if succeeds { result.holds_everyone() }

  held = locks.lock_all(@lock_file(), @lock_wait)
  LockedFolder { shared: self, locks: held, units: proof_only(@units()) }
}

// A missing file isn't made again, since another process may hold locks on the one that was there.
fn SharedFolder.lock_file(self) -> io.File { @files.open_to_write("locks", create: false) }

fn SharedFolder.read_record(self, unit: Name) -> Resident {
  claim if succeeds { result.unit == unit }
  claim if succeeds and result.has_confirmed { result.ring.size > 0 }

  record = read_json<Resident>(@files, record_file(unit))
  if record.unit != unit {
    fail Damaged { reason: "{record_file(unit)} is another unit's record" }
  }

  // A search would keep finding this resident free, and keep failing to offer them a ring.
  if record.has_confirmed and record.ring.is_empty() {
    fail Damaged { reason: "{unit} has confirmed, but is in no ring" }
  }

  record
}

// Reads every record with no lock, so they may be out of date, and from different moments.
pub fn SharedFolder.peek_records(self) -> List<Resident> {
  claim if succeeds { result.map(record => record.unit) == @units() }

  var unwritten = Map<Name, Resident>()
  for record in @read_entries().flat_map(entry => entry.records) {
    invariant every unit, newer in unwritten { newer.unit == unit }

    unwritten[record.unit] = record
  }

  @units().map(unit => unwritten.get(unit) else @read_record(unit))
}

// It's safe to call this with no lock, though other processes' entries may come and go meanwhile.
pub fn SharedFolder.read_entries(self) -> List<Entry> {
  claim if succeeds {
    every entry in result, record in entry.records { @units().has(record.unit) }
  }

  var entries = List<Entry>()
  names = @files.list_names("journal") catch io.Error { reason: :missing, .. } { [] }
  for name in names {
    // Saves that are under way have hidden names, and other programs leave files here too.
    if name.starts_with(".") or not name.ends_with(".json") { continue }
    file = "journal/{name}"
    entry = read_json<Entry>(@files, file) catch io.Error { reason: :missing, .. } { continue }
    if entry_file(entry) != file { fail Damaged { reason: "{file} is another unit's entry" } }
    if not entry.records.all(record => @units().has(record.unit)) {
      fail Damaged { reason: "{file} has an unknown unit" }
    }

    entries.push(entry)
  }

  entries
}

// Reads complex.json again. It lacks any mark that's still in the journal.
pub fn LockedFolder.read_complex_without_journal(self) -> Complex {
  spaces = read_json<Complex>(@shared.files, "complex.json").spaces
  Complex { units: @shared.units(), spaces }
}

// Returns the complex with every mark that has been made. A mark locks every record, so no other
// can be made while any lock is held.
pub fn LockedFolder.read_complex_with_all_marks(self) -> Complex {
  // The journal is read first, since another command may be finishing a mark that it has.
  unwritten = @shared.read_entries().filter_map(entry => entry.marked)
  var complex = @read_complex_without_journal()
  for marked in unwritten { complex.mark(marked) }
  complex
}

pub fn LockedFolder.read_record(self, unit: Name) -> Resident {
  proved require @holds(unit)
  claim if succeeds { result.unit == unit }

  @shared.read_record(unit)
}

pub fn LockedFolder.read_records(self, units: [Name]) -> List<Resident> {
  proved require every unit in units { @holds(unit) }
  claim if succeeds { result.map(record => record.unit) == units }

  units.map(unit => @read_record(unit))
}

pub fn LockedFolder.save_record(self, record: Resident) {
  proved require @holds(record.unit)
  claim never uses files except [io.Folder.save]
  claim if succeeds { io.Folder.save returned _ }
  claim before io.Folder.save(_, name, contents, _, durable) {
    name == record_file(record.unit) and json.spells(contents, record) and durable
  }

  @shared.files.save(record_file(record.unit), json.encode(record))
}

// Only one command at a time gets here. It holds the lock of the space's holder, and a new mark
// finishes every earlier one first.
pub fn LockedFolder.save_space(self, marked: Space) {
  claim never uses files except [files.read, io.Folder.save]
  claim if succeeds { io.Folder.save returned _ }
  claim before io.Folder.save(_, name, contents, _, durable) {
    name == "complex.json"
      and durable
      and any Complex.mark(changed, space) returned _ {
        space == marked and json.spells(contents, changed)
      }
  }

  var complex = @read_complex_without_journal()
  complex.mark(marked)
  @shared.files.save("complex.json", json.encode(complex))
}

pub fn LockedFolder.save_entry(self, entry: Entry) {
  proved require @holds_all(entry.records)
  claim never uses files except [io.Folder.save]
  claim if succeeds { io.Folder.save returned _ }
  claim before io.Folder.save(_, name, contents, _, durable) {
    name == entry_file(entry) and json.spells(contents, entry) and durable
  }

  @shared.files.save(entry_file(entry), json.encode(entry))
}

pub fn LockedFolder.remove_entry(self, entry: Entry) {
  proved require @holds_all(entry.records)
  claim never uses files except [io.Folder.remove]
  claim if succeeds { io.Folder.remove returned _ }
  claim before io.Folder.remove(_, name, _) { name == entry_file(entry) }

  @shared.files.remove(entry_file(entry))
}

// A backup tool may have dropped the empty folder. This syncs its name even if it's there, since
// another terminal may have made it and not synced that yet.
pub fn LockedFolder.make_journal(self) {
  claim never uses files except [io.Folder.make_folders]
  claim if succeeds { io.Folder.make_folders returned _ }
  claim before io.Folder.make_folders(_, name, _, durable) { name == "journal" and durable }

  @shared.files.make_folders("journal")
}

pub fn LockedFolder.sync_journal(self) {
  claim never uses files except [io.Folder.sync]
  claim if succeeds { io.Folder.sync(_, "journal") returned _ }

  @shared.files.sync("journal")
}

// Two changes can't need the same name at once, since each holds its first record's lock.
fn entry_file(entry: Entry) -> Text { "journal/{entry.records[0].unit}.json" }

fn record_file(unit: Name) -> Text { "residents/{unit}.json" }

fn read_json<T: Json + Owned>(files: io.Folder, name: Str) -> T {
  contents = files.read(name)
  json.decode_saved<T>(contents) catch e { fail Damaged { reason: "{name}: {e}" } }
}
