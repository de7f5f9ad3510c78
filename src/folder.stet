// The files in the shared folder:
//
//     complex.json          the units and spaces, which never change
//     residents/UNIT.json   one resident's record
import file_trees
import io
import json { Json }
import system
import ./resident { Name, Resident, Space }

pub data Complex { units: List<Name>, spaces: List<Space> }
Complex is Json { is_saved = true }

// A file doesn't hold what this program would have written there.
pub data Damaged { reason: Text }

// Other people can write to the folder, so it's reached through an io.Folder, which follows no
// link.
pub type SharedFolder { files: io.Folder, pub readonly complex: Complex }

// Makes the folder, which appears whole or not at all. It never replaces one that has files in it.
pub fn create(path: Path, residents: [Resident]) {
  complex = Complex {
    units: residents.map(each => each.unit),
    spaces: residents.map(each => each.space),
  }

  options = system.TreeOptions { max_total_bytes: Size.largest(), mode: 0o666 }
  file_trees.save_tree_with(path, options, (edit tree) => {
    tree.add_file("complex.json", add => add(json.encode(complex)))
    for each in residents {
      tree.add_file(record_file(each.unit), add => add(json.encode(each)))
    }
  })
}

pub fn open(path: Path) -> SharedFolder {
  files = io.Folder.open_to_edit(path)
  complex = read_json<Complex>(files, "complex.json")
  SharedFolder { files, complex }
}

pub fn SharedFolder.read_record(self, unit: Name) -> Resident {
  record = read_json<Resident>(@files, record_file(unit))
  if record.unit != unit {
    fail Damaged { reason: "{record_file(unit)} is another unit's record" }
  }

  record
}

pub fn SharedFolder.read_records(self, units: [Name]) -> List<Resident> {
  units.map(unit => @read_record(unit))
}

fn record_file(unit: Name) -> Text { "residents/{unit}.json" }

fn read_json<T: Json + Owned>(files: io.Folder, name: Str) -> T {
  contents = files.read(name)
  json.decode_saved<T>(contents) catch e { fail Damaged { reason: "{name}: {e}" } }
}
