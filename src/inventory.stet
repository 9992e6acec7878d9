// Sorts what a survey saw by switch and by file.
import ./names { Pattern, Stamp }
import ./survey { Entry, Location, Survey }

// A file that was on the move has several locations, as does one that has several copies.
// One that's still arriving has none, and just a temporary name.
pub data File {
  locations: List<Location> = [],
  temporary: Location? = none,
  was_in_first_look: Bool,
}

pub data Switch { files: Map<Stamp, File> = Map(), counter_digits: Int = 0 }

pub table StrayReason | message: Str {
  bad_name            | "the name doesn't match the pattern"
  abandoned           | "it has a temporary name, and has been left unchanged"
  not_file            | "it's a link or a special file"
}

pub data Inventory {
  switches: Map<Text, Switch> = Map(),
  strays: Map<Location, StrayReason> = Map(),
}

// A file counts as present if either look saw it.
pub fn Inventory.of(seen: Survey, pattern: Pattern) -> Inventory {
  var inventory = Inventory {}
  for entry in seen.first_look { inventory.add(entry, pattern, is_first_look: true) }

  // A stray that's gone by the second look isn't worth a line in the report.
  inventory.strays.clear()
  for entry in seen.second_look { inventory.add(entry, pattern, is_first_look: false) }
  inventory
}

fn Inventory.add(edit self, entry: Entry, pattern: Pattern, is_first_look: Bool) {
  file_name = entry.location.file_name()
  parsed = match entry.kind {
    :file => pattern.read(file_name)
    :arriving => pattern.read_temporary(file_name)
    :abandoned => return @strays.put(entry.location, :abandoned)
    :not_file => return @strays.put(entry.location, :not_file)
  }

  name = parsed else return @strays.put(entry.location, :bad_name)
  edit switch = @switches.get_or_insert(name.switch, Switch {})
  switch.counter_digits = max(switch.counter_digits, name.counter_digits)
  edit file = switch.files.get_or_insert(name.stamp, File { was_in_first_look: is_first_look })
  if entry.kind is :arriving {
    file.temporary = entry.location
  } else {
    file.locations.push_unique(entry.location)
  }
}
