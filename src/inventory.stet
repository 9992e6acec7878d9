// Sorts what a survey saw by switch and by file.
import ./names { Pattern, Stamp }
import ./survey { Sighting, Location, Survey }

// A file that was on the move has several locations, as does one that has several copies.
// One that's still arriving has none, and just a temporary name.
pub data File {
  locations: List<Location> = [],
  temporary: Location? = none,
  was_in_first_look: Bool,
  was_in_second_look: Bool,
}

pub data Switch { files: Map<Stamp, File> = Map(), counter_digits: Int = 0 }

pub table StrayReason | message: Str {
  bad_name            | "the name doesn't match the pattern"
  abandoned           | "it has a temporary name, and has been left unchanged"
  not_file            | "it's a link or a special file"
}

pub data Inventory {
  switches: Map<Text, Switch> = Map(),
  strays: Map<Location, StrayReason> = Map(),
}

pub spec fn Inventory.file(self, switch: Text, stamp: Stamp) -> File? {
  (try @switches.get(switch)).files.get(stamp)
}

// Whether a sighting is this file of this switch, complete or still arriving.
pub spec fn shows(sighting: Sighting, pattern: Pattern, switch: Text, stamp: Stamp) -> Bool {
  parsed = match sighting.kind {
    :file => pattern.read(sighting.location.file_name())
    :arriving => pattern.read_temporary(sighting.location.file_name())
    :abandoned | :not_file => none
  }

  parsed is some(name) and name.switch == switch and name.stamp == stamp
}

pub fn Inventory.of(seen: Survey, pattern: Pattern) -> Inventory {
  // A file counts as present just when either look saw it.
  claim every switch: Text, stamp: Stamp {
    (result.file(switch, stamp) is not none)
      == (seen.first_look.any(sighting => shows(sighting, pattern, switch, stamp))
        or seen.second_look.any(sighting => shows(sighting, pattern, switch, stamp)))
  }

  // It's marked as seen by each look just when it was.
  claim every switch: Text, stamp: Stamp {
    (result.file(switch, stamp) is some(file) and file.was_in_first_look)
      == seen.first_look.any(sighting => shows(sighting, pattern, switch, stamp))
  }

  claim every switch: Text, stamp: Stamp {
    (result.file(switch, stamp) is some(file) and file.was_in_second_look)
      == seen.second_look.any(sighting => shows(sighting, pattern, switch, stamp))
  }

  // Its locations are just those where either look saw a complete copy.
  claim every switch: Text, stamp: Stamp, location: Location {
    complete = Sighting { location, kind: :file }
    (result.file(switch, stamp) is some(file) and file.locations.has(location))
      == (shows(complete, pattern, switch, stamp)
        and (seen.first_look.has(complete) or seen.second_look.has(complete)))
  }

  var inventory = Inventory {}
  for sighting in seen.first_look { inventory.add(sighting, pattern, is_first_look: true) }

  // A stray that's gone by the second look isn't worth a line in the report.
  inventory.strays.clear()
  for sighting in seen.second_look { inventory.add(sighting, pattern, is_first_look: false) }
  inventory
}

fn Inventory.add(edit self, sighting: Sighting, pattern: Pattern, is_first_look: Bool) {
  claim every switch: Text, stamp: Stamp {
    (was, now) = ((old self).file(switch, stamp), @file(switch, stamp))
    is_shown = shows(sighting, pattern, switch, stamp)
    (now is not none) == (was is not none or is_shown)
      and (now is some(file) and file.was_in_first_look)
        == ((was is some(file) and file.was_in_first_look) or (is_shown and is_first_look))
      and (now is some(file) and file.was_in_second_look)
        == ((was is some(file) and file.was_in_second_look) or (is_shown and not is_first_look))
  }

  claim every switch: Text, stamp: Stamp, location: Location {
    (@file(switch, stamp) is some(file) and file.locations.has(location))
      == (((old self).file(switch, stamp) is some(file) and file.locations.has(location))
        or (sighting == Sighting { location, kind: :file }
          and shows(sighting, pattern, switch, stamp)))
  }

  file_name = sighting.location.file_name()
  parsed = match sighting.kind {
    :file => pattern.read(file_name)
    :arriving => pattern.read_temporary(file_name)
    :abandoned => return @strays.put(sighting.location, :abandoned)
    :not_file => return @strays.put(sighting.location, :not_file)
  }

  name = parsed else return @strays.put(sighting.location, :bad_name)
  edit switch = @switches.get_or_insert(name.switch, Switch {})
  switch.counter_digits = max(switch.counter_digits, name.counter_digits)
  unseen = File { was_in_first_look: false, was_in_second_look: false }
  edit file = switch.files.get_or_insert(name.stamp, unseen)
  if is_first_look { file.was_in_first_look = true } else { file.was_in_second_look = true }
  if sighting.kind is :arriving {
    file.temporary = sighting.location
  } else {
    file.locations.push_unique(sighting.location)
  }
}
