// Compares the copies of a file that was seen in more than one place.
import io
import ./audit { Transit }
import ./inventory
import ./survey { Folders, Location }

// A file that had only moved has one copy, and so its copies agree.
pub type Verdict =
  | agree
  | conflict(Location, Location)
  | being_written(Location)
  | compressed_differently(Location, Location)
  | unreadable(io.Error)

type OpenCopy { location: Location, file: io.File, stat: io.Stat }

// What each file holds, by its device and inode.
type Contents = Map<(Int, Int), List<u8>>

spec fn OpenCopy.bytes(self, disk: Contents) -> [u8] {
  disk.get((@stat.device, @stat.inode)) else []
}

// Whether a copy has stayed as `disk` has it, since it was opened.
spec fn OpenCopy.is_steady(self, disk: Contents) -> Bool {
  @stat.size == @bytes(disk).size and io.holds(@file.name, @bytes(disk))
}

spec fn were_steady(disk: Contents) -> Bool {
  every open_copy(_, _) returned found {
    if found is some(opened) { opened.is_steady(disk) }
  }
}

// Whether the copies that were opened are the same, where they're compressed in the same way.
spec fn are_alike(disk: Contents) -> Bool {
  every open_copy(_, _) returned first {
    every open_copy(_, _) returned second {
      if first is some(one)
          and second is some(other)
          and compression(one.location) == compression(other.location) {
        one.bytes(disk) == other.bytes(disk)
      }
    }
  }
}

// Whether no two of them differ, except that one may stop short.
spec fn start_alike(disk: Contents) -> Bool {
  every open_copy(_, _) returned first {
    every open_copy(_, _) returned second {
      if first is some(one)
          and second is some(other)
          and compression(one.location) == compression(other.location) {
        one.bytes(disk).is_prefix_of(other.bytes(disk))
          or other.bytes(disk).is_prefix_of(one.bytes(disk))
      }
    }
  }
}

pub fn check(folders: Folders, file: inventory.File, transit: Transit) -> Verdict {
  // A file that was seen in several places is compared, and a failure to do that is reported.
  claim if file.locations.size >= 2 {
    compare_present(seen_at: file.locations) returned result
      or (compare_present failed _ and result is :unreadable(_))
  } else {
    result is :agree | :being_written(_)
  }

  if file.locations.is_empty() and file.temporary is some(location) {
    return :being_written(location)
  }

  compare(folders, file.locations, transit)
}

fn compare(folders: Folders, seen_at: [Location], transit: Transit) -> Verdict {
  if seen_at.size < 2 { return :agree }
  compare_present(folders, seen_at, transit) catch e { :unreadable(e) }
}

fn compare_present(folders: Folders, seen_at: [Location], transit: Transit) -> Verdict {
  claim never uses files except [files.read]

  // If the copies hold still, they pass just when they're the same, and they're only awaited if
  // each is the start of another.
  claim every disk: Contents {
    if succeeds and were_steady(disk) {
      (result is :agree | :compressed_differently(_, _)) == are_alike(disk)
        and (result is :conflict(_, _) or start_alike(disk))
    }
  }

  // Unless a conflict ends the search, each copy is looked for in every folder.
  claim if succeeds and result is not :conflict(_, _) {
    every seen in seen_at {
      every stage: survey.Stage {
        open_copy(location: Location { stage, path: seen.path }) returned _
      }
    }
  }

  var verdict = Verdict.agree

  // The longest copy so far, of each kind of compression. The others all agree with its start.
  var longest = List<OpenCopy>()
  places = places_to_try(seen_at)
  for tried, location in places {
    invariant every place in places[..tried] { open_copy(location: place) returned _ }
    invariant verdict is :agree | :compressed_differently(_, _) | :being_written(_)
    invariant every i in 0..longest.size {
      every j in 0..i {
        compression(longest[i].location) != compression(longest[j].location)
      }
    }

    invariant every kept in longest { was_opened(kept) }
    invariant every disk: Contents {
      if were_steady(disk) {
        stand_for_all(longest, disk, is_exact: verdict is not :being_written(_))
      }
    }

    invariant every disk: Contents {
      if were_steady(disk) and verdict is :being_written(_) { not are_alike(disk) }
    }

    var found = open_copy(folders, location) else continue
    at = longest.find_where(other => compression(other.location) == compression(location)) else {
      if longest.first() is some(other) and verdict is :agree {
        verdict = :compressed_differently(other.location, location)
      }

      longest.push(found)
      continue
    }

    earlier = copy longest[at].location
    if found.stat.size > longest[at].stat.size { swap(edit found, edit longest[at]) }
    match relation(found, longest[at], transit) {
      :same => {}
      :unfinished(partial) => verdict = :being_written(partial)
      :different => return :conflict(earlier, location)
    }
  }

  verdict
}

// Whether each copy that was opened is the start of one in `longest`, or if `is_exact`, all of it.
spec fn stand_for_all(longest: [OpenCopy], disk: Contents, is_exact: Bool) -> Bool {
  every open_copy(_, _) returned found {
    if found is some(opened) {
      any kept in longest {
        compression(kept.location) == compression(opened.location)
          and opened.bytes(disk).is_prefix_of(kept.bytes(disk))
          and (not is_exact or opened.bytes(disk) == kept.bytes(disk))
      }
    }
  }
}

spec fn was_opened(kept: OpenCopy) -> Bool {
  any open_copy(_, _) returned some(opened) {
    opened.location == kept.location
      and opened.stat == kept.stat
      and opened.file.name == kept.file.name
  }
}

// The copies may have moved on since the survey, so each path is tried in every folder.
fn places_to_try(seen_at: [Location]) -> List<Location> {
  claim every seen in seen_at {
    every stage: survey.Stage { result.has(Location { stage, path: seen.path }) }
  }

  paths = Set.of(seen_at.map(location => location.path)).keys()
  survey.order_of_travel.flat_map(stage => paths.map(path => Location { stage, path }))
}

// Returns none if there's no regular file there. Once it's open, it may move without harm.
fn open_copy(folders: Folders, location: Location) -> OpenCopy? {
  claim if succeeds and result is some(opened) { opened.location == location }

  // A copy is only passed over if it was tried, and is gone or isn't a regular file.
  claim if succeeds { io.Folder.open(path: location.path) called }
  claim if succeeds and result is none {
    (any io.Folder.open(_, _) failed e {
      e.reason is :missing | :not_folder | :is_folder | :not_file | :link
    }) or any io.File.stat(_) returned stat { stat.kind is not :file }
  }

  folder = io.Folder.open_to_read(folders.of(location.stage))
  file = folder.open(location.path) catch e {
    if e.reason is :missing | :not_folder | :is_folder | :not_file | :link { return none }
    fail io.error(folders.path_of(location), e.reason)
  }

  stat = file.stat()
  if stat.kind is :file { OpenCopy { location, file, stat } } else { none }
}

const compressed_endings: List<Text> = [".gz", ".bz2", ".xz", ".zst", ".zip", ".Z"]

fn compression(location: Location) -> Int? {
  // Only these endings set a copy apart, and each from all the others.
  claim every at, ending in [".gz", ".bz2", ".xz", ".zst", ".zip", ".Z"] {
    (result == at) == location.path.ends_with(ending)
  }

  claim result is none | some(0..=5)

  compressed_endings.find_where(ending => location.path.ends_with(ending))
}

type Relation = same | unfinished(Location) | different

const chunk_bytes = 1 << 16

fn relation(shorter: OpenCopy, longer: OpenCopy, transit: Transit) -> Relation {
  proved require shorter.stat.size <= longer.stat.size
  claim never uses files except [files.read]
  claim every disk: Contents {
    (these, those) = (shorter.bytes(disk), longer.bytes(disk))
    if succeeds and shorter.is_steady(disk) and longer.is_steady(disk) {
      match result {
        :same => these == those
        :unfinished(location) =>
          location == shorter.location and these != those and these.is_prefix_of(those)
        :different => these != those
      }
    }
  }

  if shorter.stat.is_same_file(longer.stat) { return :same }

  // A move to another disk leaves a short copy for a while. One that stays short is damaged.
  is_short = shorter.stat.size < longer.stat.size
  if is_short and (Clock.now() - shorter.stat.modified.moment()).abs() > transit {
    return :different
  }

  for at in 0..shorter.stat.size by chunk_bytes {
    invariant every disk: Contents {
      if shorter.is_steady(disk) and longer.is_steady(disk) {
        shorter.bytes(disk)[..min(at, shorter.stat.size)]
          == longer.bytes(disk)[..min(at, shorter.stat.size)]
      }
    }

    size = min(chunk_bytes, shorter.stat.size - at)

    // A file that ends early is being written again from its start.
    these = shorter.file.read_exact(at, size) else return :unfinished(shorter.location)
    those = longer.file.read_exact(at, size) else return :unfinished(longer.location)
    if these != those { return :different }
  }

  if is_short { :unfinished(shorter.location) } else { :same }
}
