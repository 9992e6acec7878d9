// Compares the copies of a file that was seen in more than one place.
import io
import ./audit { Transit }
import ./inventory
import ./survey { Folders, Location }

// A file that had only moved has one copy, and so its copies agree.
pub type Verdict =
  | agree
  | conflict(Location, Location)
  | being_written(Location)
  | compressed_differently(Location, Location)
  | unreadable(io.Error)

type OpenCopy { location: Location, file: io.File, stat: io.Stat }

pub fn check(folders: Folders, file: inventory.File, transit: Transit) -> Verdict {
  if file.locations.is_empty() and file.temporary is some(location) {
    return :being_written(location)
  }

  compare(folders, file.locations, transit)
}

fn compare(folders: Folders, seen_at: [Location], transit: Transit) -> Verdict {
  if seen_at.size < 2 { return :agree }
  compare_present(folders, seen_at, transit) catch e { :unreadable(e) }
}

fn compare_present(folders: Folders, seen_at: [Location], transit: Transit) -> Verdict {
  var verdict = Verdict.agree

  // The longest copy so far, of each kind of compression. The others all agree with its start.
  var longest = List<OpenCopy>()
  for location in places_to_try(seen_at) {
    var found = open_copy(folders, location) else continue
    at = longest.find_where(other => compression(other.location) == compression(location)) else {
      if longest.first() is some(other) and verdict is :agree {
        verdict = :compressed_differently(other.location, location)
      }

      longest.push(found)
      continue
    }

    earlier = copy longest[at].location
    if found.stat.size > longest[at].stat.size { swap(edit found, edit longest[at]) }
    match relation(found, longest[at], transit) {
      :same => {}
      :unfinished(partial) => verdict = :being_written(partial)
      :different => return :conflict(earlier, location)
    }
  }

  verdict
}

// The copies may have moved on since the survey, so each path is tried in every folder.
fn places_to_try(seen_at: [Location]) -> List<Location> {
  paths = Set.of(seen_at.map(location => location.path)).keys()
  survey.order_of_travel.flat_map(stage => paths.map(path => Location { stage, path }))
}

// Returns none if there's no regular file there. Once it's open, it may move without harm.
fn open_copy(folders: Folders, location: Location) -> OpenCopy? {
  folder = io.Folder.open_to_read(folders.of(location.stage))
  file = folder.open(location.path) catch e {
    if e.reason is :missing | :not_folder | :is_folder | :not_file | :link { return none }
    fail io.error(folders.path_of(location), e.reason)
  }

  stat = file.stat()
  if stat.kind is :file { OpenCopy { location, file, stat } } else { none }
}

const compressed_endings: List<Text> = [".gz", ".bz2", ".xz", ".zst", ".zip", ".Z"]

fn compression(location: Location) -> Int? {
  compressed_endings.find_where(ending => location.path.ends_with(ending))
}

type Relation = same | unfinished(Location) | different

const chunk_bytes = 1 << 16

fn relation(shorter: OpenCopy, longer: OpenCopy, transit: Transit) -> Relation {
  if shorter.stat.is_same_file(longer.stat) { return :same }

  // A move to another disk leaves a short copy for a while. One that stays short is damaged.
  is_short = shorter.stat.size < longer.stat.size
  if is_short and (Clock.now() - shorter.stat.modified.moment()).abs() > transit {
    return :different
  }

  for at in 0..shorter.stat.size by chunk_bytes {
    size = min(chunk_bytes, shorter.stat.size - at)

    // A file that ends early is being written again from its start.
    these = shorter.file.read_exact(at, size) else return :unfinished(shorter.location)
    those = longer.file.read_exact(at, size) else return :unfinished(longer.location)
    if these != those { return :different }
  }

  if is_short { :unfinished(shorter.location) } else { :same }
}
