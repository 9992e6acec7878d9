// Lists the three folders while the collectors go on moving files through them.
import file_trees
import io
import system
import tasks
import ./names

pub type Stage = incoming | working | archive

// The order matters. A file that leaves one folder before it's listed there has moved on to a
// folder that's yet to be listed, so a file that travels forward can't slip through a look.
pub const order_of_travel: [Stage; 3] = [:incoming, :working, :archive]

pub data Folders { incoming: Path, working: Path, archive: Path }

pub fn Folders.of(self, stage: Stage) -> Path {
  match stage {
    :incoming => @incoming
    :working => @working
    :archive => @archive
  }
}

// `path` is below the stage's folder.
pub data Location { stage: Stage, path: Text }

pub fn Location.file_name(self) -> Str { @path.cut_last('/').1 else @path }

// A file with a temporary name is `arriving` if it has changed within the transit time.
pub type SightingKind = file | arriving | abandoned | not_file

// Something that a look saw in a folder.
pub data Sighting { location: Location, kind: SightingKind }

pub data Survey { first_look: List<Sighting>, second_look: List<Sighting> }

// The second look finds what the first can miss: a file that went back a folder, was renamed during
// a listing, or was briefly somewhere else.
pub fn run(folders: Folders, pause: Duration, transit: Duration) -> Survey {
  // A survey lists incoming, working and archive in that order, twice, and every listing succeeds.
  claim before list_folder(_, stage, _) {
    stage == match list_folder.calls.size {
      0 | 3 => Stage.incoming
      1 | 4 => Stage.working
      else => Stage.archive
    }
  }

  claim if succeeds { list_folder.calls.size == 6 and list_folder never failed _ }

  // Whatever a listing found is in one of the two looks.
  claim if succeeds {
    every list_folder(_, _, _) returned sightings {
      sightings.all(sighting => result.first_look.has(sighting) or result.second_look.has(sighting))
    }
  }

  first_look = look(folders, transit)
  if tasks.sleep(pause) is not :woke { fail io.error(folders.incoming, :canceled) }
  second_look = look(folders, transit)
  Survey { first_look, second_look }
}

fn look(folders: Folders, transit: Duration) -> List<Sighting> {
  var sightings = List<Sighting>()
  for stage in order_of_travel { sightings.append(list_folder(folders, stage, transit)) }
  sightings
}

// Fails if any part of the folder can't be read, since the files there would look missing.
fn list_folder(folders: Folders, stage: Stage, transit: Duration) -> List<Sighting> {
  var sightings = List<Sighting>()
  file_trees.walk_in(io.Folder.open_to_read(folders.of(stage)), walked => {
    location = Location { stage, path: system.decode_file_name(walked.relative_path) }
    match walked.event {
      :found(:folder) => {
        if is_ignored_folder(location.file_name()) or folders.has(location) { return :skip }
      }
      :found(:file) if names.is_temporary(location.file_name()) =>
        sightings.push(Sighting { location, kind: temporary_kind(walked, transit) })
      :found(:file) => sightings.push(Sighting { location, kind: :file })
      :found(_) => sightings.push(Sighting { location, kind: :not_file })
      :failed(:missing) | :leaving(..) => {}
      :failed(_) if is_ignored_folder(location.file_name()) => {}
      :failed(reason) => fail io.error(folders.path_of(location), reason)
    }

    :enter
  })

  sightings
}

fn temporary_kind(walked: file_trees.WalkEntry, transit: Duration) -> SightingKind {
  // If it has gone since the listing, it has most likely just been given its real name.
  metadata = file_trees.metadata_of(walked) else return :arriving

  // Unlike `modified`, this also tells of a collector that has just renamed an old file.
  if (Clock.now() - metadata.changed.moment()).abs() <= transit { :arriving } else { :abandoned }
}

// A hidden folder may be a snapshot, which would still show a file that has since been lost.
fn is_ignored_folder(name: Str) -> Bool { name.starts_with(".") or name == "lost+found" }

// One of the three folders may be inside another, and is then listed in its own turn.
fn Folders.has(self, subfolder: Location) -> Bool {
  path = @path_of(subfolder)
  for stage in order_of_travel {
    if io.is_same_file(path, @of(stage)) { return true }
  }

  false
}

pub fn Folders.path_of(self, location: Location) -> Path {
  if location.path.is_empty() { return @of(location.stage) }
  @of(location.stage).inside(location.path) else panic("a listed path is inside its folder")
}

pub fn Folders.are_distinct(self) -> Bool {
  not io.is_same_file(@incoming, @working)
    and not io.is_same_file(@incoming, @archive)
    and not io.is_same_file(@working, @archive)
}

pub fn Folders.display(self, location: Location) -> Text { @path_of(location).display() }
