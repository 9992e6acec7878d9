import system { FakeDisk }
import tasks

const folders = Folders { incoming: "in", working: "work", archive: "old" }
const incoming = Location { stage: :incoming, path: "a" }
const working = Location { stage: :working, path: "a" }
const archived = Location { stage: :archive, path: "2027/a" }

fn empty_folders() -> FakeDisk {
  var disk = FakeDisk.new()
  for folder in ["in", "work", "old/2027"] { disk.folders[folder] = true }
  disk
}

with Fs, Disk, FileInfo, FileControl = empty_folders()

fn put(location: Location, contents: [u8]) {
  Fs.time = Clock.now().micros() * 1000
  io.save(folders.path_of(location), contents)
}

test "settled copies conflict just when their bytes differ" (contents: [List<u8>; 3]) {
  for at, location in [incoming, working, archived] { put(location, contents[at]) }
  _ = tasks.sleep(16m)
  verdict = compare(folders, [incoming, working, archived], 15m)
  if contents.all(other => other == contents[0]) {
    expect verdict == :agree
  } else {
    expect verdict is :conflict(_, _)
  }
}

test "one changed byte is found, wherever it is" {
  var bytes = List.filled(2 * chunk_bytes + 1, u8(7))
  put(incoming, bytes)
  put(archived, bytes)
  expect compare(folders, [incoming, archived], 15m) == :agree

  bytes[each(0, chunk_bytes - 1, chunk_bytes, 2 * chunk_bytes)] = 8
  put(archived, bytes)
  expect compare(folders, [incoming, archived], 15m) == :conflict(incoming, archived)
}

test "a copy that has moved on is followed" {
  put(working, "new")
  expect compare(folders, [incoming, archived], 15m) == :agree
  put(archived, "old")
  expect compare(folders, [incoming, archived], 15m) == :conflict(working, archived)
}

test "a short copy is being written, until it has been left for the transit time" {
  (short, whole) = each((incoming, archived), (archived, incoming))
  put(whole, "abcdef")
  put(short, "abc")
  expect compare(folders, [incoming, archived], 15m) == :being_written(short)
  _ = tasks.sleep(16m)
  expect compare(folders, [incoming, archived], 15m) == :conflict(incoming, archived)
}

test "a copy that's being written doesn't hide a conflict between two others" {
  put(incoming, "abc")
  put(working, "abcdef")
  put(archived, "abcxyz")
  expect compare(folders, [incoming, working, archived], 15m) == :conflict(working, archived)
}

test "a compressed copy isn't compared with a plain one" {
  packed = Location { stage: :archive, path: "a.gz" }
  put(incoming, "plain")
  put(packed, "packed")
  expect compare(folders, [incoming, packed], 15m) == :compressed_differently(incoming, packed)
}

test "a copy that can't be read isn't taken to agree" {
  put(incoming, "same")
  put(archived, "same")
  Fs.denied = ["old/2027/a"]
  expect compare(folders, [incoming, archived], 15m) is :unreadable(_)
}
