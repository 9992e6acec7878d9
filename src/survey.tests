import file_details
import system { FakeDisk }

const folders = Folders { incoming: "in", working: "work", archive: "old" }

fn disk_with(paths: [Str]) -> FakeDisk {
  var disk = FakeDisk.new()
  for folder in ["in", "work", "old"] { disk.folders[folder] = true }
  for path in paths { disk.files[path] = [] }
  disk
}

fn described(sightings: [Sighting]) -> List<Text> {
  sightings.map(sighting => "{sighting.location.stage} {sighting.location.path} {sighting.kind}")
}

test "a look goes through the folders in their order of travel, and into subfolders"
    with Fs, Disk, FileInfo, FileControl = disk_with(["old/2027/01/a", "work/b", "in/c"]) {
  file_details.make_symlink("c", "in/link")
  survey = run(folders, 2s, 15m)
  expect described(survey.first_look)
    == ["incoming c file", "incoming link not_file", "working b file", "archive 2027/01/a file"]
  expect survey.second_look == survey.first_look
}

test "snapshots and lost+found are left out"
    with Fs, Disk, FileInfo, FileControl = disk_with(["old/.snapshot/a", "old/lost+found/b"]) {
  Fs.denied = ["old/lost+found"]
  expect run(folders, 2s, 15m).first_look.is_empty()
}

test "a folder inside another is listed once, in its own turn"
    with Fs, Disk, FileInfo, FileControl = disk_with(["in/done/a", "work/b"]) {
  survey = run(Folders { ..folders, archive: "in/done" }, 2s, 15m)
  expect described(survey.first_look) == ["working b file", "archive a file"]
}

test "a folder that can't be read fails the survey"
    with Fs, Disk, FileInfo, FileControl = disk_with(["old/2027/a"]) {
  Fs.denied = [each("in", "work", "old", "old/2027")]
  expect run(folders, 2s, 15m) fails io.Error { reason: :denied, .. }
}

test "a file with a temporary name is arriving, until it has been left for the transit time"
    with Fs, Disk, FileInfo, FileControl = disk_with([]) {
  Fs.time = Clock.now().micros() * 1000
  io.save("in/a.part", "half")
  survey = run(folders, pause: 16m, transit: 15m)
  expect described(survey.first_look) == ["incoming a.part arriving"]
  expect described(survey.second_look) == ["incoming a.part abandoned"]
}

test "whatever fails, a survey that ends has seen every file"
    with Fs, Disk, FileInfo, FileControl =
      disk_with(["in/a", "work/b", "old/2026/c", "old/2027/d"]) {
  simulate(() => {
    survey = run(folders, 2s, 15m) catch _ { return }
    expect survey.first_look.map(sighting => sighting.location.file_name()) == ["a", "b", "c", "d"]
    expect survey.second_look == survey.first_look
  })
}
