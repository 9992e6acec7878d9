fn sighting(stage: survey.Stage, path: Str) -> Sighting {
  Sighting { location: Location { stage, path }, kind: :file }
}

fn inventory_of(first_look: [Sighting], second_look: [Sighting]) -> Inventory {
  pattern = Pattern.parse(names.default_pattern) else panic("the pattern is valid")
  Inventory.of(Survey { first_look, second_look }, pattern)
}

test "a file counts once, whichever look saw it and wherever it was" {
  moved_from = sighting(:incoming, "A_1_202701070900")
  moved_to = sighting(:archive, "2027/A_1_202701070900")
  left = sighting(:working, "A_2_202701070915")
  arrived = sighting(:incoming, "A_003_202701070930")
  inventory = inventory_of([moved_from, left, moved_to], [arrived, moved_to])

  switch = inventory.switches.get("A") else panic("A has files")
  expect switch.counter_digits == 3
  expect switch.files.values() == [
    File {
      locations: [moved_from.location, moved_to.location],
      was_in_first_look: true,
      was_in_second_look: true,
    },
    File { locations: [left.location], was_in_first_look: true, was_in_second_look: false },
    File { locations: [arrived.location], was_in_first_look: false, was_in_second_look: true },
  ]
}

test "the strays are those that the second look saw" {
  notes = sighting(:working, "notes")
  link = Sighting { ..sighting(:archive, "A_1_202701070900"), kind: :not_file }
  inventory = inventory_of([sighting(:working, "lock"), notes], [notes, link])
  expect inventory.switches.is_empty()
  expect inventory.strays.keys() == [notes.location, link.location]
  expect inventory.strays.values() == [:bad_name, :not_file]
}

test "a file that's arriving is present but has no copy yet, and one that's abandoned is a stray" {
  arriving = Sighting { ..sighting(:incoming, "A_1_202701070900.part"), kind: :arriving }
  abandoned = Sighting { ..sighting(:incoming, "A_2_202701070915.part"), kind: :abandoned }
  inventory = inventory_of([], [arriving, abandoned])
  expect inventory.switches["A"].files.values()
    == [File { temporary: arriving.location, was_in_first_look: false, was_in_second_look: true }]
  expect inventory.strays.values() == [:abandoned]
}
