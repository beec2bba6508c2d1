test "the lesson stays smooth with triggers, and crawls without them" {
  var plain = Laptop([]), guarded = Laptop(triggers), notes = List<Text>()
  for second in 0..10 {
    (without, with_triggers) = (plain.run_a_second(), guarded.run_a_second())
    expect if second < Program.updater.starts { without.frames == 50 } else { without.frames < 10 }
    expect with_triggers.frames > 35
    notes.append(with_triggers.notes)
  }

  expect notes == [
    "storage: froze updater",
    "thawed updater",
    "storage: froze updater",
    "processor: froze encoder",
  ]
}
