import system { FakeLog, FakeStdout }

test "the demo tells its story" {
  var stdout = FakeStdout.new()
  code = with Console = edit stdout, Log = FakeLog.new() { main() }
  expect code == 0
  expect stdout.out.utf8_lossy().trim_end() == """
    Two notes and then their folder are deleted, and a new folder takes its name:
      trip
      [trash] budget: 1 entry, 8 bytes
      [trash] route: 1 entry, 5 bytes
      [trash] trip: 2 entries, 10 bytes
    The budget can't go back yet: the parent is in the trash, in parcel 3.
    The old folder comes back under a free name, without the earlier deletions:
      trip
      trip (1)
        packing
      [trash] budget: 1 entry, 8 bytes
      [trash] route: 1 entry, 5 bytes
    Now the budget can follow it:
      trip
      trip (1)
        budget
        packing
      [trash] route: 1 entry, 5 bytes
    A month later, route is purged.
    """
}
