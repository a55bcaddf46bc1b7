// The tests of the whole command are in src/command.
import file_details
import system { FakeDisk }

// Returns the name, the permissions and the text of each file in the folder.
fn files_in(folder: Path) -> List<(Text, Int?, Text)> {
  io.list_names(folder).map(name => {
    (name, file_details.metadata("{folder}/{name}", false)?.mode, io.read_text("{folder}/{name}"))
  })
}

test "a save replaces both sheets and keeps their permissions, or else changes nothing"
    with Fs, Disk, FileInfo, FileControl = FakeDisk.new() {
  (puzzle_mode, key_mode) = (each(0o644, 0o600, 0o444), each(0o644, 0o600, 0o444))
  room = each(0..=20)
  save("out", "old puzzle", "old key")
  file_details.chmod("out/puzzle.svg", puzzle_mode)
  file_details.chmod("out/key.svg", key_mode)
  Fs.free_bytes = room
  if room >= "new puzzle".size + "new key".size and puzzle_mode != 0o444 and key_mode != 0o444 {
    save("out", "new puzzle", "new key")
    expect files_in("out")
      == [("key.svg", key_mode, "new key"), ("puzzle.svg", puzzle_mode, "new puzzle")]
  } else {
    expect save("out", "new puzzle", "new key") fails io.Error { reason: :full | :denied, .. }
    expect files_in("out")
      == [("key.svg", key_mode, "old key"), ("puzzle.svg", puzzle_mode, "old puzzle")]
  }
}

// This disk can't sync a folder, so each sync that fails is one of a sheet.
test "if any sync of a new sheet fails, both old sheets stay"
    with Fs, Disk, FileInfo, FileControl = FakeDisk.new() {
  Fs.can_sync_folders = false
  save("out", "old puzzle", "old key")
  earlier = files_in("out")
  Fs.syncs_before_failure = each(0..10)
  save("out", "new puzzle", "new key") catch io.Error { .. } {
    expect Fs.has_met_fault and files_in("out") == earlier
    return
  }

  expect not Fs.has_met_fault
  expect files_in("out").map(((_, _, text)) => text) == ["new key", "new puzzle"]
}
