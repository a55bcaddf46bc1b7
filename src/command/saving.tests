// A failed save keeps the old sheets where it can, and never leaves a key beside another puzzle.
import file_details
import io
import system { FakeDisk }
import server/scenarios { check_concurrent, main_host, read_file, run_command }
import /src/saving { save }
import ./tool { make_sheets, run_refused, saved_in, with_tool }

test "two runs into one folder leave a matching pair" with scenarios {
  with_tool(() => {
    check_concurrent("garden -o out --size small --seed 1", "garden -o out --size small --seed 2")
  })
}

test "a full disk doesn't cost the earlier puzzle its key" with scenarios {
  with_tool(() => {
    expect make_sheets("garden --size small --seed 1").svgs[1].contains("seed 1<")
    main_host().edit_disk(disk => { disk.free_bytes = 0 })
    expect run_refused("garden --seed 2").exit_code == 3
  })
}

test "whatever fails, a key is never left beside another puzzle" with scenarios {
  with_tool(() => {
    for run in ["old --seed 1", "out --seed 1", "new --seed 2"] {
      expect run_command("garden --size small -o {run}").exit_code == 0
    }

    simulate(() => { _ = run_command("garden --size small -o out --seed 2") })
    expect read_file("out/key.svg") is none
      or [saved_in("old"), saved_in("new")].has(saved_in("out"))
  })
}

// Returns the name, the permissions and the text of each file in the folder.
fn files_in(folder: Path) -> List<(Text, Int?, Text)> {
  io.list_names(folder).map(name => {
    (name, file_details.metadata("{folder}/{name}", false)?.mode, io.read_text("{folder}/{name}"))
  })
}

test "a save replaces both sheets and keeps their permissions, or else changes nothing"
    with Fs, Disk, FileInfo, FileControl = FakeDisk.new() {
  (puzzle_mode, key_mode) = (each(0o644, 0o600, 0o444), each(0o644, 0o600, 0o444))
  room = each(0..=20)
  save("out", "old puzzle", "old key")
  file_details.chmod("out/puzzle.svg", puzzle_mode)
  file_details.chmod("out/key.svg", key_mode)
  Fs.free_bytes = room
  if room >= "new puzzle".size + "new key".size and puzzle_mode != 0o444 and key_mode != 0o444 {
    save("out", "new puzzle", "new key")
    expect files_in("out")
      == [("key.svg", key_mode, "new key"), ("puzzle.svg", puzzle_mode, "new puzzle")]
  } else {
    expect save("out", "new puzzle", "new key") fails io.Error { reason: :full | :denied, .. }
    expect files_in("out")
      == [("key.svg", key_mode, "old key"), ("puzzle.svg", puzzle_mode, "old puzzle")]
  }
}

// This disk can't sync a folder, so each sync that fails is one of a sheet.
test "if any sync of a new sheet fails, both old sheets stay"
    with Fs, Disk, FileInfo, FileControl = FakeDisk.new() {
  Fs.can_sync_folders = false
  save("out", "old puzzle", "old key")
  earlier = files_in("out")
  Fs.syncs_before_failure = each(0..10)
  save("out", "new puzzle", "new key") catch io.Error { .. } {
    expect Fs.has_met_fault and files_in("out") == earlier
    return
  }

  expect not Fs.has_met_fault
  expect files_in("out").map(((_, _, text)) => text) == ["new key", "new puzzle"]
}
