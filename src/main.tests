// These tests run the real main on a simulated machine.
import file_details
import system { FakeDisk }
import server/scenarios {
  CommandResult, check_concurrent, main_host, read_file, run_command, write_file,
}
import ./helpers { alphabets, contractions, days, garden, months, planets, school, wide_words }

fn with_tool(scene: fn()) {
  scenarios.run(main, autostart: false, files: [("garden", garden)], scene)
}

fn refusal(exit_code: u8, message: Str) -> CommandResult {
  CommandResult { exit_code, stderr: "caterpillars: {message}\n" }
}

test "a run that can't make a sheet says why, and saves nothing" with scenarios {
  with_tool(() => {
    expect run_command("- -o out", input: "ant, bee")
      == refusal(1, "can't fill 48 squares: the words have only 6 letters. Add some more")
    expect run_command("- -o out", input: "ant\nb33")
      == refusal(2, `line 2 of the word list: "b33" isn't made of letters`)
    expect run_command("lost -o out") == refusal(2, `"lost": no such file or folder`)
    write_file("latin", [u8(0xe9)])
    expect run_command("latin -o out") == refusal(2, "the word list isn't UTF-8 text")
    expect run_command("garden -o out --shape blob").exit_code == 2
    expect run_command("garden -o garden").exit_code == 3
    expect read_file("out/puzzle.svg") is none and read_file("garden") == garden
  })
}

test "a run that can't make a sheet leaves the earlier ones alone" with scenarios {
  with_tool(() => {
    expect run_command("garden -o out --size small").exit_code == 0
    earlier = [read_file("out/puzzle.svg"), read_file("out/key.svg")]
    write_file("tee", "###\n.#.\n")
    expect run_command("- -o out --drawing tee", input: "ant, bee") == refusal(
      1,
      "can't fill 4 squares: no choice of the words has just that many letters. Add some of other lengths",
    )
    expect run_command("- -o out --drawing tee", input: "moth") == refusal(
      1,
      "can't fill 4 squares: no fair layout was found. Try other words, another shape or another seed",
    )
    expect run_command("- -o out", input: "b33").exit_code == 2
    expect [read_file("out/puzzle.svg"), read_file("out/key.svg")] == earlier
  })
}

test "two runs into one folder leave a matching pair" with scenarios {
  with_tool(
    () => check_concurrent(
      "garden -o out --size small --seed 1",
      "garden -o out --size small --seed 2",
    )
  )
}

test "a full disk doesn't cost the earlier puzzle its key" with scenarios {
  with_tool(() => {
    expect run_command("garden -o out --size small --seed 1").exit_code == 0
    main_host().edit_disk(disk => { disk.free_bytes = 0 })
    expect run_command("garden -o out --seed 2").exit_code == 3
    expect read_file("out/key.svg") is some(answers) and answers.contains("seed 1<")
  })
}

// Returns the name, the permissions and the text of each file in the folder.
fn files_in(folder: Path) -> List<(Text, Int?, Text)> {
  io.list_names(folder).map(name => {
    (name, file_details.metadata("{folder}/{name}", false)?.mode, io.read_text("{folder}/{name}"))
  })
}

test "a save replaces both sheets and keeps their permissions, or else changes nothing"
    with Fs, Disk, FileInfo, FileControl = FakeDisk.new() {
  (puzzle_mode, key_mode) = (each(0o644, 0o600, 0o444), each(0o644, 0o600, 0o444))
  room = each(0..=20)
  save("out", "old puzzle", "old key")
  file_details.chmod("out/puzzle.svg", puzzle_mode)
  file_details.chmod("out/key.svg", key_mode)
  Fs.free_bytes = room
  if room >= "new puzzle".size + "new key".size and puzzle_mode != 0o444 and key_mode != 0o444 {
    save("out", "new puzzle", "new key")
    expect files_in("out")
      == [("key.svg", key_mode, "new key"), ("puzzle.svg", puzzle_mode, "new puzzle")]
  } else {
    expect save("out", "new puzzle", "new key") fails io.Error { reason: :full | :denied, .. }
    expect files_in("out")
      == [("key.svg", key_mode, "old key"), ("puzzle.svg", puzzle_mode, "old puzzle")]
  }
}

// This disk can't sync a folder, so each sync that fails is one of a sheet.
test "if any sync of a new sheet fails, both old sheets stay"
    with Fs, Disk, FileInfo, FileControl = FakeDisk.new() {
  Fs.can_sync_folders = false
  save("out", "old puzzle", "old key")
  earlier = files_in("out")
  Fs.syncs_before_failure = each(0..10)
  save("out", "new puzzle", "new key") catch io.Error { .. } {
    expect Fs.has_met_fault and files_in("out") == earlier
    return
  }

  expect not Fs.has_met_fault
  expect files_in("out").map(((_, _, text)) => text) == ["new key", "new puzzle"]
}

test "whatever fails, a key is never left beside another puzzle" with scenarios {
  with_tool(() => {
    for run in ["old --seed 1", "out --seed 1", "new --seed 2"] {
      expect run_command("garden --size small -o {run}").exit_code == 0
    }

    simulate(() => { _ = run_command("garden --size small -o out --seed 2") })
    expect read_file("out/key.svg") is none or ["old", "new"].any(folder => {
      ["puzzle.svg", "key.svg"].all(name => read_file("out/{name}") == read_file("{folder}/{name}"))
    })
  })
}
