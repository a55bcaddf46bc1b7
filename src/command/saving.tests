// A save that fails keeps the old sheets where it can, and never leaves a key beside another
// puzzle.
import server/scenarios { check_concurrent, main_host, read_file, run_command }
import ./tool { make_sheets, run_refused, saved_in, with_tool }

test "two runs into one folder leave a matching pair" with scenarios {
  with_tool(() => {
    check_concurrent("garden -o out --size small --seed 1", "garden -o out --size small --seed 2")
  })
}

test "a full disk doesn't cost the earlier puzzle its key" with scenarios {
  with_tool(() => {
    expect make_sheets("garden --size small --seed 1").svgs[1].contains("seed 1<")
    main_host().edit_disk(disk => { disk.free_bytes = 0 })
    expect run_refused("garden --seed 2").exit_code == 3
  })
}

test "whatever fails, a key is never left beside another puzzle" with scenarios {
  with_tool(() => {
    for run in ["old --seed 1", "out --seed 1", "new --seed 2"] {
      expect run_command("garden --size small -o {run}").exit_code == 0
    }

    simulate(() => { _ = run_command("garden --size small -o out --seed 2") })
    expect read_file("out/key.svg") is none
      or [saved_in("old"), saved_in("new")].has(saved_in("out"))
  })
}
