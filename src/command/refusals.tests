// A run that can't make a sheet says why, and saves nothing. `run_refused` checks the second half.
import server/scenarios { read_file, run_command, write_file }
import /src/helpers { garden }
import ./tool { make_sheets, refusal, run_refused, saved_in, with_tool }

test "a run that can't make a sheet says why, and saves nothing" with scenarios {
  with_tool(() => {
    expect run_refused("-", "ant, bee")
      == refusal(1, "can't fill 48 squares: the words have only 6 letters. Add some more")
    expect run_refused("-", "ant\nb33")
      == refusal(2, `line 2 of the word list: "b33" isn't made of letters`)
    expect run_refused("lost") == refusal(2, `"lost": no such file or folder`)
    write_file("latin", [u8(0xe9)])
    expect run_refused("latin") == refusal(2, "the word list isn't UTF-8 text")
    expect run_refused("garden --shape blob").exit_code == 2
    expect run_command("garden -o garden").exit_code == 3
    expect saved_in("out") == [none, none] and read_file("garden") == garden
  })
}

test "a run that can't make a sheet leaves the earlier ones alone" with scenarios {
  with_tool(() => {
    _ = make_sheets("garden --size small")
    write_file("tee", "###\n.#.\n")
    expect run_refused("- --drawing tee", "ant, bee") == refusal(
      1,
      "can't fill 4 squares: no choice of the words has just that many letters. Add some of other lengths",
    )
    expect run_refused("- --drawing tee", "moth") == refusal(
      1,
      "can't fill 4 squares: no fair layout was found. Try other words, another shape or another seed",
    )
    expect run_refused("-", "b33").exit_code == 2
  })
}

test "if the folder's name is taken by a file, it says so and leaves the file alone"
    with scenarios {
  with_tool(() => {
    contents = "This is a file, and not a folder.\n"
    write_file("taken.txt", contents)
    expect run_command("- --out taken.txt --drawing box --seed 8", input: "ant, snail\n")
      == refusal(3, `"taken.txt": it isn't a folder`)
    expect read_file("taken.txt") == contents
  })
}
