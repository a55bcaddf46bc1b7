// The tests in this folder run the real main on a simulated machine, and have a file for each rule.
// These are the helpers that they share.
import server/scenarios { CommandResult, read_file, run_command }
import /src/helpers { garden }
import /src/main
import /src/printed { Printed, expect_fair_pair, read_sheet }
import /src/puzzles { Level }

// The machine has a list called garden, and a drawing of eight squares called box.
pub fn with_tool(scene: fn()) {
  files: [(Str, [u8]); 2] = [("garden", garden), ("box", "####\n####\n")]
  scenarios.run(main.main, autostart: false, files: files, scene)
}

// What a run printed, its two files with the puzzle first, and what a reader sees in them.
pub data Sheets { stdout: Text, svgs: List<Text>, puzzle: Printed, key: Printed }

// Runs the command, which has to save a fair puzzle and its key.
pub fn make_sheets(arguments: Str, input: Str = "", folder: Str = "out") -> Sheets {
  outcome = run_command("{arguments} -o {folder}", input: input)
  expect outcome.stderr == "" and outcome.exit_code == 0
  svgs = saved_in(folder).map(svg => svg else panic("both sheets are saved"))
  (puzzle, key) = (read_sheet(svgs[0]), read_sheet(svgs[1]))
  level = Level.all.first_where(level => arguments.contains("--level {level.name}")) else Level.easy
  expect_fair_pair(puzzle, key, level is :easy, arguments.contains("--no-accents"))
  Sheets { stdout: outcome.stdout, svgs, puzzle, key }
}

// Returns the words under the grid, as they're listed.
pub fn Sheets.words(self) -> List<Text> { @puzzle.list.map(entry => entry.label) }

// Returns what the command prints once it has saved.
pub fn report(footer: Str, left_out: Str = "") -> Text {
  saved = "Saved puzzle.svg and key.svg: {footer}\n"
  if left_out.is_empty() { saved } else { "{saved}Left out: {left_out}\n" }
}

// Returns the text of the puzzle and then of the key, or none for one that isn't there.
pub fn saved_in(folder: Str) -> List<Text?> {
  [read_file("{folder}/puzzle.svg"), read_file("{folder}/key.svg")]
}

// Runs the command, which has to fail, and leave both sheets as they were or save neither.
pub fn run_refused(arguments: Str, input: Str = "") -> CommandResult {
  earlier = saved_in("out")
  outcome = run_command("{arguments} -o out", input: input)
  expect outcome.exit_code != 0 and saved_in("out") == earlier
  outcome
}

pub fn refusal(exit_code: u8, message: Str) -> CommandResult {
  CommandResult { exit_code, stderr: "caterpillars: {message}\n" }
}

// How a refusal ends when its words can't share any sheet, and when they can't share an easy one.
pub const at_no_level = "so they can't share a sheet at any level. Take one off the list"
pub const not_if_easy = "so they can't share an easy sheet. The medium level allows them"
