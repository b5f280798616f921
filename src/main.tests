// Runs the real main on a simulated machine, for the tests in end_to_end/. That folder has a file
// for each feature.
import server/scenarios { run_command }
import ./samples { chip_text }

pub const load_text = """
  run 2ms
  timer core=0 at=0 work=100us
  interrupt core=1 at=200us work=10us
  """

// Runs the scene with these two texts in the files `chip` and `load`.
pub fn with_tool(chip: Str = chip_text, load: Str = load_text, scene: fn()) {
  scenarios.run(main, autostart: false, files: [("chip", chip), ("load", load)], scene)
}

// Returns the timeline that a command prints, with | for each tab and without its last newline.
pub fn timeline_of(command: Str, input: Str = "") -> Text {
  ending = run_command(command, input: input)
  expect ending.exit_code == 0 and ending.stderr == ""
  expect ending.stdout.ends_with("\n") and not ending.stdout.has('|')
  ending.stdout[..ending.stdout.size - 1].replace("\t", "|")
}
