// Runs the real main on a simulated machine, for the tests of whole runs.
import server/scenarios { CommandResult, read_file, run_command }
import ./main

// These are written out, and not taken from cutting_table.stet, so that a slip there is caught.
pub const instructions = """
  Heights are from the foot, and Inner and Outer are radii. Rip each strip to its Width, cut to
  the Long edge, and flip the strip after every cut. Add to each Strip what you need to hold it.
  """

pub const ring_by_ring_instructions = """
  {instructions}
  Plane each strip to its ring's thickness. Saw a disc from a square of its Width.
  """

pub fn with_tool(scene: fn()) { scenarios.run(main.main, autostart: false, scene) }

pub fn expect_table(bowl: Str, table: Str) {
  with_tool(() => {
    expect run_command("-", input: bowl) == CommandResult { stdout: table }
  })
}

// The design gets just this message, with no table, and no files even if it's asked to save them.
pub fn expect_refusal(bowl: Str, exit_code: u8, message: Str) {
  with_tool(() => {
    expect run_command("-", input: bowl) == refusal(exit_code, message)
    expect run_command("- --out plan", input: bowl) == refusal(exit_code, message)
    expect saved_files("plan").all(saved => saved is none)
  })
}

pub fn refusal(exit_code: u8, message: Str) -> CommandResult {
  CommandResult { exit_code, stderr: "bowlplan: {message}\n" }
}

pub fn saved_files(folder: Str) -> List<Text?> {
  ["table.txt", "section.svg", "circles.svg"].map(name => read_file("{folder}/{name}"))
}
