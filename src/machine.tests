// Helpers for the tests that run the real main on a simulated machine.
import shlex
import server/scenarios { CommandResult, run_command }

pub const header = "id,source,freq,elev,limit\n"

pub const catalog = header + """
  1,M31,1420.40,62,20
  2,"Cas A, core",1665.4,15,20
  3,M31,1420.4,,20
  4,3C273,4.8e3,45,30
  5,,,10,30
  6,M33,1419,25,30
  7,M33,1421,80,
  8,W3,1667.4,33,30

  """

pub const log = """
  # The hydrogen line, and observations that were too low.
  freq < 1500

  freq < 1500 AND elev >= limit
  elev < limit
  """

// Runs a command that has to succeed, and returns what it prints.
pub fn output(arguments: Str, input: [u8] = []) -> Text {
  ended = run_command(arguments, input)
  if ended.exit_code != 0 { panic("{arguments}: {ended.stderr}") }
  ended.stdout
}

pub fn refused(message: Str) -> CommandResult {
  CommandResult { exit_code: 1, stderr: "leafcut: {message}\n" }
}

// The ids of the rows that a query finds in the table t, sorted.
pub fn ids(condition: Str) -> Text {
  printed = output(shlex.join(["query", "t", condition]))
  printed.lines()[1..].map(line => line.cut(',').0).sorted().join(" ")
}
