// These tests run the real main on a simulated machine.
import server/scenarios { CommandResult, run_command }
import ./samples { twill }

fn with_tool(scene: fn()) {
  scenarios.run(main, autostart: false, files: [("twill", twill)], scene)
}

fn refusal(exit_code: u8, message: Str) -> CommandResult {
  CommandResult { exit_code, stderr: "loom: {message}\n" }
}

test "a pattern comes from a file or from standard input" with scenarios {
  with_tool(() => {
    expect run_command("twill").exit_code == 0
    expect run_command("-", input: twill) == run_command("twill")
  })
}

test "a pattern that can't be read is refused" with scenarios {
  with_tool(() => {
    expect run_command("satin") == refusal(2, "\"satin\": no such file or folder")
    expect run_command("-", input: "") == refusal(2, "the pattern has no rows")
    expect run_command("-", input: "#.\n#")
      == refusal(2, "line 2 has 1 cell, but the lines above it have 2")
  })
}
