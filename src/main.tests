// These tests run the real main on a simulated machine.
import server/scenarios { CommandResult, run_command }

const one_arm = "arm heron travel 900 near 200..350 pose 600\n"

fn with_tool(scene: fn()) {
  scenarios.run(main, autostart: false, files: [("one", one_arm)], scene)
}

fn refusal(message: Str) -> CommandResult {
  CommandResult { exit_code: 2, stderr: "wake: {message}\n" }
}

test "the description comes from a file or from standard input" with scenarios {
  with_tool(() => {
    expect run_command("one") == CommandResult { stdout: "1 arm\n" }
    expect run_command("-", input: one_arm) == CommandResult { stdout: "1 arm\n" }
  })
}

test "bad input is refused before anything moves" with scenarios {
  with_tool(() => {
    expect run_command("missing") == refusal("\"missing\": no such file or folder")
    expect run_command("-", input: "# Nothing yet.\n") == refusal("the sculpture has no arms")
    expect run_command("-", input: one_arm + one_arm)
      == refusal("line 2: there's already an arm named heron")
  })
}
