// These tests run the real main on a simulated machine.
import sim
import server/scenarios {
  CommandResult, HostProcess, becomes_true, run_command, start_command, wait, write_file,
}

const aviary: [u8] = embed "../examples/aviary.txt"

pub const one_arm = "arm heron travel 900 near 200..350 pose 600\n"

pub fn with_tool(scene: fn()) {
  scenarios.run(main, autostart: false, files: [("one", one_arm)], scene)
}

// Puts the description in a file, and returns a command line that names it.
fn command_for(described: [u8], options: Str) -> Text {
  write_file("s.txt", described)
  "s.txt {options}"
}

pub fn start_on(described: [u8], options: Str) -> HostProcess {
  start_command(command_for(described, options))
}

pub fn run_on(described: [u8], options: Str, input: [u8] = []) -> CommandResult {
  run_command(command_for(described, options), input: input)
}

pub fn run_quietly(described: [u8], options: Str = "", input: [u8] = []) -> CommandResult {
  run_on(described, "--speed 100000 -q {options}", input)
}

pub fn run_with_hands(described: [u8], input: [u8]) -> CommandResult {
  run_quietly(described, "--hands", input)
}

fn refusal(message: Str) -> CommandResult {
  CommandResult { exit_code: 2, stderr: "wake: {message}\n" }
}

pub const one_arm_posed = """
  In the opening pose: 1 of 1
    heron  at 600
  Stalled: 0 of 1
  Need a helping hand: 0 of 1

  """

test "the description comes from a file or from standard input" with scenarios {
  with_tool(() => {
    expect run_command("one --quiet") == CommandResult { stdout: one_arm_posed }
    expect run_command("- -q", input: one_arm) == CommandResult { stdout: one_arm_posed }
  })
}

test "a description may have tabs, CR LF and no last line break" with scenarios {
  input = [
    "arm heron travel 99 near 0 pose 80",
    "arm\twren travel 99 near 0 pose 0  # rests on its switch",
    "",
    "collide heron 10..20 with wren 0..30",
    "collide heron 50..99 with wren 20..50",
  ].join("\r\n")
  with_tool(() => {
    expect run_command("- --speed 100000 -q", input: input) == CommandResult {
      stdout: """
        In the opening pose: 2 of 2
          heron  at 80
          wren   at 0
        Stalled: 0 of 2
        Need a helping hand: 0 of 2

        """,
    }
  })
}

// One after another, their moves would take about two minutes.
test "the forty example arms are posed within ten seconds, wherever they start" (seed: u64)
    with scenarios {
  sim.set_max_delay(0ms)
  with_tool(() => {
    process = start_on(aviary, "--seed {seed}")
    expect process.wait_for_exit(10s) == 0
  })
}

test "Ctrl-C lets the move under way end, starts no more, and still reports" with scenarios {
  sim.set_max_delay(0ms)
  with_tool(() => {
    process = start_command("one --speed 10")
    wait(7s)
    process.signal(:int)
    expect process.wait_for_exit(4s) == 130
    expect process.stdout().contains("heron  at 100..250  was interrupted")
  })
}

test "after Ctrl-C at any time, the report names each of forty arms once" (moment: u8)
    with scenarios {
  described = description.parse(aviary.utf8_lossy())
  with_tool(() => {
    process = start_on(aviary, "--quiet --speed 100")
    wait(1s + 50ms * moment)
    process.signal(:int)
    expect process.wait_for_exit(4s) == 130
    for arm in described.sculpture.arms { expect process.stdout().count("\n  {arm.name} ") == 1 }
  })
}

test "bad input is refused before anything moves" with scenarios {
  with_tool(() => {
    expect run_command("missing") == refusal("\"missing\": no such file or folder")
    expect run_command("-", input: "# Nothing yet.\n") == refusal("the sculpture has no arms")
    expect run_command("-", input: one_arm + one_arm)
      == refusal("line 2: there's already an arm named heron")
    expect run_command("one {each("--speed", "--stride")} 0").exit_code == 2
  })
}

test "a bad overshoot line is refused, with its number" with scenarios {
  heron = "arm heron travel 900 near 300..400 pose 200\n"
  with_tool(() => {
    expect run_command("- -q", input: "{heron}# worn gears\novershoot heron 0\n")
      == refusal("line 3: expected a whole number of steps, 1 or more, but found \"0\"")
    expect run_command("- -q", input: "{heron}overshoot heron 20\n\novershoot heron 20\n")
      == refusal("line 4: heron already has an overshoot")
    expect run_command("- -q", input: "overshoot heron 20\n{heron}")
      == refusal("line 1: no earlier line has an arm named heron")
    expect run_command("- -q", input: "{heron}overshoot heron 701\n")
      == refusal("line 2: 701 above its pose goes past the end of heron's travel, at 900")
  })
}

test "an overshoot that doesn't fit is refused, and so is a pose that collides" with scenarios {
  too_far = "arm heron travel 900 near 300..400 pose 880\novershoot heron 21\n"
  colliding = """
    arm heron travel 900 near 300..400 pose 200
    arm wren travel 900 near 0..50 pose 600
    collide heron 100..200 with wren 600..700
    """
  with_tool(() => {
    expect run_quietly(too_far)
      == refusal("line 2: 21 above its pose goes past the end of heron's travel, at 900")
    expect run_quietly(colliding)
      == refusal("line 3: heron and wren would collide in the opening pose")
  })
}
