// These tests run the real main on a simulated machine.
import sim
import server/scenarios { CommandResult, run_command, start_command, wait, write_file }

const aviary: [u8] = embed "../examples/aviary.txt"

const one_arm = "arm heron travel 900 near 200..350 pose 600\n"

fn with_tool(scene: fn()) {
  scenarios.run(main, autostart: false, files: [("one", one_arm)], scene)
}

fn refusal(message: Str) -> CommandResult {
  CommandResult { exit_code: 2, stderr: "wake: {message}\n" }
}

const one_arm_posed = """
  In the opening pose: 1 of 1
    heron  at 600
  Stalled: 0 of 1
  Need a helping hand: 0 of 1

  """

test "the description comes from a file or from standard input" with scenarios {
  with_tool(() => {
    expect run_command("one --quiet") == CommandResult { stdout: one_arm_posed }
    expect run_command("- -q", input: one_arm) == CommandResult { stdout: one_arm_posed }
  })
}

// Swift has made two moves when wren stalls, and the next plan finds no way for it to go on.
test "the report says what became of each arm, and why" with scenarios {
  input = """
    arm heron  travel 900 near 200..350 pose 600
    arm wren   travel 900 near 500..520 pose 100
    arm kite   travel 900 near 500..520 pose 100
    arm swift  travel 900 near 500..520 pose 100
    arm owl    travel 900 near 100..120 pose 700
    arm crow   travel 900 near 100..200 pose 700
    arm rook   travel 900 near 100..200 pose 0
    collide kite 400..450 with swift 200..300
    collide kite 480..520 with owl 600..650
    collide crow 200..300 with rook 200..300
    simulate wren stalling after 60
    simulate kite silent after 1
    """
  with_tool(() => {
    expect run_command("- -q", input: input) == CommandResult {
      exit_code: 1,
      stdout: """
        In the opening pose: 1 of 7
          heron  at 600
        Stalled: 1 of 7
          wren  at 400..470
        Need a helping hand: 5 of 7
          kite   at 450..520  stopped answering
          swift  at 400..420  can't get past kite to its switch
          owl    at 0         can't get past kite to its pose
          crow   at 100..200  might be touching rook
          rook   at 100..200  might be touching crow

        """,
    }
  })
}

// There is a way for f, but the search gives up before it finds it.
test "a way that wasn't found isn't called impossible" with scenarios {
  input = """
    arm a travel 12 near 11..12 pose 0
    arm b travel 12 near 5..7   pose 9
    arm c travel 12 near 2      pose 9
    arm d travel 12 near 5..8   pose 4
    arm e travel 12 near 4      pose 5
    arm f travel 12 near 2..4   pose 11
    collide d 1 with b 0..4
    collide d 8..11 with f 5..8
    collide d 3..5 with b 11..12
    collide e 6..7 with c 6..8
    collide c 8..11 with e 1
    collide b 12 with f 7..12
    collide c 5..8 with f 8..10
    collide e 3 with f 10..11
    collide f 3..4 with c 6
    collide d 1..7 with a 3..7
    collide e 2..8 with b 11..12
    collide a 2..8 with c 7..9
    collide b 8..11 with f 0
    collide f 6..7 with d 0..3
    collide a 0..2 with f 4..9
    """
  with_tool(() => {
    expect run_command("- -q", input: input).stdout.ends_with("found no way past a to its pose\n")
  })
}

test "an arm can stall when its pose is as far as a motor can count" with scenarios {
  input = """
    arm a travel 4294967295 near 0 pose 4294967295
    arm b travel 99 near 0 pose 50
    collide a 0..9 with b 20..30
    simulate a stalling after 1
    """
  with_tool(() => {
    result = run_command("- -q", input: input)
    expect result.exit_code == 1 and result.stdout.contains("b  at 0  can't get past a to its pose")
  })
}

test "what happens is told as it happens" with scenarios {
  sim.set_max_delay(0ms)
  input = """
    arm heron travel 900 near 300..400 pose 200
    arm wren  travel 900 near 0..50    pose 0
    arm kite  travel 900 near 400      pose 0
    collide heron 100..150 with wren 0..99
    simulate heron at 400
    simulate wren at 50
    simulate kite stalling after 10
    """
  with_tool(() => {
    expect run_command("- --speed 100", input: input).stderr.lines().map(line => line.trim()) == [
      "0.1s  kite stalled",
      "1.0s  wren moved to 100..150 to make room",
      "4.0s  heron found its switch",
      "5.0s  wren found its switch",
      "6.0s  wren moved to 100 to make room",
      "7.5s  heron reached its pose",
      "8.5s  wren reached its pose",
    ]
  })
}

// One after another, their moves would take about two minutes.
test "the forty example arms are posed within ten seconds, wherever they start" (seed: u64)
    with scenarios {
  sim.set_max_delay(0ms)
  with_tool(() => {
    write_file("aviary", aviary)
    process = start_command("aviary --seed {seed}")
    expect process.wait_for_exit(10s) == 0
  })
}

test "Ctrl-C lets the move under way end, starts no more, and still reports" with scenarios {
  sim.set_max_delay(0ms)
  with_tool(() => {
    process = start_command("one --speed 10")
    wait(7s)
    process.signal(:int)
    expect process.wait_for_exit(4s) == 130
    expect process.stdout().contains("heron  at 100..250  was interrupted")
  })
}

test "after Ctrl-C at any time, the report names each of forty arms once" (moment: u8)
    with scenarios {
  described = description.parse(aviary.utf8_lossy())
  with_tool(() => {
    write_file("aviary", aviary)
    process = start_command("aviary --quiet --speed 100")
    wait(1s + 50ms * moment)
    process.signal(:int)
    expect process.wait_for_exit(4s) == 130
    for arm in described.sculpture.arms { expect process.stdout().count("\n  {arm.name} ") == 1 }
  })
}

test "bad input is refused before anything moves" with scenarios {
  with_tool(() => {
    expect run_command("missing") == refusal("\"missing\": no such file or folder")
    expect run_command("-", input: "# Nothing yet.\n") == refusal("the sculpture has no arms")
    expect run_command("-", input: one_arm + one_arm)
      == refusal("line 2: there's already an arm named heron")
    expect run_command("one {each("--speed", "--stride")} 0").exit_code == 2
  })
}
