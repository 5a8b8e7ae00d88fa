// Arms that have to come down to their poses. These tests run the real main.
import sim
import server/scenarios { CommandResult, wait }
import ./main { run_on, run_quietly, run_with_hands, start_on, with_tool }

test "arms with overshoots are posed, although one has to make room" with scenarios {
  described = """
    arm heron travel 900 near 300..400 pose 200
    arm wren travel 900 near 0..50 pose 600
    collide heron 100..150 with wren 0..99
    overshoot heron 20  # worn gears
    overshoot wren 130
    """
  with_tool(() => {
    expect run_quietly(described) == CommandResult {
      stdout: """
        In the opening pose: 2 of 2
          heron  at 200
          wren   at 600
        Stalled: 0 of 2
        Need a helping hand: 0 of 2

        """,
    }
  })
}

test "an overshoot's steps count toward a stall, on the way up and down" with scenarios {
  described = """
    arm auk travel 900 near 0 pose 100
    arm jay travel 900 near 0 pose 100
    arm owl travel 900 near 0 pose 100
    arm tern travel 900 near 0 pose 100
    overshoot auk 20
    overshoot jay 20
    overshoot owl 20
    simulate auk stalling after 140
    simulate jay stalling after 139
    simulate owl stalling after 0
    simulate tern stalling after 100
    """
  with_tool(() => {
    expect run_quietly(described) == CommandResult {
      exit_code: 1,
      stdout: """
        In the opening pose: 2 of 4
          auk   at 100
          tern  at 100
        Stalled: 2 of 4
          jay  at 100..120
          owl  at 0..50
        Need a helping hand: 0 of 4

        """,
    }
  })
}

test "an overshoot is cut into strides" with scenarios {
  described = """
    arm kite travel 900 near 0 pose 200
    overshoot kite 100
    simulate kite stalling after 345
    """
  with_tool(() => {
    expect run_quietly(described, "--stride 20") == CommandResult {
      exit_code: 1,
      stdout: """
        In the opening pose: 0 of 1
        Stalled: 1 of 1
          kite  at 240..260
        Need a helping hand: 0 of 1

        """,
    }
  })
}

test "a pose of 0 has its overshoot too, after the switch" with scenarios {
  described = """
    arm dove travel 900 near 40 pose 0
    arm crow travel 900 near 40 pose 0
    overshoot dove 30
    overshoot crow 30
    simulate dove stalling after 100
    simulate crow stalling after 99
    """
  with_tool(() => {
    expect run_quietly(described) == CommandResult {
      exit_code: 1,
      stdout: """
        In the opening pose: 1 of 2
          dove  at 0
        Stalled: 1 of 2
          crow  at 0..30
        Need a helping hand: 0 of 2

        """,
    }
  })
}

test "an overshoot can go as far as a motor can count" with scenarios {
  described = """
    arm heron travel 4294967295 near 0..4294967295 pose 4294967294
    overshoot heron 1
    """
  with_tool(() => {
    result = run_on(described, "--speed 1000000000000 --stride 4294967295")
    expect result.exit_code == 0 and result.stderr.contains("heron overshot to 4294967295")
    expect result.stdout == """
      In the opening pose: 1 of 1
        heron  at 4294967294
      Stalled: 0 of 1
      Need a helping hand: 0 of 1

      """
  })
}

test "an arm overshoots again after making room, and after it's fixed" with scenarios {
  described = """
    arm heron travel 900 near 0 pose 200
    arm wren travel 900 near 300..310 pose 50
    collide heron 1..900 with wren 100..150
    overshoot heron 20
    simulate heron stalling after 670
    simulate wren stalling after 0
    """
  with_tool(() => {
    expect run_with_hands(described, "fix wren\ngo\nfix heron\ngo\n") == CommandResult {
      stdout: """
        In the opening pose: 1 of 2
          heron  at 200
        Stalled: 1 of 2
          wren  at 250..310
        Need a helping hand: 0 of 2
        Help wren: holds up 0
        Waiting for go
        wren is fixed
        In the opening pose: 1 of 2
          wren  at 50
        Stalled: 1 of 2
          heron  at 200..220
        Need a helping hand: 0 of 2
        Help heron: holds up 0
        Waiting for go
        heron is fixed
        In the opening pose: 2 of 2
          heron  at 200
          wren   at 50
        Stalled: 0 of 2
        Need a helping hand: 0 of 2

        """,
    }
  })
}

test "an arm whose overshoot is blocked isn't posed, until the way is cleared" with scenarios {
  described = """
    arm heron travel 900 near 0 pose 0
    arm kite  travel 900 near 500 pose 100
    collide heron 20..30 with kite 400..600
    overshoot heron 20
    simulate kite stalling after 0
    """
  with_tool(() => {
    expect run_with_hands(described, "fix kite\ngo\n") == CommandResult {
      stdout: """
        In the opening pose: 0 of 2
        Stalled: 1 of 2
          kite  at 450..500
        Need a helping hand: 1 of 2
          heron  at 0  can't get past kite to its pose
        Help kite: holds up 1
        Waiting for go
        kite is fixed
        In the opening pose: 2 of 2
          heron  at 0
          kite   at 100
        Stalled: 0 of 2
        Need a helping hand: 0 of 2

        """,
    }
  })
}

test "an arm that's interrupted at its pose on the way up isn't posed" with scenarios {
  sim.set_max_delay(0ms)
  with_tool(() => {
    process = start_on("arm heron travel 900 near 0 pose 100\novershoot heron 20", "--speed 10")
    wait(7s)
    process.signal(:int)
    expect process.wait_for_exit(4s) == 130
    expect process.stdout().ends_with("hand: 1 of 1\n  heron  at 100  was interrupted\n")
  })
}
