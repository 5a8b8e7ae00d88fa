// Pauses: when they begin and end, and what the typed lines do. These tests run the real main.
import random
import sim
import unix { SignalKind }
import server/scenarios { CommandResult, HostProcess, becomes_true, run_command, wait }
import ./main { one_arm, one_arm_posed, run_on, run_with_hands, start_on, with_tool }
import ./samples

const quartet = """
  arm heron travel 900 near 300..400 pose 200
  arm wren travel 900 near 0..50 pose 600
  arm kite travel 900 near 500..560 pose 100
  arm owl travel 900 near 0..5 pose 700
  collide heron 100..150 with wren 0..99
  collide kite 450..600 with owl 10..650

  """

const stalling_kite = quartet + "simulate kite stalling after 10\n"

const kite_stalled = """
  In the opening pose: 2 of 4
    heron  at 200
    wren   at 600
  Stalled: 1 of 4
    kite  at 450..560
  Need a helping hand: 1 of 4
    owl  at 0  can't get past kite to its pose

  """

const kite_pause = kite_stalled + "Help kite: holds up 1\nWaiting for go\n"

const kite_fixed = """
  In the opening pose: 2 of 4
    heron  at 200
    wren   at 600
  Stalled: 0 of 4
  Need a helping hand: 2 of 4
    kite  at 450..560  was interrupted
    owl   at 0         was interrupted

  """

const quartet_posed = """
  In the opening pose: 4 of 4
    heron  at 200
    wren   at 600
    kite   at 100
    owl    at 700
  Stalled: 0 of 4
  Need a helping hand: 0 of 4

  """

const go_refused =
  "go is refused after a bad line, in case an arm was moved. Check, and say go again"

test "--hands is refused if the description is on standard input" with scenarios {
  with_tool(() => {
    result = run_command("- --hands", input: quartet)
    expect result.exit_code == 2 and result.stdout == ""
    expect result.stderr.contains("--hands reads standard input, so FILE can't be -")
  })
}

test "a fixed arm carries on, and no more is read once every arm is posed" with scenarios {
  with_tool(() => {
    expect run_with_hands(
      stalling_kite,
      "# a twig was in the gear\n\nfix kite\ngo\nthis is never read\n",
    ) == CommandResult { stdout: "{kite_pause}kite is fixed\n{quartet_posed}" }
    expect run_with_hands(one_arm, "nor is this\n") == CommandResult { stdout: one_arm_posed }
  })
}

test "an arm that's behind two stalled ones waits until both are fixed" with scenarios {
  described = """
    arm kite travel 900 near 500..560 pose 100
    arm rook travel 900 near 20..30 pose 300
    arm owl travel 900 near 0 pose 700
    collide kite 450..600 with owl 1..650
    collide rook 0..40 with owl 1..600
    simulate kite stalling after 0
    simulate rook without switch
    """
  with_tool(() => {
    expect run_with_hands(described, "fix rook\ngo\nfix kite\ngo\n") == CommandResult {
      stdout: """
        In the opening pose: 0 of 3
        Stalled: 2 of 3
          kite  at 450..560
          rook  at 0..30
        Need a helping hand: 1 of 3
          owl  at 0  can't get past kite, rook to its pose
        Help kite: holds up 1
        Help rook: holds up 1
        Waiting for go
        rook is fixed
        In the opening pose: 1 of 3
          rook  at 300
        Stalled: 1 of 3
          kite  at 450..560
        Need a helping hand: 1 of 3
          owl  at 0  can't get past kite to its pose
        Help kite: holds up 1
        Waiting for go
        kite is fixed
        In the opening pose: 3 of 3
          kite  at 100
          rook  at 300
          owl   at 700
        Stalled: 0 of 3
        Need a helping hand: 0 of 3

        """,
    }
  })
}

test "a stalled arm that's put aside lets its neighbor by, and is still stalled" with scenarios {
  aside = """
    In the opening pose: 3 of 4
      heron  at 200
      wren   at 600
      owl    at 700
    Stalled: 1 of 4
      kite  at 700..720
    Need a helping hand: 0 of 4

    """
  with_tool(() => {
    expect run_with_hands(stalling_kite, "put kite 700..720\ngo\n") == CommandResult {
      exit_code: 1,
      stdout: "{kite_pause}kite is at 700..720\n{aside}Help kite: holds up 0\nWaiting for go\n{aside}",
    }
  })
}

test "arms that might be touching are told apart, a pair in each pause" with scenarios {
  described = """
    arm dove travel 900 near 400..500 pose 100
    arm crow travel 900 near 400..500 pose 800
    arm auk travel 900 near 100..300 pose 50
    arm jay travel 900 near 100..300 pose 600
    arm tern travel 900 near 500..520 pose 400
    collide dove 480..520 with crow 380..420
    collide auk 250..300 with jay 100..120
    collide tern 200..220 with auk 140..160
    simulate dove at 490
    simulate crow at 410
    simulate auk at 150
    simulate jay at 200
    """
  input = "put auk 145..155\ngo\nput dove 485..495\nput dove 440..460\ngo\n"
  with_tool(() => {
    expect run_with_hands(described, input) == CommandResult {
      stdout: """
        In the opening pose: 0 of 5
        Stalled: 0 of 5
        Need a helping hand: 5 of 5
          dove  at 400..500  might be touching crow
          crow  at 400..500  might be touching dove
          auk   at 100..300  might be touching jay
          jay   at 100..300  might be touching auk
          tern  at 500..520  found no way past auk to its switch
        Help auk: holds up 2
        Help jay: holds up 2
        Help dove: holds up 1
        Help crow: holds up 1
        Waiting for go
        auk is at 145..155
        In the opening pose: 3 of 5
          auk   at 50
          jay   at 600
          tern  at 400
        Stalled: 0 of 5
        Need a helping hand: 2 of 5
          dove  at 400..500  might be touching crow
          crow  at 400..500  might be touching dove
        Help dove: holds up 1
        Help crow: holds up 1
        Waiting for go
        dove is at 485..495, and might be touching crow
        dove is at 440..460
        In the opening pose: 5 of 5
          dove  at 100
          crow  at 800
          auk   at 50
          jay   at 600
          tern  at 400
        Stalled: 0 of 5
        Need a helping hand: 0 of 5

        """,
    }
  })
}

test "a range that's narrowed by one step can free two healthy arms" with scenarios {
  described = """
    arm heron travel 99 near 50..60 pose 99
    arm wren travel 50 near 20..30 pose 50
    collide heron 10..20 with wren 0..40
    collide heron 21..98 with wren 5..10
    """
  with_tool(() => {
    expect run_with_hands(described, "put wren 21..30\ngo\n") == CommandResult {
      stdout: """
        In the opening pose: 0 of 2
        Stalled: 0 of 2
        Need a helping hand: 2 of 2
          heron  at 50..60  found no way past wren to its switch
          wren   at 20..30  found no way past heron to its switch
        Waiting for go
        wren is at 21..30
        In the opening pose: 2 of 2
          heron  at 99
          wren   at 50
        Stalled: 0 of 2
        Need a helping hand: 0 of 2

        """,
    }
  })
}

test "a posed arm stays posed when a neighbor is put against it" with scenarios {
  described = """
    arm heron travel 900 near 0 pose 200
    arm wren travel 900 near 0 pose 600
    arm kite travel 900 near 500 pose 100
    collide heron 150..250 with wren 300..400
    simulate kite stalling after 0
    """
  with_tool(() => {
    expect run_with_hands(described, "put wren 350\ngo\n") == CommandResult {
      exit_code: 1,
      stdout: """
        In the opening pose: 2 of 3
          heron  at 200
          wren   at 600
        Stalled: 1 of 3
          kite  at 450..500
        Need a helping hand: 0 of 3
        Help kite: holds up 0
        Waiting for go
        wren is at 350, and might be touching heron
        In the opening pose: 1 of 3
          heron  at 200
        Stalled: 1 of 3
          kite  at 450..500
        Need a helping hand: 1 of 3
          wren  at 350  might be touching heron
        Help wren: holds up 0
        Help kite: holds up 0
        Waiting for go
        In the opening pose: 1 of 3
          heron  at 200
        Stalled: 1 of 3
          kite  at 450..500
        Need a helping hand: 1 of 3
          wren  at 350  might be touching heron

        """,
    }
  })
}

test "an arm that stopped answering has to be fixed before it's put" with scenarios {
  silent = """
    In the opening pose: 2 of 4
      heron  at 200
      wren   at 600
    Stalled: 0 of 4
    Need a helping hand: 2 of 4
      kite  at 450..560  stopped answering
      owl   at 0         can't get past kite to its pose
    Help kite: holds up 1
    Careful: kite may still be moving
    Waiting for go

    """
  input = "put kite 40..60\ngo\nfix kite\nput kite 40..60\ngo\n"
  with_tool(() => {
    expect run_with_hands(quartet + "simulate kite silent after 10", input) == CommandResult {
      stdout: "{silent}kite is fixed\nkite is at 40..60\n{quartet_posed}",
      stderr: """
        wake: line 1: kite stopped answering and may still be moving, so fix it first
        wake: line 2: {go_refused}

        """,
    }
  })
}

test "an arm that's put in a silent arm's way gets a warning, and isn't moved" with scenarios {
  with_tool(() => {
    result = run_with_hands(quartet + "simulate kite silent after 10", "put owl 10..20\ngo\n")
    expect result.stdout.contains("\nowl is at 10..20, and might be touching kite\n")
    expect result.stdout.ends_with("  owl   at 10..20    might be touching kite\n")
  })
}

test "the first go after a mistyped line is refused" with scenarios {
  with_tool(() => {
    expect run_with_hands(stalling_kite, "put kyte 0..10\nfix kite\ngo\n") == CommandResult {
      exit_code: 1,
      stdout: "{kite_pause}kite is fixed\n{kite_fixed}",
      stderr: "wake: line 1: there's no arm named kyte\nwake: line 3: {go_refused}\n",
    }
  })
}

test "an arm that's put at its pose isn't posed, and a refused put changes nothing" with scenarios {
  rest = """
    heron is at 200
    owl is at 500..520, and might be touching kite
    In the opening pose: 1 of 4
      wren  at 600
    Stalled: 1 of 4
      kite  at 450..560
    Need a helping hand: 2 of 4
      heron  at 200       was interrupted
      owl    at 500..520  might be touching kite

    """
  input = "put heron 200\nput wren 0..901\nput owl 500..520\n"
  with_tool(() => {
    expect run_with_hands(stalling_kite, input) == CommandResult {
      exit_code: 1,
      stdout: kite_pause + rest,
      stderr: "wake: line 2: 0..901 goes past the end of wren's travel, at 900\n",
    }
  })
}

test "with no help the reasons stay, and lines count on from one pause to the next" with scenarios {
  described = """
    arm lark travel 900 near 20..30 pose 500
    arm rook travel 900 near 200..210 pose 700
    arm swan travel 420 near 400..420 pose 100
    arm gull travel 900 near 300..310 pose 800
    collide swan 300..399 with rook 100..300
    collide gull 100..299 with swan 380..420
    simulate lark without switch
    simulate rook stalling after 0
    """
  reported = """
    In the opening pose: 0 of 4
    Stalled: 2 of 4
      lark  at 0..30
      rook  at 150..210
    Need a helping hand: 2 of 4
      swan  at 400..420  can't get past rook to its switch
      gull  at 300..310  found no way past swan to its switch

    """
  pause = "{reported}Help rook: holds up 2\nHelp lark: holds up 0\nWaiting for go\n"
  with_tool(() => {
    expect run_with_hands(described, "go\nfix swan\n") == CommandResult {
      exit_code: 1,
      stdout: pause + pause + reported,
      stderr: "wake: line 2: swan hasn't failed\n",
    }
  })
}

// The simulator stops the program if two arms could have touched, and it makes every put true.
test "whatever is typed, no arms collide, and each bad line gets its own message" (seed: u64)
    with scenarios {
  var rng = random.new(seed)
  sculpture = samples.random_sculpture(edit rng, arm_count: 5, travel: 30)
  var lines = sculpture.arms.map(arm => samples.arm_line(arm))
  for collision in sculpture.collisions { lines.push(samples.collide_line(sculpture, collision)) }
  lines.push("simulate arm0 stalling after {rng.below(40)}")
  lines.push("simulate arm1 silent after {rng.below(40)}")
  lines.push("simulate arm2 without switch")

  typed = List.filled_by(40, _ => match rng.below(5) {
    0 => "put arm{rng.below(5)} {samples.random_span(edit rng, travel: 31, max_width: 4)}"
    1 => "fix arm{rng.below(4)}"
    else => "go"
  })

  with_tool(() => {
    result = run_on(lines.join("\n"), "--hands -q --stride 7", input: typed.join("\n"))
    is_posed = result.stdout.contains("In the opening pose: 5 of 5")
    expect result.exit_code == if is_posed { 0 } else { 1 }

    // A line gets an answer, a message or a new pause, and just one of them.
    signs = [" is at ", " is fixed\n", "Waiting for go\n"]
    responses = signs.sum(sign => result.stdout.count(sign)) + result.stderr.count("wake: line ")
    expect if is_posed { responses <= typed.size } else { responses == typed.size + 1 }
  })
}

// Starts a run whose input stays open, and waits for its first pause.
fn start_paused() -> HostProcess {
  process = start_on(stalling_kite, "--hands")
  expect becomes_true(1m, () => process.stdout() == kite_pause)
  process
}

test "each line is answered as it comes, and nothing moves until go is accepted" with scenarios {
  with_tool(() => {
    process = start_paused()
    news = process.stderr()
    process.type_text("fix kite\n")
    expect becomes_true(1s, () => process.stdout() == "{kite_pause}kite is fixed\n")

    process.type_text("fix kite\ngo\ngo")
    wait(1h)
    expect process.stderr()
      == "{news}wake: line 2: kite hasn't failed\nwake: line 3: {go_refused}\n"

    process.type_text("\n")
    expect process.wait_for_exit(1m) == 0
    expect process.stdout() == "{kite_pause}kite is fixed\n{quartet_posed}"
    expect not process.stderr().trim_prefix(news).contains("heron")
  })
}

test "a signal ends a pause, whose reasons stay unless there was help" with scenarios {
  (signal, exit_code) = each((SignalKind.int, 130), (:term, 143), (:hup, 129))
  (typed, rest) = each(
    ("", kite_stalled),
    ("fix owl\nfix kite", kite_stalled),
    ("fix kite\ngo", "kite is fixed\n{kite_fixed}"),
  )
  with_tool(() => {
    process = start_paused()
    process.type_text(typed)
    wait(1h)
    process.signal(signal)
    expect process.wait_for_exit(1s) == exit_code
    expect process.stdout() == kite_pause + rest
  })
}

test "a signal while the arms are moving means no pause, before a go or after one" with scenarios {
  sim.set_max_delay(0ms)
  pauses = each(0, 1)
  with_tool(() => {
    process = start_on(stalling_kite, "--hands")
    process.type_text("fix kite\ngo\n")
    expect becomes_true(1m, () => process.stdout().count("kite is fixed") == pauses)
    wait(500ms)
    process.signal(:int)
    expect process.wait_for_exit(2s) == 130
    expect process.stdout().count("Waiting for go") == pauses
    expect process.stdout().ends_with("was interrupted\n")
  })
}

test "if nobody can see the answers, the run ends without going on" with scenarios {
  with_tool(() => {
    process = start_paused()
    process.close_output()
    process.type_text("fix kite\ngo\n")
    expect process.wait_for_exit(1m) == 3
    expect process.stderr().contains("the report was lost")
    expect not process.stderr().contains("kite found its switch")
  })
}
