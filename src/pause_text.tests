import random
import server/scenarios { CommandResult }
import ./description { Description }
import ./main { run_with_hands, with_tool }
import ./samples
import ./simulator { wake_described }

// Both b and c are stuck behind d, and a is stuck behind both of them.
test "an arm that's held up in two ways counts once, and no arm holds itself up" {
  described = description.parse("""
    arm idle travel 99 near 50 pose 0
    arm a travel 99 near 50 pose 0
    arm b travel 99 near 50 pose 0
    arm c travel 99 near 50 pose 0
    arm d travel 99 near 50 pose 0
    arm e travel 99 near 50 pose 0
    collide a 20 with b 30..99
    collide a 20 with c 30..99
    collide b 40 with d 50
    collide c 40 with d 50
    collide d 50 with e 50
    simulate idle silent after 0
    """)
  expect help_lines(wake_described(described, stride: 5)).lines()
    == ["Help d: holds up 4", "Help e: holds up 4", "Help idle: holds up 0"]
}

// A slow, plain model, which works from the report's text as the sculptor would.
fn model(names: [Text], reported: Str) -> Text {
  var rows = Map<Text, Text>(), is_stalled = false, counts = List<(Text, Int)>()
  for line in reported.lines() {
    if not line.starts_with(" ") {
      is_stalled = line.starts_with("Stalled")
    } else if line.trim().cut(' ') is (name, some(rest)) {
      rows[name] = if is_stalled { "stalled" } else { rest.replace(",", "") }
    }
  }

  for name in names {
    signs = ["stalled", "stopped answering", "wasn't where", "might be touching"]
    if not signs.any(sign => rows[name].contains(sign)) { continue }

    var held = Set<Text>()
    for _ in names {
      for other, row in rows {
        if other != name and row.words().any(word => word == name or held.has(word)) {
          held.add(other)
        }
      }
    }

    counts.push((name, held.size))
  }

  var lines = ""
  for most in reverse 0..names.size {
    for (name, count) in counts {
      if count == most { lines.add("Help {name}: holds up {count}\n") }
    }
  }

  lines
}

test "the Help lines follow from the report's own words" (seed: u64) {
  var rng = random.new(seed)
  sculpture = samples.random_sculpture(edit rng, arm_count: 12, travel: 30)
  setups = List.filled_by(12, _ => samples.random_setup(edit rng))
  tracker = wake_described(Description { sculpture, setups }, stride: 5)
  reported = report.text(tracker, was_interrupted: false)
  expect help_lines(tracker) == model(sculpture.arms.map(arm => arm.name), reported)
}

test "a pause warns of each arm that may still be moving, until it's fixed" with scenarios {
  described = """
    arm kite travel 900 near 500..560 pose 100
    arm owl travel 900 near 0..5 pose 700
    arm lark travel 900 near 100..110 pose 400
    arm rook travel 900 near 200..210 pose 300
    collide rook 150..210 with owl 10..650
    simulate kite silent after 0
    simulate lark stalling after 0
    simulate rook silent after 0
    """
  rook_posed = """
    In the opening pose: 2 of 4
      owl   at 700
      rook  at 300
    Stalled: 1 of 4
      lark  at 50..110
    Need a helping hand: 1 of 4
      kite  at 450..560  stopped answering

    """
  with_tool(() => {
    expect run_with_hands(described, "fix rook\ngo\n") == CommandResult {
      exit_code: 1,
      stdout: """
        In the opening pose: 0 of 4
        Stalled: 1 of 4
          lark  at 50..110
        Need a helping hand: 3 of 4
          kite  at 450..560  stopped answering
          owl   at 0         can't get past rook to its pose
          rook  at 150..210  stopped answering
        Help rook: holds up 1
        Help kite: holds up 0
        Help lark: holds up 0
        Careful: kite may still be moving
        Careful: rook may still be moving
        Waiting for go
        rook is fixed
        {rook_posed}Help kite: holds up 0
        Help lark: holds up 0
        Careful: kite may still be moving
        Waiting for go
        {rook_posed}
        """,
    }
  })
}

test "whatever is typed, each pause ends by warning of just the silent arms" (seed: u64)
    with scenarios {
  var rng = random.new(seed)
  sculpture = samples.random_sculpture(edit rng, arm_count: 5, travel: 30)
  var described = samples.description_of(sculpture)
  for arm in sculpture.arms {
    trouble = if rng.chance(0.6) { "silent" } else { "stalling" }
    described.add("simulate {arm.name} {trouble} after {rng.below(40)}\n")
  }

  typed = List.filled_by(20, _ => match rng.below(6) {
    0 => "put arm{rng.below(5)} {rng.below(31)}\n"
    1 => "fix arm{rng.below(5)}\n"
    else => "go\n"
  })

  with_tool(() => {
    output = run_with_hands(described, typed.join("")).stdout
    pauses = output.split_text("Waiting for go\n").list()
    for pause in pauses[..pauses.size - 1] {
      silent = pause.lines().filter(line => line.ends_with("stopped answering"))
      warnings = silent.map(line => "Careful: {line.trim().cut(' ').0} may still be moving\n")
      expect pause.ends_with(warnings.join("")) and pause.count("Careful") == warnings.size
    }

    expect not pauses[pauses.size - 1].contains("Careful")
  })
}
