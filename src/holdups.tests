import random
import ./description { Description }
import ./samples
import ./simulator { wake_described }

// Both b and c are stuck behind d, and a is stuck behind both of them.
test "an arm that's held up in two ways counts once, and no arm holds itself up" {
  described = description.parse("""
    arm idle travel 99 near 50 pose 0
    arm a travel 99 near 50 pose 0
    arm b travel 99 near 50 pose 0
    arm c travel 99 near 50 pose 0
    arm d travel 99 near 50 pose 0
    arm e travel 99 near 50 pose 0
    collide a 20 with b 30..99
    collide a 20 with c 30..99
    collide b 40 with d 50
    collide c 40 with d 50
    collide d 50 with e 50
    simulate idle silent after 0
    """)
  expect text(wake_described(described, stride: 5)).lines()
    == ["Help d: holds up 4", "Help e: holds up 4", "Help idle: holds up 0"]
}

// A slow, plain model, which works from the report's text as the sculptor would.
fn model(names: [Text], reported: Str) -> Text {
  var rows = Map<Text, Text>(), is_stalled = false, counts = List<(Text, Int)>()
  for line in reported.lines() {
    if not line.starts_with(" ") {
      is_stalled = line.starts_with("Stalled")
    } else if line.trim().cut(' ') is (name, some(rest)) {
      rows[name] = if is_stalled { "stalled" } else { rest.replace(",", "") }
    }
  }

  for name in names {
    signs = ["stalled", "stopped answering", "wasn't where", "might be touching"]
    if not signs.any(sign => rows[name].contains(sign)) { continue }

    var held = Set<Text>()
    for _ in names {
      for other, row in rows {
        if other != name and row.words().any(word => word == name or held.has(word)) {
          held.add(other)
        }
      }
    }

    counts.push((name, held.size))
  }

  var lines = ""
  for most in reverse 0..names.size {
    for (name, count) in counts {
      if count == most { lines.add("Help {name}: holds up {count}\n") }
    }
  }

  lines
}

test "the lines follow from the report's own words" (seed: u64) {
  var rng = random.new(seed)
  sculpture = samples.random_sculpture(edit rng, arm_count: 12, travel: 30)
  setups = List.filled_by(12, _ => samples.random_setup(edit rng))
  tracker = wake_described(Description { sculpture, setups }, stride: 5)
  reported = report.text(tracker, was_interrupted: false)
  expect text(tracker) == model(sculpture.arms.map(arm => arm.name), reported)
}
