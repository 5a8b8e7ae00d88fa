import sim
import server/scenarios { run_command }
import ./main { with_tool }

fn commentary_on(described: Str) -> List<Text> {
  run_command("- --speed 100", input: described).stderr.lines().map(line => copy line.trim())
}

test "what happens is told as it happens" with scenarios {
  sim.set_max_delay(0ms)
  input = """
    arm heron travel 900 near 300..400 pose 200
    arm wren  travel 900 near 0..50    pose 0
    arm kite  travel 900 near 400      pose 0
    collide heron 100..150 with wren 0..99
    simulate heron at 400
    simulate wren at 50
    simulate kite stalling after 10
    """
  with_tool(() => {
    expect commentary_on(input) == [
      "0.1s  kite stalled",
      "1.0s  wren moved to 100..150 to make room",
      "4.0s  heron found its switch",
      "5.0s  wren found its switch",
      "6.0s  wren moved to 100 to make room",
      "7.5s  heron reached its pose",
      "8.5s  wren reached its pose",
    ]
  })
}

// Heron's fourth move up ends on its pose.
test "an overshoot isn't told as making room, nor passing the pose as reaching it" with scenarios {
  sim.set_max_delay(0ms)
  input = """
    arm heron travel 900 near 0 pose 200
    arm wren  travel 900 near 0 pose 0
    collide heron 210..900 with wren 0..9
    overshoot heron 100
    overshoot wren 50
    """
  with_tool(() => {
    expect commentary_on(input) == [
      "0.0s  heron found its switch",
      "0.0s  wren found its switch",
      "0.1s  wren moved to 10 to make room",
      "0.5s  wren overshot to 50",
      "3.0s  heron overshot to 300",
      "4.0s  heron reached its pose",
      "4.5s  wren reached its pose",
    ]
  })
}
