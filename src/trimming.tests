import random
import server/scenarios { CommandResult, run_command }
import ./main { run_with_hands, with_tool }
import ./planner { carried_out }
import ./samples { draft_for, partway_through }
import ./slow_model
import ./tracker { Tracker }

// Sends one arm to its switch and then to each target, and returns the targets that are kept.
fn kept_targets(targets: [Int]) -> Text {
  var draft = draft_for("arm a travel 99 near 0 pose 50\novershoot a 20")
  for target in [0] + targets { expect draft.try_send(0, target) }
  trim(edit draft)
  draft.legs.map(leg => "{leg.target}").join(" ")
}

test kept_targets {
  [70, 50]         => "0 70 50"
  [50, 70, 60, 50] => "0 70 50"
  [70, 50, 70, 50] => "0 70 50"
  [70, 50, 60]     => "0"
  [70, 50, 40]     => "0"
  [70, 50, 90]     => "0"
  [90, 50]         => "0 70 50"
  [90, 80, 60, 50] => "0 70 50"
}

test "an arm that's alone is homed and posed as before, and goes nowhere else" (targets: List<u8>) {
  var draft = draft_for("arm a travel 9 near 0 pose {each(0, 3)}\novershoot a 3")
  for target in targets { expect draft.try_send(0, target % 10) }

  arrivals = [draft.layout.has_arrived(0, :switch), draft.layout.has_arrived(0, :pose)]
  trim(edit draft)
  expect [draft.layout.has_arrived(0, :switch), draft.layout.has_arrived(0, :pose)] == arrivals
  expect draft.legs.size == if arrivals[1] { 3 } else if arrivals[0] { 1 } else { 0 }
}

// Both arms find their switches, and then make these legs. It returns the ones that are kept.
fn kept_legs(collisions: Str, legs: [(ArmId, Int)]) -> Text {
  var draft = draft_for("""
    arm a travel 99 near 0 pose 20
    arm b travel 99 near 0 pose 80
    overshoot a 2
    {collisions}
    """)
  for (arm, target) in [(0, 0), (1, 0)] + legs { expect draft.try_send(arm, target) }
  trim(edit draft)
  draft.legs[2..].map(leg => "{draft.layout.sculpture.arms[leg.arm].name}>{leg.target}").join(" ")
}

test "a trip stops at the overshoot, or short of it if a neighbor needs that room" {
  legs: List<(ArmId, Int)> = [(0, 61), (1, 80), (0, 20)]
  expect kept_legs("collide a 0..9 with b 50", legs) == "a>22 b>80 a>20"
  expect kept_legs("collide a 0..9 with b 50\ncollide a 15..60 with b 40", legs)
    == "a>10 b>80 a>22 a>20"
}

// Neither of a's trips can go alone, since b closes 30 before the second, and then 40.
test "a journey of several legs is left out, and then the trip that made room for it" {
  collisions = "collide a 30 with b 10..20\ncollide a 40 with b 20\ncollide a 45 with b 0"
  legs: List<(ArmId, Int)> = [(0, 40), (1, 10), (0, 50), (1, 20), (1, 5), (0, 22), (0, 20)]
  expect kept_legs(collisions, legs) == "a>22 a>20"
}

fn expect_no_needless_trip(tracker: Tracker) {
  slow_model.expect_no_needless_trip(tracker, planner.plan(tracker, tracker.posed_arms()))
}

test "no trip could be left out or cut shorter, before help or after it" (seed: u64) {
  set_time_limit(120s)
  var rng = random.new(seed)
  plain = each(
    samples.random_sculpture(edit rng, arm_count: 4, travel: 30),
    samples.solvable_sculpture(edit rng, arm_count: 4, travel: 20, reach: 3),
    samples.linked_row(edit rng, arm_count: 3, band_count: 8),
  )
  sculpture = samples.with_overshoots(edit rng, plain, share: each(0.0, 0.5))
  expect_no_needless_trip(Tracker.new(sculpture))

  var tracker = carried_out(partway_through(edit rng, sculpture))
  arm = rng.below(sculpture.arms.size)
  _ = tracker.fix(arm)
  expect tracker.put(arm, samples.random_span(edit rng, sculpture.arms[arm].travel, max_width: 2))
  expect_no_needless_trip(tracker)
}

test "a posed arm stays where it is if nobody needs the room" with scenarios {
  described = """
    arm heron travel 900 near 0 pose 600
    arm wren  travel 900 near 0 pose 800
    arm kite  travel 900 near 700 pose 0
    collide kite 300..400 with wren 300..849
    collide wren 850..900 with heron 500..900
    collide kite 300..400 with heron 200..499
    simulate kite stalling after 0
    simulate heron stalling after 650
    """
  with_tool(() => {
    expect run_with_hands(described, "fix kite\ngo\n") == CommandResult {
      stdout: """
        In the opening pose: 2 of 3
          heron  at 600
          wren   at 800
        Stalled: 1 of 3
          kite  at 650..700
        Need a helping hand: 0 of 3
        Help kite: holds up 0
        Waiting for go
        kite is fixed
        In the opening pose: 3 of 3
          heron  at 600
          wren   at 800
          kite   at 0
        Stalled: 0 of 3
        Need a helping hand: 0 of 3

        """,
    }
  })
}

test "an arm goes no higher than anyone needs, with or without an overshoot" with scenarios {
  (overshoot, news) = each(
    ("overshoot heron 20", "found its switch; overshot to 220; reached its pose"),
    ("", "found its switch; reached its pose"),
  )
  described = """
    arm wren  travel 900 near 400 pose 800
    arm heron travel 900 near 0..50 pose 200
    {overshoot}
    collide wren 800..900 with heron 0..99
    collide wren 0..100 with heron 100..600
    simulate heron stalling after 400
    """
  with_tool(() => {
    result = run_command("- --speed 100000", input: described)
    expect result.exit_code == 0
    expect result.stdout == """
      In the opening pose: 2 of 2
        wren   at 800
        heron  at 200
      Stalled: 0 of 2
      Need a helping hand: 0 of 2

      """
    expect result.stderr.lines().filter_map(line => line.cut_text("heron ").1).join("; ") == news
  })
}
