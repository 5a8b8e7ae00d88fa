import ./samples { draft_for }

// Sends one arm to its switch and then to each target, and returns the targets that are kept.
fn kept_targets(targets: [Int]) -> Text {
  var draft = draft_for("arm a travel 99 near 0 pose 50\novershoot a 20")
  for target in [0] + targets { expect draft.try_send(0, target) }
  trim(edit draft)
  draft.legs.map(leg => "{leg.target}").join(" ")
}

test kept_targets {
  [70, 50]         => "0 70 50"
  [50, 70, 60, 50] => "0 70 50"
  [70, 50, 70, 50] => "0 70 50"
  [70, 50, 60]     => "0"
  [70, 50, 40]     => "0"
  [70, 50, 90]     => "0"
  [90, 50]         => "0 70 50"
  [90, 80, 60, 50] => "0 70 50"
}

test "an arm that's alone is homed and posed as before, and goes nowhere else" (targets: List<u8>) {
  var draft = draft_for("arm a travel 9 near 0 pose {each(0, 3)}\novershoot a 3")
  for target in targets { expect draft.try_send(0, target % 10) }

  arrivals = [draft.has_arrived(0, :switch), draft.has_arrived(0, :pose)]
  trim(edit draft)
  expect [draft.has_arrived(0, :switch), draft.has_arrived(0, :pose)] == arrivals
  expect draft.legs.size == if arrivals[1] { 3 } else if arrivals[0] { 1 } else { 0 }
}

// Both arms find their switches, and then make these legs. It returns the ones that are kept.
fn kept_legs(collisions: Str, legs: [(ArmId, Int)]) -> Text {
  var draft = draft_for("""
    arm a travel 99 near 0 pose 20
    arm b travel 99 near 0 pose 80
    overshoot a 2
    {collisions}
    """)
  for (arm, target) in [(0, 0), (1, 0)] + legs { expect draft.try_send(arm, target) }
  trim(edit draft)
  draft.legs[2..].map(leg => "{draft.sculpture.arms[leg.arm].name}>{leg.target}").join(" ")
}

test "a trip stops at the overshoot, or short of it if a neighbor needs that room" {
  legs: List<(ArmId, Int)> = [(0, 61), (1, 80), (0, 20)]
  expect kept_legs("collide a 0..9 with b 50", legs) == "a>22 b>80 a>20"
  expect kept_legs("collide a 0..9 with b 50\ncollide a 15..60 with b 40", legs)
    == "a>10 b>80 a>22 a>20"
}

// Neither of a's trips can go alone, since b closes 30 before the second, and then 40.
test "a journey of several legs is left out, and then the trip that made room for it" {
  collisions = "collide a 30 with b 10..20\ncollide a 40 with b 20\ncollide a 45 with b 0"
  legs: List<(ArmId, Int)> = [(0, 40), (1, 10), (0, 50), (1, 20), (1, 5), (0, 22), (0, 20)]
  expect kept_legs(collisions, legs) == "a>22 a>20"
}
