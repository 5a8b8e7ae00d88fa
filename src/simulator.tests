import sim
import tasks
import ./conductor { Stride }
import ./description { Description }
import ./report
import ./samples
import ./tracker { Tracker }
import ./waking

// Its arms start in the same positions every time.
fn machine_for(described: Description) -> Machine {
  var rng = random.new(1)
  Machine.new(described.sculpture, described.setups, edit rng)
}

// What the program knows of the arms after a run, and where they really are.
pub data Woken { tracker: Tracker, machine: Machine }

// Wakes the machine's arms at 100 steps a second. It panics if two of them could have touched.
pub fn wake_machine(take machine: Machine, known: Tracker, stride: Stride) -> Woken {
  speed = 100
  with Rig = take machine {
    with Motors = SimulatedMotors { speed } {
      tracker = waking.wake(known, stride, speed)
      Woken { tracker, machine: Machine { arms: Rig.arms, hazards: Rig.hazards } }
    }
  }
}

pub fn wake_described(described: Description, stride: Stride) -> Tracker {
  wake_machine(machine_for(described), Tracker.new(described.sculpture), stride).tracker
}

// Wakes a random sculpture of eight arms, some of which may fail.
pub fn wake_with_troubles(seed: u64) -> Woken {
  var rng = random.new(seed)
  sculpture = samples.random_sculpture(edit rng, arm_count: 8, travel: 30)
  setups = List.filled_by(8, _ => samples.random_setup(edit rng))
  machine = Machine.new(sculpture, setups, edit rng)
  wake_machine(machine, Tracker.new(sculpture), stride: 1 + rng.below(12))
}

// Both arms start at 50, and collide if both are at 20.
fn machine_with(simulate_line: Str) -> Machine {
  described = description.parse("""
    arm a travel 99 near 0..99 pose 0
    arm b travel 99 near 50 pose 0
    collide a 20 with b 20
    simulate a at 50
    {simulate_line}
    """)
  machine_for(described)
}

// Moves arm a at 10 steps a second, and lists each reply with the time that it took.
fn replies(simulate_line: Str, moves: [Steps]) -> Text {
  sim.set_max_delay(0ms)
  with Rig = machine_with(simulate_line) {
    with Motors = SimulatedMotors { speed: 10 } {
      var lines = List<Text>()
      for steps in moves {
        start = Clock.monotonic()
        reply = motors.move(0, steps, speed: 10)
        lines.push("{reply.name} {Clock.monotonic() - start}")
      }

      lines.join(", ")
    }
  }
}

test "a healthy arm stops at its switch" {
  expect replies("", [10, -59, -30, -1])
    == "finished 1s, finished 5.9s, hit_switch 100ms, hit_switch 0s"
}

test "an arm stalls partway through a move" {
  expect replies("simulate a stalling after 15", [10, -10]) == "finished 1s, stalled 500ms"
}

test "a silent arm is given twice the time of its move, and one more second" {
  expect replies("simulate a silent after 15", [10, -10]) == "finished 1s, no_answer 3s"
}

test "an arm with a dead switch stalls at its hard stop" {
  expect replies("simulate a without switch", [-50, -1]) == "finished 5s, stalled 0s"
}

test "an arm that's put stays where it is if it can, and otherwise goes to the nearer end" {
  (low, high, position) = each((40, 60, 50), (50, 50, 50), (51, 70, 51), (10, 49, 49))
  var machine = machine_with("")
  machine.put(0, Span { low, high })
  expect machine.arms[0].position == position and machine.arms[0].occupied == Span.at(position)
}

test "a fix ends an arm's trouble, and a put doesn't" {
  trouble = each("stalling after 0", "silent after 0", "without switch")
  var machine = machine_with("simulate a {trouble}")
  machine.put(0, Span.at(9))
  expect machine.arms[0].motion_for(-10).reply != :hit_switch

  machine.fix(0)
  expect machine.begin_move(0, -10) == Motion { distance: 9, reply: :hit_switch }
}

test "arms whose paths cross collide, unless the first has finished" {
  var machine = machine_with("")
  _ = machine.begin_move(0, -40)
  machine.arms[1].occupied = Span { low: 10, high: 50 }
  expect machine.could_touch_neighbor(1)

  machine.end_move(0)
  expect not machine.could_touch_neighbor(1)
}

// Makes the moves of arms a and b at the same time.
fn stops_the_program(extra_line: Str, a_steps: Steps, b_steps: Steps, a_is_first: Bool) -> Bool {
  moves: List<(ArmId, Steps)> = [(0, a_steps), (1, b_steps)]
  tasks.isolated(() => {
    var machine = machine_with(extra_line)
    for (arm, steps) in if a_is_first { moves } else { moves.reversed() } {
      _ = machine.begin_move(arm, steps)
    }
  }) catch tasks.StopReport(_) {
    return true
  }

  false
}

test "a collision stops the program, whichever arm arrives last" {
  sim.allow_panics(2)
  a_is_first = each(true, false)
  expect stops_the_program("", -30, -30, a_is_first)
  expect not stops_the_program("", -29, -30, a_is_first)
  expect not stops_the_program("", -30, -29, a_is_first)
  expect stops_the_program("collide b 60 with a 70", 20, 10, a_is_first)
}

// The heading that an arm is under in the report, and the range that's given for it.
fn entry_for(text: Str, name: Str) -> (Text, Span) {
  var heading = ""
  for line in text.lines() {
    if not line.starts_with(" ") { heading = line.cut(':').0 }
    if line.words().list() is [found, "at", range, ..] and found == name {
      (low, high) = range.cut_text("..")
      return (heading, Span { low: number(low), high: number(high else low) })
    }
  }

  panic("the report leaves out an arm")
}

fn number(digits: Str) -> Int { digits.to_int() else panic("a range isn't in whole steps") }

test "the report is true of where the arms really are, and of what went wrong" (seed: u64) {
  Woken { tracker, machine } = wake_with_troubles(seed)
  text = report.text(tracker, was_interrupted: false)
  for id, arm in tracker.sculpture.arms {
    real = machine.arms[id]
    (heading, range) = entry_for(text, arm.name)
    expect range.has(real.position) and real.position <= arm.travel
    if heading == "In the opening pose" {
      expect real.position == arm.pose and real.trouble != :dead_switch
    }

    if heading == "Stalled" { expect real.trouble is some(:stalls_after(_) | :dead_switch) }
  }
}
