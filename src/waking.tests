import random { Rng }
import sim
import ./description { Description }
import ./motors { Motors }
import ./report
import ./samples { tracker_for }
import ./sculpture { Arm, Collision, Sculpture, Zone }
import ./simulator { Machine, Setup, Trouble, wake_described, wake_machine }
import ./span { Span, max_position }
import ./tracker { Steps }

fn time_to_wake(text: Str) -> Duration {
  sim.set_max_delay(0ms)
  start = Clock.monotonic()
  tracker = wake_described(description.parse(text), stride: 10)
  expect tracker.tracks.all(track => track.is_homed)
  Clock.monotonic() - start
}

fn forty_arms() -> Text {
  List.filled_by(40, arm => "arm a{arm} travel 999 near 500 pose 300\n").join("")
}

// An arm listens for a cancel before each move and once at the end, for one tick of this clock.
const tick = 1ms

test "forty arms that can't collide take no longer than one" {
  expect time_to_wake(forty_arms()) == 8s + 81 * tick
}

test "a row of forty takes turns only where neighbors could collide" {
  row = List.filled_by(39, arm => "collide a{arm} 401..450 with a{arm + 1} 401..450\n")

  // Every other arm waits at 460 while its neighbors go from there to 400.
  expect time_to_wake(forty_arms() + row.join("")) == 8.6s + 87 * tick
}

fn time_taken(sculpture: Sculpture) -> Duration {
  sim.set_max_delay(0ms)
  start = Clock.monotonic()
  setups = sculpture.arms.map(arm => Setup { position: arm.rough_range.high })
  _ = wake_described(Description { sculpture, setups }, stride: 1)
  Clock.monotonic() - start
}

fn side_by_side(left: Sculpture, right: Sculpture) -> Sculpture {
  moved = right.collisions.map(collision => Collision {
    first: Zone { ..collision.first, arm: collision.first.arm + left.arms.size },
    second: Zone { ..collision.second, arm: collision.second.arm + left.arms.size },
  })

  Sculpture { arms: left.arms + right.arms, collisions: left.collisions + moved }
}

test "two groups that can't collide take no longer together than the slower one alone" (seed: u64) {
  var rng = random.new(seed)
  left = samples.solvable_sculpture(edit rng, arm_count: 3, travel: 12, reach: 2)
  right = samples.random_sculpture(edit rng, arm_count: 5, travel: 12)
  expect time_taken(side_by_side(left, right)) == max(time_taken(left), time_taken(right))
}

test "lost and late calls never cause a collision or a hang" (seed: u8) {
  var rng = random.new(seed)
  sculpture = samples.random_sculpture(edit rng, arm_count: 4, travel: 30)
  machine = Machine.new(sculpture, List.filled(4, Setup {}), edit rng)
  tracker = simulate(() => wake_machine(machine, Tracker.new(sculpture), stride: 15).tracker)
  expect tracker.tracks.all(track => track.state is :resting | :faulty(:silent))
}

// This run is short enough for every single fault to be tried. It has a wait and a nudge.
test "no single lost or late call causes a collision or a hang when two arms take turns" {
  described = description.parse("""
    arm a travel 30 near 10..12 pose 20
    arm b travel 30 near 2..4 pose 0
    collide a 5..8 with b 0..9
    """)
  tracker = simulate(() => wake_described(described, stride: 15))
  expect tracker.tracks.all(track => track.state is :resting | :faulty(:silent))
  expect report.is_all_posed(tracker) or tracker.tracks.any(track => track.state is :faulty(_))
}

test "whatever troubles the arms have, the report names each of them once" (seed: u64) {
  var rng = random.new(seed)
  sculpture = samples.random_sculpture(edit rng, arm_count: 8, travel: 30)
  setups = List.filled_by(8, _ => samples.random_setup(edit rng))
  tracker = wake_described(Description { sculpture, setups }, stride: 1 + rng.below(12))
  report.expect_each_arm_once(tracker)
  report.expect_blockers_named(tracker)
}

// Moves are long, so the range of an arm that fails is often wider than what's beyond its pose.
test "the report names each arm once when they go as far as a motor can count" (seed: u64) {
  var rng = random.new(seed)
  sculpture = samples.random_sculpture(edit rng, arm_count: 8, travel: max_position)
  setups = List.filled_by(8, _ => {
    steps = rng.below(max_position)
    troubles: List<Trouble> = [:stalls_after(steps), :silent_after(steps), :dead_switch]
    Setup { trouble: if rng.chance(0.5) { rng.choice(troubles) } else { none } }
  })

  tracker = wake_described(Description { sculpture, setups }, stride: max_position / each(1, 3, 20))
  report.expect_each_arm_once(tracker)
}

// The first arm's switch closes at once, wherever it is.
data FalseSwitch {}

FalseSwitch is Motors {
  fn turn(self, arm: ArmId, _steps: Steps) -> Motors.turn {
    _ = tasks.sleep(10ms)
    if arm == 0 { :hit_switch } else { :finished }
  }
}

test "an arm whose switch closes too early blocks all of its travel" with Motors = FalseSwitch {} {
  known = tracker_for("""
    arm a travel 99 near 50..60 pose 0
    arm b travel 99 near 80..90 pose 0
    collide a 90..99 with b 10..20
    """)
  text = report.text(wake(known, stride: 10, speed: 100), was_interrupted: false)
  expect text.contains("a  at 0..99   wasn't where it was thought to be")
  expect text.contains("b  at 70..80  can't get past a to its switch")
}

// Motors that take any time, and now and then give a reply that has nothing to do with the move.
shared type WildMotors { rng: Rng }

WildMotors is Motors {
  fn turn(edit self, _arm: ArmId, _steps: Steps) -> Motors.turn {
    Sim.delay(@rng.below(1100))
    match @rng.below(20) {
      0 => :stalled
      1..=5 => :hit_switch
      else => :finished
    }
  }
}

test "whatever the motors say, the run ends and the report names each arm once" (seed: u64) {
  var rng = random.new(seed)
  sculpture = samples.solvable_sculpture(edit rng, arm_count: 4, travel: 12, reach: 3)
  with Motors = WildMotors { rng } {
    tracker = wake(Tracker.new(sculpture), stride: 6, speed: 100)
    report.expect_each_arm_once(tracker)
    report.expect_blockers_named(tracker)
  }
}
