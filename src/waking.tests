import random
import sim
import ./description { Description }
import ./motors { Motors }
import ./samples
import ./simulator { Machine, Rig, Setup, SimulatedMotors }

// The simulator panics if two arms could have touched.
fn wake_simulated(described: Description, stride: Stride) -> Tracker {
  var rng = random.new(1)
  with Rig = Machine.new(described.sculpture, described.setups, edit rng) {
    with Motors = SimulatedMotors { speed: 100 } { wake(described.sculpture, stride, speed: 100) }
  }
}

fn time_to_wake(text: Str) -> Duration {
  sim.set_max_delay(0ms)
  start = Clock.monotonic()
  tracker = wake_simulated(description.parse(text), stride: 10)
  expect tracker.tracks.all(track => track.is_homed)
  Clock.monotonic() - start
}

fn forty_arms() -> Text {
  List.filled_by(40, arm => "arm a{arm} travel 999 near 500 pose 300\n").join("")
}

test "forty arms that can't collide take no longer than one" {
  expect time_to_wake(forty_arms()) == 8s
}

test "a row of forty takes turns only where neighbors could collide" {
  row = List.filled_by(39, arm => "collide a{arm} 401..450 with a{arm + 1} 401..450\n")

  // Every other arm waits at 460 while its neighbors go from there to 400.
  expect time_to_wake(forty_arms() + row.join("")) == 8.6s
}

test "lost and late calls never cause a collision or a hang" (seed: u8) {
  var rng = random.new(seed)
  sculpture = samples.random_sculpture(edit rng, arm_count: 4, travel: 30)
  var machine = Machine.new(sculpture, List.filled(4, Setup {}), edit rng)
  with Rig = machine {
    with Motors = SimulatedMotors { speed: 100 } {
      tracker = simulate(() => wake(sculpture, stride: 15, speed: 100))
      expect tracker.tracks.all(track => track.state is :resting | :faulty(:silent))
    }
  }
}
