// An arm that a pause reports as posed only leaves its pose if the run will bring it back.
import random
import server/scenarios { CommandResult }
import ./main { run_with_hands, with_tool }
import ./planner { carried_out, expect_nothing_missed, plan_from }
import ./samples { tracker_for }
import ./sculpture { Arm, Sculpture }
import ./simulator { Machine, Setup, wake_machine }
import ./span { Span }
import ./tracker { Tracker }

test "after a helping hand, a posed arm only moves to make room, and isn't homed again" {
  var tracker = carried_out(tracker_for("""
    arm a travel 99 near 0 pose 10
    arm b travel 99 near 0 pose 50
    arm c travel 99 near 0 pose 50
    collide a 20..30 with b 40..55
    """))
  (position, legs) = each((15, "a>0 a>10"), (60, "b>56 a>0 a>10 b>50"))
  expect tracker.put(0, Span.at(position))
  expect plan_from(tracker) == legs
}

// At its switch, b is in the way of a's return.
test "an arm finds its switch and leaves again, so that a posed one can get back" {
  var tracker = carried_out(tracker_for("""
    arm a travel 99 near 0 pose 50
    arm b travel 99 near 0 pose 20
    arm c travel 99 near 0 pose 50
    arm d travel 99 near 0 pose 90
    arm e travel 99 near 0 pose 0
    collide a 40..99 with b 0..9
    collide c 40..99 with d 40..60
    collide c 60..99 with e 90
    overshoot c 20
    """))
  expect tracker.start(4, -1)
  tracker.finish(4, :stalled)
  for (arm, position) in [(1, 20), (3, 90), (4, 90)] { expect tracker.put(arm, Span.at(position)) }
  expect plan_from(tracker) == "a>39 b>0 b>10 a>50 b>20"
}

// Kite only stalls above heron once heron has come down, and wren can't get home past a posed
// heron.
test "a posed arm doesn't make room if its overshoot is now blocked" with scenarios {
  described = """
    arm heron travel 900 near 0 pose 200
    arm kite  travel 900 near 0 pose 500
    arm wren  travel 900 near 0 pose 0
    collide heron 210..900 with kite 400..500
    collide heron 200..900 with wren 100
    overshoot heron 20
    simulate kite stalling after 420
    """
  with_tool(() => {
    result = run_with_hands(described, "put wren 150\ngo\n")
    expect result.stdout.starts_with("In the opening pose: 2 of 3\n  heron  at 200\n")
    expect result.stdout.count("In the opening pose: 1 of 3\n  heron  at 200\n") == 2
    expect result.stdout.ends_with("  wren  at 150  found no way past heron to its switch\n")
  })
}

const blocked_overshoot = """
  arm heron travel 100 near 0..5 pose 50
  arm kite travel 100 near 0..5 pose 10
  arm wren travel 100 near 0..5 pose 95
  collide heron 60..100 with kite 80..100
  collide heron 40..100 with wren 40..60
  overshoot heron 20
  simulate kite stalling after 0

  """

const before_kite_is_put = """
  In the opening pose: 2 of 3
    heron  at 50
    wren   at 95
  Stalled: 1 of 3
    kite  at 0..5
  Need a helping hand: 0 of 3
  Help kite: holds up 0
  Waiting for go

  """

const heron_stays = """
  In the opening pose: 1 of 3
    heron  at 50
  Stalled: 1 of 3
    kite  at 90
  Need a helping hand: 1 of 3
    wren  at 70  found no way past heron to its switch
  Help kite: holds up 0
  Waiting for go

  """

test "a posed arm that couldn't get back stays, and its neighbor waits for help" with scenarios {
  described = blocked_overshoot + "collide wren 90..100 with kite 80..100\n"
  with_tool(() => {
    expect run_with_hands(described, "put kite 90\nput wren 70\ngo\nfix kite\ngo\n")
      == CommandResult {
        stdout: """
          {before_kite_is_put}kite is at 90, and might be touching wren
          wren is at 70
          {heron_stays}kite is fixed
          In the opening pose: 3 of 3
            heron  at 50
            kite   at 10
            wren   at 95
          Stalled: 0 of 3
          Need a helping hand: 0 of 3

          """,
      }
  })
}

test "putting the posed arm makes the trade" with scenarios {
  traded = """
    In the opening pose: 1 of 3
      wren  at 95
    Stalled: 1 of 3
      kite  at 90
    Need a helping hand: 1 of 3
      heron  at 0  can't get past kite to its pose

    """
  with_tool(() => {
    expect run_with_hands(blocked_overshoot, "put kite 90\nput wren 70\ngo\nput heron 50\ngo\n")
      == CommandResult {
        exit_code: 1,
        stdout: """
          {before_kite_is_put}kite is at 90
          wren is at 70
          {heron_stays}heron is at 50
          {traded}Help kite: holds up 1
          Waiting for go
          {traded}
          """,
      }
  })
}

test "with blocked overshoots, no sequence that keeps the promises does better" (seed: u64) {
  set_time_limit(120s)
  var rng = random.new(seed)
  trio = samples.solvable_sculpture(edit rng, arm_count: 3, travel: 6, reach: 2)
  sculpture = samples.with_blocker(samples.with_overshoots(edit rng, trio, share: 0.8))
  var tracker = carried_out(Tracker.new(sculpture))
  expect tracker.start(3, -1)
  tracker.finish(3, :stalled)
  expect tracker.put(3, Span.at(2 + rng.below(4)))
  expect tracker.put(rng.below(3), Span.at(rng.below(7)))
  expect_nothing_missed(tracker, tracker.posed_arms())
}

// The loner's stall is in nobody's way, but it forces a new plan at any point of a run.
test "an arm that's posed in one pause is posed in the next, unless it's put" (seed: u64) {
  set_time_limit(120s)
  var rng = random.new(seed)
  trio = samples.solvable_sculpture(edit rng, arm_count: 3, travel: 12, reach: 2)
  blocked = samples.with_blocker(samples.with_overshoots(edit rng, trio, share: 0.8))
  loner = Arm { name: "loner", travel: 99, rough_range: Span.at(99), pose: 99 }
  sculpture = Sculpture { ..blocked, arms: blocked.arms + [loner] }
  var tracker = Tracker.new(sculpture), setups = List.filled(5, Setup {})
  setups[3].trouble = :stalls_after(0)
  for _ in 0..8 {
    setups[4].trouble = :stalls_after(rng.below(30))
    for arm, track in tracker.tracks { setups[arm].position = track.range.high }

    before = copy tracker
    machine = Machine.new(sculpture, setups, edit rng)
    tracker = wake_machine(machine, before, stride: 3).tracker
    for id, arm in sculpture.arms {
      if before.tracks[id].is_posed(arm) { expect tracker.tracks[id].is_posed(arm) }
    }

    expect tracker.put(rng.below(3), Span.at(rng.below(13)))
    expect tracker.put(3, Span.at(rng.below(6)))
    expect tracker.fix(4) and tracker.put(4, Span.at(99))
  }
}
