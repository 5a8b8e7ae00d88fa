import random { Rng }
import ./samples { draft_for, partway_through, tracker_for }
import ./sculpture { Arm, Sculpture }
import ./slow_model
import ./tracker { Reply, Track }

// The plan for a sculpture, with a word such as "a>0" for each leg.
fn plan_for(text: Str, max_work: Int = deep_work) -> Text { plan_from(tracker_for(text), max_work) }

pub fn plan_from(tracker: Tracker, max_work: Int = deep_work) -> Text {
  legs = plan(tracker, tracker.posed_arms(), max_work)
  legs.map(leg => "{tracker.sculpture.arms[leg.arm].name}>{leg.target}").join(" ")
}

// What's known once the plan has been carried out with no faults.
pub fn carried_out(take tracker: Tracker, max_work: Int = deep_work) -> Tracker {
  for leg in plan(tracker, [], max_work) {
    steps = if leg.finds_switch() {
      -leg.from.range.high - 1
    } else {
      leg.target - leg.from.range.low
    }

    expect tracker.start(leg.arm, steps)
    tracker.finish(leg.arm, if leg.target == 0 { :hit_switch } else { :finished })
  }

  tracker
}

// Returns how many arms the plan leaves out, in a sculpture that has a way for all of them.
fn count_left_out(sculpture: Sculpture) -> Int {
  tracker = Tracker.new(sculpture)
  legs = plan(tracker, promised: [])
  var draft = Draft.new(tracker)
  for leg in legs { expect draft.try_send(leg.arm, leg.target) }

  sculpture.arms.size - slow_model.count_posed(tracker, legs)
}

pub fn expect_nothing_missed(tracker: Tracker, promised: [ArmId] = []) {
  slow_model.expect_best(tracker, promised, plan(tracker, promised))
}

test "an arm finds its switch before it's posed, even if it seems to be there already" {
  expect plan_for("arm a travel 99 near 50 pose 50") == "a>0 a>50"
  expect plan_for("arm a travel 99 near 0 pose 0") == "a>0"
}

test "an arm waits for a neighbor that's leaving anyway" {
  expect plan_for("""
    arm a travel 99 near 50..60 pose 0
    arm b travel 99 near 50..60 pose 0
    collide a 10..20 with b 60..70
    """)
    == "b>0 a>0"
}

test "a row of neighbors goes in two waves" {
  expect plan_for("""
    arm a travel 99 near 50..60 pose 0
    arm b travel 99 near 50..60 pose 0
    arm c travel 99 near 50..60 pose 0
    arm d travel 99 near 50..60 pose 0
    collide a 10..20 with b 10..20
    collide b 10..20 with c 10..20
    collide c 10..20 with d 10..20
    """)
    == "a>0 c>0 b>0 d>0"
}

test "arms that might already be touching are left alone" {
  expect plan_for("""
    arm a travel 99 near 50..60 pose 0
    arm b travel 99 near 50..60 pose 0
    arm c travel 99 near 50..60 pose 0
    collide a 60..70 with b 60..70
    """)
    == "c>0"
}

test "an arm whose pose is in a neighbor's way lets it by first" {
  expect plan_for("""
    arm a travel 99 near 0 pose 50
    arm b travel 99 near 0 pose 90
    collide a 40..60 with b 40..60
    """)
    == "a>0 b>0 b>90 a>50"
}

test "a neighbor is nudged away from its switch, just far enough for all of its range" {
  expect plan_for("""
    arm a travel 99 near 50..60 pose 0
    arm b travel 99 near 20..30 pose 99
    collide a 10..20 with b 0..40
    collide a 45..70 with b 5..10
    """)
    == "b>41 a>0 b>0 b>99"
}

test "a neighbor isn't nudged where it might pass the end of its travel" {
  expect plan_for("""
    arm a travel 99 near 50..60 pose 99
    arm b travel 50 near 20..30 pose 50
    collide a 10..20 with b 0..40
    collide a 21..98 with b 5..10
    """)
    == ""
}

test "an arm that's nudged out of its pose goes back" {
  expect plan_for("""
    arm a travel 99 near 0 pose 50
    arm b travel 99 near 0 pose 0
    collide a 20..30 with b 0..9
    """)
    == "a>0 b>0 b>10 a>50 b>0"
}

// Only the first arm has anywhere to go, but each needs the next to step aside before it can move.
fn row_of(count: Int) -> Text {
  var text = "arm a0 travel 99 near 0 pose 50\n"
  for arm in 1..count {
    text.add("arm a{arm} travel 99 near 0 pose 0\ncollide a{arm - 1} 5..9 with a{arm} 0..20\n")
  }

  text
}

test "a chain of nudges that's too long is given up" {
  expect plan_for(row_of(1000), max_work: 0).contains("a0>50")
  expect not plan_for(row_of(1001), max_work: 0).contains("a0>50")
}

test "a nudge passes down a row of forty, and back" {
  aside = List.filled_by(39, i => "a{39 - i}>21").join(" ")
  back = List.filled_by(39, i => "a{i + 1}>0").join(" ")
  expect plan_for(row_of(40)).ends_with("{aside} a0>50 {back}")
}

// Nudging can't find this: b goes up so that a can leave 10..20, and then has to come back.
test "two arms take turns" {
  expect plan_for("""
    arm a travel 99 near 0 pose 80
    arm b travel 99 near 0 pose 0
    collide a 10..20 with b 0..30
    collide a 50..99 with b 20..50
    """)
    == "a>0 b>0 b>31 a>21 b>0 a>80"
}

// Their zones form a staircase, which keeps them within about a hundred steps of each other.
test "two arms that have to stay close both get to the far end" {
  var text = "arm a travel 500 near 0..2 pose 500\narm b travel 500 near 0..2 pose 500\n"
  for low in 0..=400 by 10 {
    text.add("collide a {low}..{low + 9} with b {low + 100}..500\n")
    text.add("collide b {low}..{low + 9} with a {low + 100}..500\n")
  }

  legs = plan_for(text)
  expect legs.contains("a>500") and legs.contains("b>500")
}

// The errand for a takes it to its pose, and the one for b begins by bringing it back.
test "an arm doesn't go out and back for nothing" {
  expect plan_for("""
    arm a travel 99 near 0 pose 90
    arm b travel 99 near 0 pose 60
    collide a 60..99 with b 10..20
    collide a 30..70 with b 60
    """)
    == "a>0 b>0 b>21 a>90 b>60"
}

// It takes a few legs to get d past c, and the five arms have thousands of arrangements.
test "a short way is found although several arms have to make room" {
  legs = plan_for("""
    arm a travel 12 near 7    pose 3
    arm b travel 12 near 2    pose 0
    arm c travel 12 near 5..8 pose 0
    arm d travel 12 near 0..2 pose 11
    arm e travel 12 near 7..9 pose 0
    collide b 7..10 with d 2..3
    collide a 9..12 with b 6..11
    collide c 2..8 with e 0..4
    collide c 11 with a 3
    collide b 0 with e 3..8
    collide c 0 with d 7
    collide e 4..5 with d 9..11
    collide c 1 with d 4..10
    """)
  expect legs.contains("d>11")
}

// The search gives up on homing d. Its way is clear once the others are posed.
test "an arm that was given up on is tried again after the others have moved" {
  legs = plan_for(
    """
      arm a travel 12 near 7 pose 0
      arm b travel 12 near 6..8 pose 10
      arm c travel 12 near 9..12 pose 8
      arm d travel 12 near 8..11 pose 0
      arm e travel 12 near 3..6 pose 5
      arm f travel 12 near 6..8 pose 0
      arm g travel 12 near 6..9 pose 7
      collide g 7..11 with c 1..2
      collide b 2 with d 2..5
      collide a 9..10 with b 1..3
      collide e 9..11 with d 1..4
      collide b 2 with a 0..3
      collide a 1..6 with g 7..10
      collide g 0..2 with d 1..4
      collide c 0..6 with d 0..6
      collide b 2..5 with f 8..11
      collide b 12 with c 7..11
      collide d 2..3 with b 0..6
      collide e 0 with d 3..5
      collide d 3..5 with g 3..6
      collide d 0..5 with a 5..9
      """,
    max_work: 0,
  )
  expect legs.ends_with(" d>0")
}

test "an arm is homed and posed although five others have to make room" {
  legs = plan_for("""
    arm a travel 12 near 1..4 pose 1
    arm b travel 12 near 8..10 pose 7
    arm c travel 12 near 10..11 pose 4
    arm d travel 12 near 1..3 pose 12
    arm e travel 12 near 6..9 pose 3
    arm f travel 12 near 8..10 pose 8
    collide e 6..11 with c 6..9
    collide d 0..1 with c 1..7
    collide e 0..5 with d 1..2
    collide e 1 with f 0..1
    collide c 1..7 with b 0..3
    collide a 10..11 with f 3..9
    collide b 11 with a 4..8
    collide c 1..4 with a 8..12
    collide c 1..4 with a 9..10
    collide d 5..10 with b 6..8
    collide d 6 with a 0..2
    collide d 2..7 with e 4..5
    collide e 7 with c 6..7
    collide d 6..11 with f 8
    """)
  expect legs.contains("c>0 c>4")
}

test "an arm with an overshoot goes past its pose once it's homed, wherever it started" {
  expect plan_for("arm a travel 99 near 90 pose 50\novershoot a 49") == "a>0 a>99 a>50"
  expect plan_for("arm a travel 99 near 90 pose 0\novershoot a 1") == "a>0 a>1 a>0"
}

test "a neighbor whose pose is in the way of an overshoot waits for it" {
  expect plan_for("""
    arm a travel 99 near 0 pose 50
    arm b travel 99 near 0 pose 50
    collide a 40..60 with b 70..99
    overshoot b 20
    """)
    == "a>0 b>0 b>70 b>50 a>50"
}

test "an arm that made room overshoots on its way back, unless it's already high enough" {
  (zone_end, aside, back) = each((18, 19, "b>20 b>0"), (19, 20, "b>0"), (20, 21, "b>0"))
  expect plan_for("""
    arm a travel 99 near 0 pose 50
    arm b travel 99 near 0 pose 0
    collide a 20..30 with b 0..{zone_end}
    overshoot b 20
    """)
    == "a>0 b>0 b>{aside} a>50 {back}"
}

// Neither can be posed while the other is at its top.
test "two arms come down by turns" {
  expect plan_for("""
    arm a travel 99 near 0 pose 0
    arm b travel 99 near 0 pose 0
    collide a 20..99 with b 0..5
    collide b 20..99 with a 0..5
    overshoot a 20
    overshoot b 20
    """)
    == "a>0 b>0 b>6 a>20 b>20 b>19 a>0 b>0"
}

// Whoever sent b to 60 didn't need it there, and a was given up on meanwhile.
test "an arm goes on if its way is clear once a needless trip is left out" {
  text = "arm a travel 99 near 0 pose 90\narm b travel 99 near 0 pose 50\ncollide a 5 with b 60\n"
  var draft = draft_for(text)
  expect draft.try_send(0, 0) and draft.try_send(1, 0) and draft.try_send(1, 60)
  trim_and_send_freed_arms(edit draft)
  expect draft.layout.has_arrived(0, :pose)
}

test "with three arms, no safe sequence of steps could home or pose one more" {
  set_time_limit(120s)
  for seed in 0..1000 {
    var rng = random.new(seed)
    var tracker = Tracker.new(samples.random_sculpture(edit rng, arm_count: 3, travel: 7))
    expect_nothing_missed(tracker)
    if tracker.start(0, -1) {
      tracker.finish(0, :stalled)
      expect_nothing_missed(tracker)
    }
  }
}

// The model's work grows exponentially with the arms, so more of them get shorter travels.
test "with four to six arms, no safe sequence of steps could home or pose one more" (seed: u64) {
  set_time_limit(120s)
  var rng = random.new(seed)
  (arm_count, travel) = each((4, 5), (5, 4), (6, 3))
  expect_nothing_missed(
    partway_through(edit rng, samples.random_sculpture(edit rng, arm_count, travel))
  )
}

test "after a helping hand, no safe sequence of steps could home or pose one more" (seed: u64) {
  set_time_limit(120s)
  var rng = random.new(seed)
  (arm_count, travel) = each((3, 7), (4, 5))
  sculpture = samples.random_sculpture(edit rng, arm_count, travel)
  var tracker = carried_out(partway_through(edit rng, sculpture))
  for arm in 0..arm_count {
    if rng.chance(0.5) { _ = tracker.fix(arm) }
    if rng.chance(0.3) {
      _ = tracker.put(arm, samples.random_span(edit rng, travel, max_width: 2))
    }
  }

  expect_nothing_missed(tracker)
}

test "with overshoots, no safe sequence of steps could home or pose one more" (seed: u64) {
  set_time_limit(120s)
  var rng = random.new(seed)
  (arm_count, travel) = each((2, 12), (3, 6), (4, 3))
  plain = samples.random_sculpture(edit rng, arm_count, travel)
  sculpture = samples.with_overshoots(edit rng, plain, share: 0.7)
  expect_nothing_missed(Tracker.new(sculpture))
  expect_nothing_missed(partway_through(edit rng, sculpture))
}

// The seeds are fixed because the search has a limit, so some rare sculpture must be beyond it.
test "in crowded sculptures that have a way, no arm is left out" {
  set_time_limit(120s)
  (arm_count, reach, count) = each((4, 3, 25), (6, 5, 300), (8, 7, 25), (40, 1, 25), (40, 2, 25))
  for seed in 0..count {
    var rng = random.new(seed)
    expect count_left_out(samples.solvable_sculpture(edit rng, arm_count, travel: 12, reach)) == 0
  }
}

test "arms that have to stay close are all posed, however many turns it takes" (seed: u64) {
  set_time_limit(120s)
  var rng = random.new(seed)
  (arm_count, band_count) = each((2, 100), (5, 30), (40, 10))
  expect count_left_out(samples.linked_row(edit rng, arm_count, band_count)) == 0
}

test "arms that have to stay close are all posed, however far they have to overshoot" (seed: u64) {
  set_time_limit(120s)
  var rng = random.new(seed)
  (arm_count, band_count) = each((2, 100), (5, 30), (40, 10))
  row = samples.linked_row(edit rng, arm_count, band_count)
  share = if rng.chance(0.5) { 0.2 } else { 1.0 }
  expect count_left_out(samples.with_overshoots(edit rng, row, share)) == 0
}
