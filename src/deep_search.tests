import random
import server/scenarios { CommandResult, run_command }
import ./main { with_tool }
import ./planner { carried_out, deep_work }
import ./samples { draft_for, hard_six, partway_through, tracker_for }
import ./slow_model
import ./tracker { Tracker }

fn havens_among(zones: [Str]) -> List<Position> {
  lines = zones.map(zone => "collide a {zone} with b 5\n").join("")
  text = "arm a travel 9 near 0 pose 0\narm b travel 9 near 0 pose 0\n{lines}"
  havens(draft_for(text).layout, arm: 0, width: 0)
}

test havens_among {
  ["2..3", "6..7"]         => [0, 4, 8]
  ["2..3", "3..5", "4..9"] => [0, 6]
  ["0..2", "0..3"]         => [0, 4]
  ["0..2", "0..3", "4..6"] => [0, 3, 7]
}

test "a crowded sculpture is posed although the way takes a long search" with scenarios {
  described = """
    arm heron travel 900 near 450 pose 800
    arm wren travel 900 near 100 pose 800
    arm kite travel 900 near 800 pose 850
    arm owl travel 900 near 650 pose 400
    collide owl 550..700 with heron 700..850
    collide wren 200..350 with heron 200..350
    collide wren 200..450 with owl 350..550
    collide wren 200..550 with kite 500..850
    collide heron 100..400 with kite 100..250
    collide kite 800..900 with wren 550..650
    collide kite 550..750 with wren 450..500
    collide heron 150..500 with wren 450..750
    collide owl 250..450 with heron 500..550
    collide heron 450..700 with owl 400..600
    collide wren 650..900 with owl 600..800
    collide heron 550..650 with owl 50..300
    collide owl 100..150 with heron 600..900
    """
  with_tool(() => {
    expect run_command("- --speed 100000 -q", input: described) == CommandResult {
      stdout: """
        In the opening pose: 4 of 4
          heron  at 800
          wren   at 800
          kite   at 850
          owl    at 400
        Stalled: 0 of 4
        Need a helping hand: 0 of 4

        """,
    }
  })
}

// Each of the row's arms could use all of the work, and they come first.
test "arms that have no way leave work for one that has, and keep their own poses" {
  set_time_limit(120s)
  var rng = random.new(3)
  row = samples.description_of(samples.linked_row(edit rng, arm_count: 12, band_count: 20))
  var tracker = tracker_for(row + hard_six)
  expect tracker.start(6, -1)
  tracker.finish(6, :stalled)

  before = carried_out(tracker, max_work: 0).posed_arms()
  expect before.size < 16
  expect carried_out(tracker, max_work: deep_work / 40).posed_arms() == before + [17]
}

test "the deep search alone misses nothing that the slow model finds" (seed: u64) {
  set_time_limit(120s)
  var rng = random.new(seed)
  plain = each(
    samples.random_sculpture(edit rng, arm_count: 3, travel: 7),
    samples.solvable_sculpture(edit rng, arm_count: 3, travel: 6, reach: 2),
  )
  tracker = each(
    partway_through(edit rng, plain),
    Tracker.new(samples.with_overshoots(edit rng, plain, share: 0.7)),
  )

  var draft = Draft.new(tracker), work_left = deep_work
  _ = pursue(edit draft, Aim { goal: :switch, must_return: [] }, edit work_left)
  _ = pursue(edit draft, Aim.keeping_every_pose(draft.layout, :pose), edit work_left)
  slow_model.expect_best(tracker, [], draft.legs)
}
