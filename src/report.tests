import server/scenarios { CommandResult, run_command }
import ./main { run_quietly, with_tool }
import ./planner { carried_out }
import ./samples { hard_six, tracker_for }
import ./simulator { wake_with_troubles }

pub fn expect_each_arm_once(tracker: Tracker) {
  reported = text(tracker, was_interrupted: false)
  for arm in tracker.sculpture.arms { expect reported.count("\n  {arm.name} ") == 1 }
}

// A reason that says that an arm is blocked has to name one or more of the sculpture's arms.
pub fn expect_blockers_named(tracker: Tracker) {
  for line in text(tracker, was_interrupted: false).lines() {
    blockers = blockers_after(" past ", line) else continue
    expect not blockers.is_empty()
    expect blockers.all(name => tracker.sculpture.arms.any(arm => arm.name == name))
  }
}

// The names in a reason such as "can't get past kite, owl to its pose", or none if the line doesn't
// have the phrase.
fn blockers_after(phrase: Str, line: Str) -> List<Str>? {
  rest = try line.cut_text(phrase).1
  rest.cut_text(" to its ").0.words().map(word => word.trim_suffix(","))
}

// Swift has made two moves when wren stalls, and the next plan finds no way for it to go on.
test "the report says what became of each arm, and why" with scenarios {
  input = """
    arm heron  travel 900 near 200..350 pose 600
    arm wren   travel 900 near 500..520 pose 100
    arm kite   travel 900 near 500..520 pose 100
    arm swift  travel 900 near 500..520 pose 100
    arm owl    travel 900 near 100..120 pose 700
    arm crow   travel 900 near 100..200 pose 700
    arm rook   travel 900 near 100..200 pose 0
    collide kite 400..450 with swift 200..300
    collide kite 480..520 with owl 600..650
    collide crow 200..300 with rook 200..300
    simulate wren stalling after 60
    simulate kite silent after 1
    """
  with_tool(() => {
    expect run_command("- -q", input: input) == CommandResult {
      exit_code: 1,
      stdout: """
        In the opening pose: 1 of 7
          heron  at 600
        Stalled: 1 of 7
          wren  at 400..470
        Need a helping hand: 5 of 7
          kite   at 450..520  stopped answering
          swift  at 400..420  can't get past kite to its switch
          owl    at 0         can't get past kite to its pose
          crow   at 100..200  might be touching rook
          rook   at 100..200  might be touching crow

        """,
    }
  })
}

test "an arm's reason names each neighbor that it might be touching" with scenarios {
  described = """
    arm heron travel 900 near 300..400 pose 200
    arm wren travel 900 near 100..150 pose 600
    arm kite travel 900 near 500..560 pose 100
    arm owl travel 900 near 151..160 pose 160
    collide heron 400..450 with wren 150..200
    collide kite 560..600 with heron 250..300
    collide owl 161..170 with heron 300..400
    """
  with_tool(() => {
    expect run_quietly(described) == CommandResult {
      exit_code: 1,
      stdout: """
        In the opening pose: 1 of 4
          owl  at 160
        Stalled: 0 of 4
        Need a helping hand: 3 of 4
          heron  at 300..400  might be touching wren, kite
          wren   at 100..150  might be touching heron
          kite   at 500..560  might be touching heron

        """,
    }
  })
}

test "an arm can stall when its pose is as far as a motor can count" with scenarios {
  input = """
    arm a travel 4294967295 near 0 pose 4294967295
    arm b travel 99 near 0 pose 50
    collide a 0..9 with b 20..30
    simulate a stalling after 1
    """
  with_tool(() => {
    result = run_command("- -q", input: input)
    expect result.exit_code == 1 and result.stdout.contains("b  at 0  can't get past a to its pose")
  })
}

test "a way that wasn't found isn't called impossible" {
  tracker = tracker_for(hard_six)
  reported = text(carried_out(tracker, max_work: 0), was_interrupted: false)
  expect reported.ends_with("found no way past a to its pose\n")
  expect is_all_posed(carried_out(tracker))
}

// A healthy neighbor might have stepped aside, in some way that the planner didn't find.
test "an arm is only said to be unable to get past neighbors that have failed" (seed: u64) {
  tracker = wake_with_troubles(seed).tracker
  for line in text(tracker, was_interrupted: false).lines() {
    blockers = blockers_after("can't get past ", line) else continue
    expect not blockers.is_empty()
    for name in blockers {
      expect tracker.sculpture.arms.find_where(arm => arm.name == name) is some(id)
        and tracker.tracks[id].state is :faulty(_)
    }
  }
}
