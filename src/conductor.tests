import random { Rng }
import ./layout { Layout }
import ./planner
import ./report
import ./samples { tracker_for }
import ./sculpture { Arm, Sculpture }

// Returns false if no plan was needed.
fn Conductor.plan(edit self, promised: [ArmId] = []) -> Bool {
  tracker = @plan_request() else return false
  @follow(planner.plan(tracker, promised))
  true
}

fn conductor_for(text: Str, stride: Stride) -> Conductor {
  var conductor = Conductor.new(tracker_for(text), stride)
  expect conductor.plan()
  conductor
}

const crossing = """
  arm a travel 99 near 50..55 pose 0
  arm b travel 99 near 50..55 pose 0
  collide a 30..39 with b 30..39
  """

test "neighbors move together until one has to give way, and it follows as soon as it can" {
  var conductor = conductor_for(crossing, stride: 10)
  expect conductor.next_cue(0) == :go(-10) and conductor.next_cue(1) == :go(-10)
  _ = conductor.finish(0, :finished)
  _ = conductor.finish(1, :finished)

  // It takes two more moves for a to get from 40..45 to 20..25.
  for _ in 0..2 {
    expect conductor.next_cue(1) == :wait and conductor.next_cue(0) == :go(-10)
    _ = conductor.finish(0, :finished)
  }

  expect conductor.next_cue(1) == :go(-10) and conductor.next_cue(0) == :go(-10)
}

test "an arm that was waiting goes on if the one ahead fails short of the crossing" {
  var conductor = conductor_for(crossing, stride: 10)
  expect conductor.next_cue(0) == :go(-10) and conductor.next_cue(1) == :go(-10)
  _ = conductor.finish(0, each(Reply.stalled, :no_answer))
  _ = conductor.finish(1, :finished)
  expect conductor.next_cue(1) == :done and conductor.plan()
  expect conductor.next_cue(0) == :wait and conductor.next_cue(1) == :go(-10)
}

test "an arm that fails where it might be in the crossing keeps the other out" {
  var conductor = conductor_for(crossing, stride: 11)
  expect conductor.next_cue(0) == :go(-11)
  _ = conductor.finish(0, each(Reply.stalled, :no_answer))
  expect conductor.plan() and conductor.next_cue(1) == :done
}

// A real arm, for the test below. One that has been given up on may still be turning.
data RealArm {
  position: Int,
  steps_left: Int = 0,
  is_awaited: Bool = false,
  path: List<Int> = [],  // Every position since it first pressed its switch, or did after help.
}

fn RealArm.has_come_down(self, arm: Arm) -> Bool {
  descent = List.filled_by(arm.overshoot + 1, done => arm.pose + arm.overshoot - done)
  @path.last_items(descent.size) == descent
}

// Takes one step, and returns the reply if that ends the move.
fn RealArm.step(edit self) -> Reply? {
  direction = @steps_left.sign()
  @position = max(@position + direction, 0)
  @steps_left = if @position == 0 { 0 } else { @steps_left - direction }
  if @position == 0 or not @path.is_empty() { @path.push(@position) }
  if @position == 0 { :hit_switch } else if @steps_left == 0 { :finished } else { none }
}

// It leaves out a neighbor that a hand put in this arm's way after it fell silent, since nothing
// can stop that motor (NOTES.md).
fn is_touching(known: Tracker, arms: [RealArm], arm: ArmId) -> Bool {
  known.sculpture.collisions.any(collision => {
    zones = [collision.first, collision.second]
    was_put_in_its_way = known.tracks[arm].state is :faulty(:silent)
      and zones.all(zone => zone.span.overlaps(known.tracks[zone.arm].range))

    zones.any(zone => zone.arm == arm)
      and zones.all(zone => zone.span.low <= arms[zone.arm].position <= zone.span.high)
      and not was_put_in_its_way
  })
}

fn real_arms(edit rng: Rng, sculpture: Sculpture) -> List<RealArm> {
  sculpture.arms.map(arm => RealArm {
    position: arm.rough_range.low + rng.below(arm.rough_range.high - arm.rough_range.low + 1),
  })
}

fn rehearse(edit rng: Rng, sculpture: Sculpture, fault_chance: F64) -> Tracker {
  var arms = real_arms(edit rng, sculpture)
  carry_on(edit rng, Tracker.new(sculpture), edit arms, fault_chance)
}

// Runs the arms one step at a time, in a random order, and checks them after every step.
fn carry_on(edit rng: Rng, known: Tracker, edit arms: [RealArm], fault_chance: F64) -> Tracker {
  sculpture = known.sculpture
  promised = known.posed_arms()
  var conductor = Conductor.new(known, stride: 1 + rng.below(12))
  for _ in 0..1_000_000 {
    id = rng.below(arms.size)
    if arms[id].steps_left == 0 {
      match conductor.next_cue(id) {
        :go(steps) => arms[id] = RealArm { ..arms[id], steps_left: steps, is_awaited: true }
        :wait => {}
        :done => if not arms.any(other => other.is_awaited) and not conductor.plan(promised) {
          return conductor.tracker
        }
      }

      continue
    }

    edit arm = arms[id]
    var reply = arm.step()
    if rng.chance(fault_chance) {
      reply = if rng.chance(0.5) { :stalled } else { :no_answer }
    }

    if reply == :stalled { arm.steps_left = 0 }
    if arm.is_awaited and reply is some(answer) {
      arm.is_awaited = false
      event = conductor.finish(id, answer)
      has_come_down = arm.has_come_down(sculpture.arms[id])
      if event == :reached_pose { expect has_come_down }
      if event is some(:made_room(_) | :overshot(_)) { expect not has_come_down }

      is_posed = report.outcome_of(conductor.tracker.tracks[id], sculpture.arms[id]) == :posed
      expect is_posed == (has_come_down and answer is :finished | :hit_switch)
    }

    expect arm.position <= sculpture.arms[id].travel
    expect conductor.tracker.tracks[id].range.has(arm.position)
    expect not is_touching(known, arms, id)
  }

  panic("the run never ended")
}

test "real arms never touch or leave their ranges, whatever their order and faults" (seed: u64) {
  var rng = random.new(seed)
  sculpture = samples.random_sculpture(edit rng, arm_count: 1 + rng.below(7), travel: 30)
  _ = rehearse(edit rng, sculpture, fault_chance: 0.01)
}

test "with no faults, the arms end where the plan leaves them" (seed: u64) {
  var rng = random.new(seed)
  plain = samples.random_sculpture(edit rng, arm_count: 1 + rng.below(7), travel: 30)
  sculpture = each(plain, samples.with_overshoots(edit rng, plain, share: 0.5))
  var places = sculpture.arms.map(arm => Place { range: arm.rough_range, is_homed: false })
  for leg in planner.plan(Tracker.new(sculpture), promised: []) { places[leg.arm] = leg.end }

  tracker = rehearse(edit rng, sculpture, fault_chance: 0.0)
  expect Layout.new(tracker).places == places
}

test "real arms never touch or get stuck where they have to take turns" (seed: u64) {
  var rng = random.new(seed)
  sculpture = samples.solvable_sculpture(edit rng, arm_count: 4, travel: 12, reach: 3)
  _ = rehearse(edit rng, sculpture, fault_chance: each(0.0, 0.01))
}

test "real arms never touch or get stuck where they have to stay close" (seed: u64) {
  var rng = random.new(seed)
  sculpture = samples.linked_row(edit rng, arm_count: 4, band_count: 12)
  _ = rehearse(edit rng, sculpture, fault_chance: each(0.0, 0.001))
}

// Fixes some arms, and moves some anywhere at all, even into a neighbor. What it says is true.
fn lend_a_hand(edit rng: Rng, edit tracker: Tracker, edit arms: [RealArm]) {
  for id in 0..arms.size {
    if rng.chance(0.5) and tracker.fix(id) { arms[id] = RealArm { position: arms[id].position } }

    travel = tracker.sculpture.arms[id].travel
    position = rng.below(travel + 1)
    range = Span {
      low: max(position - rng.below(4), 0),
      high: min(position + rng.below(4), travel),
    }

    if rng.chance(0.3) and tracker.put(id, range) { arms[id] = RealArm { position } }
  }
}

test "real arms never touch after help, while a silent arm may still be turning" (seed: u64) {
  var rng = random.new(seed)
  sculpture = samples.random_sculpture(edit rng, arm_count: 1 + rng.below(7), travel: 30)
  var tracker = Tracker.new(sculpture), arms = real_arms(edit rng, sculpture)
  for _ in 0..4 {
    tracker = carry_on(edit rng, tracker, edit arms, fault_chance: 0.01)
    lend_a_hand(edit rng, edit tracker, edit arms)
  }
}

test "with overshoots, an arm is posed just when it really came down to its pose" (seed: u64) {
  set_time_limit(120s)
  var rng = random.new(seed)
  plain = each(
    samples.random_sculpture(edit rng, arm_count: 1 + rng.below(7), travel: 30),
    samples.solvable_sculpture(edit rng, arm_count: 4, travel: 12, reach: 3),
  )
  sculpture = samples.with_overshoots(edit rng, plain, share: 0.5)
  var tracker = Tracker.new(sculpture), arms = real_arms(edit rng, sculpture)
  for _ in 0..3 {
    tracker = carry_on(edit rng, tracker, edit arms, fault_chance: 0.005)
    report.expect_blockers_named(tracker)
    lend_a_hand(edit rng, edit tracker, edit arms)
  }
}
