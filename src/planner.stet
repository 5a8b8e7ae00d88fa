// Plans how to home as many arms as it can, and then how to pose them.
//
// A plan is a list of legs that are safe to make one after another. It's only a proposal, since the
// tracker still decides on every move. It's made in four stages:
// 1. Home the arms and then pose them, by the simplest tactics that work.
// 2. If that leaves a promised arm out of its pose, start again. This time the promised arms go
//    back first, and again after each errand that they make room for.
// 3. Search deeply for a way for each arm that's still stuck.
// 4. Trim the trips that nobody needs, and send on any arm whose way that clears.
//
// Any safe leg can be undone by another, so bringing one arm to its goal never strands the rest.
// The exception is an arm that has made its overshoot, and whose way back up has since been
// blocked.
import ./deep_search
import ./draft { Draft, Leg }
import ./errand { Aim }
import ./layout { Goal, Layout }
import ./nudging
import ./sculpture { ArmId }
import ./search
import ./tracker { Tracker }
import ./trimming

// Each is tried only when those above it get nowhere. To wait its turn, an arm stays away from its
// goal while a neighbor still has to get by, which saves nudging it out again. A short search comes
// before nudging stop by stop because it finds shorter ways.
table Tactic         | waits_its_turn: Bool {
  go_straight        | true
  nudge              | true
  nudge_out_of_turn  | false
  short_search       | false
  nudge_stop_by_stop | false
  long_search        | false
}

const quick_tactics = Tactic.all.filter(tactic => tactic is not :long_search)

// All the deep searches of one plan share this much work, which takes about five seconds.
pub const deep_work = 3_000_000_000

// The promised arms are those that the last pause reported as posed. Each that's in its pose is
// there again at the end of the plan, whatever that costs the others.
pub fn plan(tracker: Tracker, promised: [ArmId], max_work: Int = deep_work) -> List<Leg> {
  // It takes fewer legs to home all the arms before any goes back, so that's tried first.
  var draft = Draft.new(tracker)
  home_and_pose(edit draft, must_return: [])
  if promised.any(arm => draft.layout.is_pending(arm, :pose)) {
    draft.undo_from(0)
    bring_back(edit draft, promised)
    home_and_pose(edit draft, must_return: promised)
  }

  search_for_stuck_arms(edit draft, max_work)
  trim_and_send_freed_arms(edit draft)
  draft.legs
}

// Apart from those that must return, an arm may lose its pose so that another can find its switch.
fn home_and_pose(edit draft: Draft, must_return: [ArmId]) {
  // A homed arm stays homed wherever it goes, and no arm is posed at the cost of another's pose. So
  // every errand leaves fewer arms pending for its goal, and each pursuit ends.
  homing = Aim { goal: :switch, must_return }
  posing = Aim.keeping_every_pose(draft.layout, :pose)
  _ = pursue(edit draft, homing, Tactic.all)

  // Posing may clear the way for an arm that the search gave up on homing. Each time around homes
  // one more, so this ends.
  while pursue(edit draft, posing, Tactic.all) and pursue(edit draft, homing, quick_tactics) {}
}

// A fault may have come while some of the promised arms were making room.
fn bring_back(edit draft: Draft, promised: [ArmId]) {
  posing = Aim.keeping_every_pose(draft.layout, :pose)
  for arm in promised {
    if draft.layout.is_pending(arm, :pose) {
      _ = Tactic.all.any(tactic => attempt(edit draft, arm, posing, tactic))
    }
  }
}

// This costs next to nothing if every arm is posed. At most half of the work goes to homing.
fn search_for_stuck_arms(edit draft: Draft, max_work: Int) {
  homing = Aim.keeping_every_pose(draft.layout, :switch)
  posing = Aim.keeping_every_pose(draft.layout, :pose)

  var work_left = max_work / 2
  if deep_search.pursue(edit draft, homing, edit work_left) {
    _ = pursue(edit draft, posing, quick_tactics)
  }

  work_left += max_work / 2
  _ = deep_search.pursue(edit draft, posing, edit work_left)
}

// Leaving out a trip may clear the way for an arm that the search gave up on.
fn trim_and_send_freed_arms(edit draft: Draft) {
  loop {
    trimming.trim(edit draft)
    trimmed = draft.legs.size
    for arm in 0..draft.layout.places.size {
      for goal in Goal.all {
        if draft.layout.is_pending(arm, goal) { _ = go_straight(edit draft, arm, goal) }
      }
    }

    if draft.legs.size == trimmed { return }
  }
}

// Brings all the arms that it can to the goal, and returns false if there were none.
fn pursue(edit draft: Draft, aim: Aim, tactics: [Tactic]) -> Bool {
  start = draft.legs.size
  while tactics.any(tactic => add_wave(edit draft, aim, tactic)) {}
  draft.legs.size > start
}

// Brings some more arms to the goal, and returns false if there were none. It skips the neighbors
// of arms that it has moved, or else each arm in a row might have to wait for the one before it.
fn add_wave(edit draft: Draft, aim: Aim, tactic: Tactic) -> Bool {
  var is_taken = List.filled(draft.layout.places.size, false)
  wave_start = draft.legs.size
  for arm in 0..draft.layout.places.size {
    if is_taken[arm] or not draft.layout.is_pending(arm, aim.goal) { continue }
    if tactic.waits_its_turn and would_block_neighbor(draft.layout, arm, aim.goal) { continue }

    start = draft.legs.size
    if not attempt(edit draft, arm, aim, tactic) { continue }
    for leg in draft.legs[start..] {
      for hazard in draft.layout.hazards[leg.arm] { is_taken[hazard.neighbor.arm] = true }
    }
  }

  draft.legs.size > wave_start
}

fn attempt(edit draft: Draft, arm: ArmId, aim: Aim, tactic: Tactic) -> Bool {
  match tactic {
    :go_straight => go_straight(edit draft, arm, aim.goal)
    :nudge | :nudge_out_of_turn =>
      nudging.carry_out(edit draft, aim.errand_for(draft.layout, arm), :in_one_go)
    :nudge_stop_by_stop =>
      nudging.carry_out(edit draft, aim.errand_for(draft.layout, arm), :stop_by_stop)
    :short_search =>
      search.carry_out(edit draft, aim.errand_for(draft.layout, arm), :short) is :found
    :long_search => search.carry_out(edit draft, aim.errand_for(draft.layout, arm), :long) is :found
  }
}

fn go_straight(edit draft: Draft, arm: ArmId, goal: Goal) -> Bool {
  draft.layout.blockers(arm, draft.layout.way_to(arm, goal)).is_empty()
    and draft.try_send(arm, draft.layout.next_target(arm, goal))
    and draft.try_send(arm, draft.layout.last_target(arm, goal))
}

fn would_block_neighbor(layout: Layout, arm: ArmId, goal: Goal) -> Bool {
  layout.hazards[arm].any(hazard => {
    neighbor = hazard.neighbor.arm
    hazard.own.has(layout.last_target(arm, goal))
      and layout.is_pending(neighbor, goal)
      and layout.way_to(neighbor, goal).overlaps(hazard.neighbor.span)
  })
}
