// Plans how to home as many arms as it can, and then how to pose them.
//
// A plan is a list of legs that are safe to make one after another. It's only a proposal, since the
// tracker still decides on every move.
//
// Any safe leg can be undone by another, so bringing one arm to its goal never strands the rest.
// The exception is an arm that has made its overshoot, and whose way back up has since been
// blocked.
import ./deep_search
import ./draft { Draft, Leg }
import ./errand { Errand }
import ./layout { Goal, Layout }
import ./nudging
import ./sculpture { ArmId }
import ./search
import ./tracker { Tracker }
import ./trimming

// Each is tried only when those above it get nowhere. To wait its turn, an arm stays away from its
// goal while a neighbor still has to get by, which saves nudging it out again. A short search comes
// before nudging stop by stop because it finds shorter ways.
table Tactic         | waits_its_turn: Bool {
  go_straight        | true
  nudge              | true
  nudge_out_of_turn  | false
  short_search       | false
  nudge_stop_by_stop | false
  long_search        | false
}

const quick_tactics = Tactic.all.filter(tactic => tactic is not :long_search)

// All the deep searches of one plan share this much work, which takes about five seconds.
pub const deep_work = 3_000_000_000

// The promised arms are those that the last pause reported as posed. Each that's in its pose is
// there again at the end of the plan, whatever that costs the others.
pub fn plan(tracker: Tracker, promised: [ArmId], max_work: Int = deep_work) -> List<Leg> {
  // It takes fewer legs to home all the arms before any goes back, so that's tried first.
  var draft = Draft.new(tracker)
  home_and_pose(edit draft)
  if promised.any(arm => is_pending(draft.layout, arm, :pose)) {
    draft.undo_from(0)
    keep_promises(edit draft, promised)
    home_and_pose(edit draft)
  }

  try_harder(edit draft, max_work)
  tidy_up(edit draft)
  draft.legs
}

// This comes last, so it costs nothing if every arm is posed, and it takes no arm's pose away.
fn try_harder(edit draft: Draft, max_work: Int) {
  draft.promised = List.filled_by(draft.layout.places.size, arm => ArmId(arm))

  var work_left = max_work / 2
  if search_deeply(edit draft, :switch, edit work_left) {
    _ = pursue(edit draft, :pose, quick_tactics)
  }

  work_left += max_work / 2
  _ = search_deeply(edit draft, :pose, edit work_left)
}

// Returns false if it brought no arm to the goal. The arms take turns, with a little of the work at
// first, so that those that have no way can't use it all up.
fn search_deeply(edit draft: Draft, goal: Goal, edit work_left: Int) -> Bool {
  start = draft.legs.size
  var stuck = List.filled_by(draft.layout.places.size, arm => ArmId(arm))
  for parts in [1024, 256, 64, 16, 4, 1] {
    stuck.retain(arm => is_pending(draft.layout, arm, goal))
    var given_up = List<ArmId>()
    for turn, arm in stuck {
      if not is_pending(draft.layout, arm, goal) { continue }

      var share = work_left / parts / (if parts == 1 { stuck.size - turn } else { stuck.size })
      work_left -= share
      verdict = deep_search.carry_out(edit draft, errand_for(draft, arm, goal), edit share)
      work_left += share
      if verdict is :gave_up { given_up.push(arm) }
    }

    stuck = given_up
  }

  draft.legs.size > start
}

// Leaving out a trip may clear the way for an arm that the search gave up on.
fn tidy_up(edit draft: Draft) {
  loop {
    trimming.trim(edit draft)
    trimmed = draft.legs.size
    for arm in 0..draft.layout.places.size {
      for goal in Goal.all {
        if is_pending(draft.layout, arm, goal) { _ = go_straight(edit draft, arm, goal) }
      }
    }

    if draft.legs.size == trimmed { return }
  }
}

// A fault may have come while some of these arms were making room, and they go back first.
fn keep_promises(edit draft: Draft, promised: [ArmId]) {
  draft.promised = promised
  for arm in promised {
    if is_pending(draft.layout, arm, :pose) {
      _ = Tactic.all.any(tactic => attempt(edit draft, arm, :pose, tactic))
    }
  }
}

fn home_and_pose(edit draft: Draft) {
  _ = pursue(edit draft, :switch, Tactic.all)

  // Posing may clear the way for an arm that the search gave up on homing. Each time around homes
  // one more, so this ends.
  while pursue(edit draft, :pose, Tactic.all) and pursue(edit draft, :switch, quick_tactics) {}
}

// Brings all the arms that it can to the goal, and returns false if there were none.
fn pursue(edit draft: Draft, goal: Goal, tactics: [Tactic]) -> Bool {
  start = draft.legs.size
  while tactics.any(tactic => add_wave(edit draft, goal, tactic)) {}
  draft.legs.size > start
}

// Brings some more arms to the goal, and returns false if there were none. It skips the neighbors
// of arms that it has moved, or else each arm in a row might have to wait for the one before it.
fn add_wave(edit draft: Draft, goal: Goal, tactic: Tactic) -> Bool {
  var is_taken = List.filled(draft.layout.places.size, false)
  wave_start = draft.legs.size
  for arm in 0..draft.layout.places.size {
    if is_taken[arm] or not is_pending(draft.layout, arm, goal) { continue }
    if tactic.waits_its_turn and would_block_neighbor(draft.layout, arm, goal) { continue }

    start = draft.legs.size
    if not attempt(edit draft, arm, goal, tactic) { continue }
    for leg in draft.legs[start..] {
      for hazard in draft.layout.hazards[leg.arm] { is_taken[hazard.neighbor.arm] = true }
    }
  }

  draft.legs.size > wave_start
}

fn attempt(edit draft: Draft, arm: ArmId, goal: Goal, tactic: Tactic) -> Bool {
  match tactic {
    :go_straight => go_straight(edit draft, arm, goal)
    :nudge | :nudge_out_of_turn =>
      nudging.carry_out(edit draft, errand_for(draft, arm, goal), :in_one_go)
    :nudge_stop_by_stop =>
      nudging.carry_out(edit draft, errand_for(draft, arm, goal), :stop_by_stop)
    :short_search => search.carry_out(edit draft, errand_for(draft, arm, goal), :short) is :found
    :long_search => search.carry_out(edit draft, errand_for(draft, arm, goal), :long) is :found
  }
}

fn go_straight(edit draft: Draft, arm: ArmId, goal: Goal) -> Bool {
  draft.layout.blockers(arm, draft.layout.way_to(arm, goal)).is_empty()
    and draft.try_send(arm, draft.layout.next_target(arm, goal))
    and draft.try_send(arm, draft.layout.last_target(arm, goal))
}

// A homed arm stays homed wherever it goes, but a posed one has to return. So every errand leaves
// fewer arms pending, and planning ends.
fn errand_for(draft: Draft, arm: ArmId, goal: Goal) -> Errand {
  var goals = List<Goal?>.filled(draft.layout.places.size, none)
  for other in 0..goals.size {
    if goal is :pose and draft.layout.has_arrived(other, :pose) { goals[other] = :pose }
  }

  for other in draft.promised {
    if draft.layout.has_arrived(other, :pose) { goals[other] = :pose }
  }

  goals[arm] = goal
  Errand { arm, goals }
}

fn would_block_neighbor(layout: Layout, arm: ArmId, goal: Goal) -> Bool {
  layout.hazards[arm].any(hazard => {
    neighbor = hazard.neighbor.arm
    hazard.own.has(layout.last_target(arm, goal))
      and is_pending(layout, neighbor, goal)
      and layout.way_to(neighbor, goal).overlaps(hazard.neighbor.span)
  })
}

fn is_pending(layout: Layout, arm: ArmId, goal: Goal) -> Bool {
  place = layout.places[arm]
  layout.is_movable[arm] and match goal {
    :switch => not place.is_homed
    :pose => place.is_homed and not layout.has_arrived(arm, goal)
  }
}
