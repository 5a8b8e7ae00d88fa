// The job that nudging or a search is given, and how far it is from being done.
import ./layout { Goal, Layout, Place }
import ./sculpture { ArmId, Sculpture }

// The job of bringing one arm to its goal. Any other arm that has a goal is there already, and has
// to go back if it steps aside.
pub data Errand { arm: ArmId, goals: List<Goal?> }

// What a batch of errands is for. Each brings one arm to the goal, and any of the `must_return`
// arms that's posed when it begins is posed when it ends.
pub data Aim { goal: Goal, must_return: List<ArmId> }

// An aim whose errands take no arm's pose away.
pub fn Aim.keeping_every_pose(layout: Layout, goal: Goal) -> Aim {
  Aim { goal, must_return: layout.all_arms() }
}

pub fn Aim.errand_for(self, layout: Layout, arm: ArmId) -> Errand {
  var goals = List<Goal?>.filled(layout.places.size, none)
  for other in @must_return {
    if layout.has_arrived(other, :pose) { goals[other] = :pose }
  }

  goals[arm] = @goal
  Errand { arm, goals }
}

// How a search for a way to carry out an errand ended.
pub type Verdict = found | no_way | gave_up

// Returns none if the arm has no goal in this errand, or has arrived.
fn Errand.unmet_goal(self, layout: Layout, arm: ArmId) -> Goal? {
  goal = try @goals[arm]
  if layout.has_arrived(arm, goal) { none } else { goal }
}

pub fn Errand.is_off_target(self, layout: Layout, arm: ArmId) -> Bool {
  @unmet_goal(layout, arm) is not none
}

// Whether a faulty arm is in the way. A search could use all of its tries to find that out.
pub fn Errand.is_walled_off(self, layout: Layout) -> Bool {
  goal = @unmet_goal(layout, @arm) else return false
  layout.blockers(@arm, layout.way_to(@arm, goal)).any(blocker => not layout.is_movable[blocker])
}

// How many arms are away from their goals, and how many motor steps away they are in all.
pub data Shortfall { arms: Int = 0, steps: Int = 0 }

// One arm's part of the shortfall, if it were at this place.
pub fn Errand.shortfall(self, sculpture: Sculpture, arm: ArmId, place: Place) -> Shortfall {
  goal = @goals[arm] else return Shortfall {}
  described = sculpture.arms[arm]
  if place.has_reached(goal, described) { return Shortfall {} }
  Shortfall { arms: 1, steps: place.steps_to(goal, described) }
}

pub fn Shortfall.plus(self, other: Shortfall) -> Shortfall {
  Shortfall { arms: @arms + other.arms, steps: @steps + other.steps }
}

pub fn Shortfall.minus(self, other: Shortfall) -> Shortfall {
  Shortfall { arms: @arms - other.arms, steps: @steps - other.steps }
}
