// A plan while it's being made: the legs so far, and where they would leave each arm.
import ./layout { Layout, Place }
import ./sculpture { ArmId }
import ./span { Position }
import ./tracker { Tracker }

// One arm's journey in one direction.
pub data Leg { arm: ArmId, from: Place, target: Position, end: Place }

pub fn Leg.finds_switch(self) -> Bool { @target == 0 and not @from.is_homed }

// Legs that are still to be added to a draft, in order. Each is given by its arm and its target.
pub type Sequence = List<(ArmId, Position)>

pub type Draft { pub readonly layout: Layout, pub readonly legs: List<Leg> = [] }

// Starts from where the arms are now. None of them may be moving.
pub fn Draft.new(tracker: Tracker) -> Draft { Draft { layout: Layout.new(tracker) } }

// Adds a leg if the way is clear, and returns whether the arm is now at its target.
pub fn Draft.try_send(edit self, arm: ArmId, target: Position) -> Bool {
  from = @layout.places[arm]
  if from.is_at(target) { return true }
  if not @layout.is_movable[arm] { return false }

  sweep = from.sweep_to(target)
  if @layout.is_blocked(arm, sweep) { return false }

  end = from.sent_to(target, @layout.sculpture.arms[arm])
  @legs.push(Leg { arm, from, target, end })
  @layout.places[arm] = end
  true
}

// Adds legs that are already known to be clear.
pub fn Draft.follow(edit self, sequence: Sequence) {
  for (arm, target) in sequence {
    if not @try_send(arm, target) { panic("a leg that was clear is blocked") }
  }
}

// Takes back the legs from this position on.
pub fn Draft.undo_from(edit self, start: Size) {
  for leg in reverse @legs[start..] { @layout.places[leg.arm] = leg.from }
  @legs.truncate(start)
}
