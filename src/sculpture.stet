// What the sculptor knows about the sculpture. None of it changes during a run.
import ./span { Position, Span }

// An arm's place in the sculpture's list.
pub type ArmId = Size

pub data Arm {
  name: Text,
  travel: Position,         // The far end. The switch is at 0.
  rough_range: Span,        // Where the arm might be after the power cut.
  pose: Position,           // Its part of the opening pose.
  overshoot: Position = 0,  // How far above its pose it has to come down from.
} where rough_range.high <= travel and pose + overshoot <= travel

// The top of the arm's overshoot, which is its pose if it has none.
pub fn Arm.top(self) -> Position { @pose + @overshoot }

// A stretch of one arm's travel.
pub data Zone { arm: ArmId, span: Span }

// Two arms collide whenever both are inside their zones.
pub data Collision { first: Zone, second: Zone } where first.arm != second.arm

pub data Sculpture { arms: List<Arm>, collisions: List<Collision> }
  where every collision in collisions {
    collision.first.arm < arms.size and collision.second.arm < arms.size
  }

// A collision as one of its arms sees it.
pub data Hazard { own: Span, neighbor: Zone }

// Returns each arm's hazards, in the order of the arms.
pub fn Sculpture.hazards(self) -> List<List<Hazard>> {
  claim result.size == @arms.size

  // Both arms see every collision.
  claim every collision in @collisions {
    Collision { first, second } = collision
    result[first.arm].has(Hazard { own: first.span, neighbor: second })
      and result[second.arm].has(Hazard { own: second.span, neighbor: first })
  }

  var hazards = List.filled(@arms.size, List<Hazard>())
  for collision in @collisions {
    Collision { first, second } = collision
    hazards[first.arm].push(Hazard { own: first.span, neighbor: second })
    hazards[second.arm].push(Hazard { own: second.span, neighbor: first })
  }

  hazards
}
