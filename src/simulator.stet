// Simulated arms. They know where they really are, which the rest of the program never sees.
import random { Rng }
import tasks
import ./motors { Motors, Speed }
import ./sculpture { ArmId, Hazard, Sculpture }
import ./span { Position, Span }
import ./tracker { Reply, Steps }

// What goes wrong with an arm. Its steps are counted over all of its moves.
pub type Trouble =
  | stalls_after(Position)
  | silent_after(Position)  // It still finishes the move that it's making.
  | dead_switch             // It runs into the hard stop at 0, and stalls.

// An arm with no position starts at a random one in its rough range.
pub data Setup { position: Position? = none, trouble: Trouble? = none }

data SimulatedArm {
  position: Position,  // During a move, this is already where it will end.
  occupied: Span,      // During a move, this is its whole path.
  trouble: Trouble?,
  steps_taken: Int = 0,
}

// How a move is going to turn out.
pub data Motion { distance: Position, reply: Reply }

pub type Machine { arms: List<SimulatedArm>, hazards: List<List<Hazard>> }
  claim every method { @hazards == old @hazards }

pub fn Machine.new(sculpture: Sculpture, setups: [Setup], edit rng: Rng) -> Machine {
  require setups.size == sculpture.arms.size
  claim result.hazards == sculpture.hazards()

  var arms = List<SimulatedArm>()
  for id, setup in setups {
    range = sculpture.arms[id].rough_range
    drawn = range.low + rng.below(range.high - range.low + 1)
    position = setup.position else drawn
    arms.push(SimulatedArm { position, occupied: Span.at(position), trouble: setup.trouble })
  }

  Machine { arms, hazards: sculpture.hazards() }
}

pub fn Machine.begin_move(edit self, arm: ArmId, steps: Steps) -> Motion {
  // The check below leaves out none of the arm's hazards, and none of its path.
  claim every hazard in @hazards[arm] {
    not (meets(@arms[arm].occupied, hazard.own)
      and meets(@arms[hazard.neighbor.arm].occupied, hazard.neighbor.span))
  }

  claim meets(@arms[arm].occupied, (old @arms)[arm].occupied)
    and @arms[arm].occupied.has(@arms[arm].position)

  edit moving = @arms[arm]
  motion = moving.motion_for(steps)
  moving.position += motion.distance * steps.sign()
  moving.occupied = moving.occupied.joined_with(Span.at(moving.position))
  moving.steps_taken += motion.distance
  if @could_touch_neighbor(arm) { panic("two simulated arms collided") }

  motion
}

pub fn Machine.end_move(edit self, arm: ArmId) {
  @arms[arm].occupied = Span.at(@arms[arm].position)
}

// The sculptor's hand moves the arm no further than it takes to be in this range.
pub fn Machine.put(edit self, arm: ArmId, range: Span) {
  @arms[arm].position = @arms[arm].position.clamp(range.low, range.high)
  @end_move(arm)
}

pub fn Machine.fix(edit self, arm: ArmId) { @arms[arm].trouble = none }

fn SimulatedArm.motion_for(self, steps: Steps) -> Motion {
  reaches_switch = @position + steps <= 0
  distance = if reaches_switch { @position } else { steps.abs() }
  match @trouble {
    some(:stalls_after(limit)) if @steps_taken + distance > limit => Motion {
      distance: limit - @steps_taken,
      reply: :stalled,
    }
    some(:silent_after(limit)) if @steps_taken + distance >= limit => Motion {
      distance,
      reply: :no_answer,
    }
    some(:dead_switch) => Motion {
      distance,
      reply: if distance < steps.abs() { :stalled } else { :finished },
    }
    else => Motion { distance, reply: if reaches_switch { :hit_switch } else { :finished } }
  }
}

// This compares whole paths, so that lucky timing can't hide a collision.
fn Machine.could_touch_neighbor(self, arm: ArmId) -> Bool {
  @hazards[arm].any(hazard => {
    @arms[arm].occupied.overlaps(hazard.own)
      and @arms[hazard.neighbor.arm].occupied.overlaps(hazard.neighbor.span)
  })
}

spec fn meets(one: Span, other: Span) -> Bool {
  max(one.low, other.low) <= min(one.high, other.high)
}

pub shared port Rig = Machine { begin_move, end_move, put, fix }

// Motors that move the Rig's arms, and take as long as real ones would.
pub data SimulatedMotors { speed: Speed }

pub SimulatedMotors is Motors {
  fn turn(self, arm: ArmId, steps: Steps) -> Motors.turn {
    motion = Rig.begin_move(arm, steps)
    if tasks.sleep(motors.time_for(motion.distance, @speed)) is not :woke { return :timed_out }

    Rig.end_move(arm)
    match motion.reply {
      :finished => :finished
      :hit_switch => :hit_switch
      :stalled => :stalled
      :no_answer => {
        _ = tasks.sleep(forever)
        :timed_out
      }
    }
  }
}
