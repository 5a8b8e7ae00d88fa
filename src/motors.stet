// The program's only link to the arms.
import tasks
import ./sculpture { ArmId }
import ./tracker { Reply, Steps }

// In steps per second.
pub type Speed = Int where it >= 1

// How late a reply may be, on top of twice the time that its move should take.
const patience = 1s

pub port Motors {
  // Turns a motor, and answers when it has stopped.
  turn(arm: ArmId, steps: Steps) within forever -> finished | hit_switch | stalled
}

pub fn time_for(steps: Int, speed: Speed) -> Duration { 1s * steps.abs() / speed }

pub fn time_limit(steps: Int, speed: Speed) -> Duration { time_for(steps, speed) * 2 + patience }

// Makes one move, and gives up on the motor if it takes too long. A cancel doesn't cut that short,
// since only the reply can say where the arm stopped.
pub fn move(arm: ArmId, steps: Steps, speed: Speed) -> Reply {
  claim Motors.turn.calls.size == 1
  claim before Motors.turn(turned, by_steps) { turned == arm and by_steps == steps }

  // Only the motor's own word counts as evidence, and it's always passed on.
  claim (result == :finished) == (Motors.turn returned :finished)
  claim (result == :hit_switch) == (Motors.turn returned :hit_switch)
  claim (result == :stalled) == (Motors.turn returned :stalled)

  match tasks.uncanceled(time_limit(steps, speed), () => Motors.turn(arm, steps)) {
    :finished => :finished
    :hit_switch => :hit_switch
    :stalled => :stalled
    :timed_out | :canceled | :malformed => :no_answer
  }
}
