// Runs the arms at the same time, each in a task of its own.
import cores
import tasks
import ./conductor { Conductor, Cue, Stride }
import ./motors { Speed }
import ./planner
import ./progress { Progress }
import ./sculpture { ArmId }
import ./tracker { Tracker }

// No other task runs during one of these calls, so a sweep is checked and reserved in one go.
shared port Stage = Conductor { plan_request, follow, must_wait, next_cue, finish, snapshot }

const move_ended = tasks.Notify.new()

// Carries on from what's known of the arms, and returns what's known once nothing more can be done.
// After a cancel, it lets the moves that are under way end, and starts no more.
pub fn wake(take known: Tracker, stride: Stride, speed: Speed) -> Tracker {
  // There's one conductor, which starts from all that's known.
  claim before Conductor.new(tracker, _) { tracker == known and Conductor.new never called }

  // The result is the conductor's own tracker, and nothing moves after it's taken.
  claim any Conductor.snapshot(_) returned tracker { tracker == result }
  claim before motors.move(_, _, _) { Conductor.snapshot never called }

  arm_count = known.tracks.size
  promised = known.posed_arms()  // No arm is posed before the first pause.
  with Stage = Conductor.new(known, stride) {
    // An arm has only one fault, so there's at most one new plan for each.
    while Stage.plan_request() is some(tracker) {
      // A plan can take a long time, and on another thread it can be canceled.
      legs = cores.compute(() => planner.plan(tracker, promised)) else break
      Stage.follow(legs)
      tasks.each_index(arm_count, arm => drive(arm, speed))
    }

    Stage.snapshot()
  }
}

fn drive(arm: ArmId, speed: Speed) {
  // Each move is the one that this arm was just cued to make, and it's made just once.
  claim before motors.move(moved, steps, _) {
    moved == arm and last wait_for_cue(arm: arm) returned cue and cue == :go(steps)
  }

  claim before motors.move(_, _, _) {
    wait_for_cue.calls.size == motors.move.calls.size + 1
      and Stage.finish.calls.size == motors.move.calls.size
  }

  // The conductor is told exactly how that move ended.
  claim before Stage.finish(finished, reply) {
    finished == arm and last motors.move returned given and given == reply
  }

  // It's told once for each move, so no reply is dropped, or used for a move that wasn't made.
  claim before Stage.finish(_, _) {
    motors.move.calls.size == Stage.finish.calls.size + 1
      and wait_for_cue.calls.size == motors.move.calls.size
  }

  claim Stage.finish.calls.size == motors.move.calls.size

  while wait_for_cue(arm) is :go(steps) {
    event = Stage.finish(arm, motors.move(arm, steps, speed))
    move_ended.wake_all()
    if event is some(news) { Progress.note(arm, news) }
  }
}

fn wait_for_cue(arm: ArmId) -> Cue {
  claim if result is :go(_) { last Stage.next_cue(arm: arm) returned cue and cue == result }

  // Each cue follows a wait of its own that no cancel ended. A signal that came while the program
  // was busy is only heard in a real wait, so `is_canceled` or a sleep of no time wouldn't do.
  claim before Stage.next_cue(_) {
    last Timer.sleep(time) returned :woke
      and time > 0s
      and Stage.next_cue.calls.size < Timer.sleep.calls.size
  }

  while move_ended.wait_until(test: () => not Stage.must_wait(arm)) and Timer.sleep(1us) is :woke {
    cue = Stage.next_cue(arm)
    if cue is not :wait { return cue }
  }

  :done
}
