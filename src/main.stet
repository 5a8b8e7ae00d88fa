// wake FILE
//
// Homes and poses the simulated arms of the sculpture that FILE describes, and reports on each.
import cli
import io
import random
import sockets
import system
import ./conductor { Stride }
import ./description { Description }
import ./motors { Motors, Speed }
import ./pause
import ./progress { Commentary, Progress }
import ./report
import ./sculpture { Sculpture }
import ./session { Ending }
import ./simulator { Machine, Rig, SimulatedMotors }
import ./tracker { Tracker }
import ./waking

// Nothing turns a motor except an arm's task, which only makes the moves that it's cued to.
claim never uses Motors except [motors.move]
claim never uses motors.move except [waking.drive]
claim never uses waking.drive except [waking.wake]
claim never uses waking.wake except [session.run]

// The tracker's only evidence is the reply to such a move, or a line that's typed in a pause.
claim never uses waking.Stage.finish except [waking.drive]
claim never uses Tracker.finish except [conductor.Conductor.finish]
claim never uses conductor.Conductor.finish except [waking.drive]
claim never uses Tracker.put except [pause.Pause.hear]
claim never uses Tracker.fix except [pause.Pause.hear]
claim never uses pause.Pause.hear except [session.wait_for_go]

// There's one tracker for the whole run.
claim before Tracker.new(_) { Tracker.new never called }

claim before session.run(start, _, _, _) {
  session.run never called and any Tracker.new(_) returned tracker { tracker == start }
}

// The tracker and the simulator are both given the whole sculpture that was read.
claim before description.parse(text) {
  any io.Reader.read_all(_, _) returned bytes { bytes == text.bytes }
}

claim before Tracker.new(sculpture) { is_described(sculpture) }
claim before Machine.new(sculpture, _, _) { is_described(sculpture) }

spec fn is_described(sculpture: Sculpture) -> Bool {
  any description.parse(_) returned described { described.sculpture == sculpture }
}

// Apart from --help, only a pause and the last report write to standard output.
claim never uses Stdout except [cli.read, cli.report, session.wait_for_go, write_last_report]

const exit_not_all_posed: u8 = 1
const exit_bad_input: u8 = 2
const exit_report_lost: u8 = 3

// Finds each arm's switch, and then brings the sculpture to its opening pose, without a collision.
data Options {
  file: cli.FileOrDash,  // the sculpture's description, or - for standard input
  speed: Speed = 400,    // how many steps a motor takes each second
  stride: Stride = 50,   // the most steps in one move
  seed: u64 = 1,         // chooses where in their rough ranges the simulated arms really are
  quiet: Bool,           // print only the final report
  hands: Bool,           // pause for help, and read put, fix and go from standard input
} where not (hands and file.path() is none), "--hands reads standard input, so FILE can't be -"

Options is cli.Cli { file as "FILE", quiet as "-q --quiet" }

type BadInput { message: Text }

fn load(file: cli.FileOrDash) -> Description {
  bytes = io.reader_or_stdin(file.path()).read_all() catch e { fail BadInput { message: "{e}" } }
  text = bytes.utf8() else fail BadInput { message: "the description isn't UTF-8 text" }
  described = description.parse(text) catch e {
    fail BadInput { message: "line {e.number}: {e.message}" }
  }

  if described.sculpture.arms.is_empty() { fail BadInput { message: "the sculpture has no arms" } }
  described
}

fn wake_simulated(described: Description, options: Options) -> Ending {
  var rng = random.new(options.seed)
  commentary = Commentary {
    names: described.sculpture.arms.map(arm => arm.name),
    start: Clock.monotonic(),
    is_quiet: options.quiet,
  }

  with Rig = Machine.new(described.sculpture, described.setups, edit rng) {
    with Motors = SimulatedMotors { speed: options.speed }, Progress = commentary {
      session.run(Tracker.new(described.sculpture), options.stride, options.speed, options.hands)
    }
  }
}

fn report_error(exit_code: u8, message: Str) -> u8 {
  io.report(exit_code, "wake: {system.unquoted_line(message)}")
}

fn write_last_report(tracker: Tracker, was_interrupted: Bool) {
  claim if succeeds { io.write_stdout returned _ }
  claim before io.write_stdout(bytes) {
    any report.text(reported, _) returned text { reported == tracker and text.bytes == bytes }
  }

  io.write_stdout(report.text(tracker, was_interrupted))
}

fn report_lost(error: io.Error) -> u8 {
  report_error(exit_report_lost, "the report was lost: {error}")
}

fn main() -> u8 {
  // Apart from --help, 0 means that every arm is posed and that the last report was written.
  claim if result == 0 {
    cli.read<Options> failed _
      or (write_last_report returned _
        and any session.run returned ending { report.has_every_arm_posed(ending.tracker) })
  }

  // Once that's written, the exit code says only whether every arm is posed.
  claim not (write_last_report returned _) or any session.run returned ending {
    result == if report.has_every_arm_posed(ending.tracker) { 0 } else { 1 }
  }

  // It's the report on that same run.
  claim before write_last_report(reported, _) {
    any session.run returned ending { ending.tracker == reported }
  }

  options = cli.read<Options>("wake") catch e { return cli.report(e) }
  described = load(options.file) catch e { return report_error(exit_bad_input, e.message) }

  // There's time for the moves that are under way to end, with plenty to spare.
  grace = motors.time_limit(options.stride, options.speed) + 30s
  (ending, received) = sockets.until_signal(
    [:int, :term, :hup],
    grace,
    () => wake_simulated(described, options),
  ) catch e {
    return report_lost(e)
  }

  if received is some(signal) { Signals.exit_with_signal(signal) }

  was_interrupted = ending.was_interrupted(had_signal: received is not none)
  write_last_report(ending.tracker, was_interrupted) catch e { return report_lost(e) }
  if report.is_all_posed(ending.tracker) { 0 } else { exit_not_all_posed }
}
