// Words what a pause prints on standard output. No arm may be moving.
import ./layout { Layout }
import ./report
import ./sculpture { ArmId }
import ./tracker { Tracker }

// What a pause begins with.
pub fn opening(tracker: Tracker) -> Text {
  reported = report.text(tracker, was_interrupted: false)
  "{reported}{help_lines(tracker)}{careful_lines(tracker)}Waiting for go\n"
}

pub fn answer_to_put(tracker: Tracker, arm: ArmId) -> Text {
  place = "{tracker.sculpture.arms[arm].name} is at {tracker.tracks[arm].range}"
  reason = report.touching(Layout.new(tracker), arm) else return "{place}\n"
  "{place}, and {reason.text}\n"
}

pub fn answer_to_fix(tracker: Tracker, arm: ArmId) -> Text {
  "{tracker.sculpture.arms[arm].name} is fixed\n"
}

// Has a line for each arm that has failed or might be touching, with the one that holds up the most
// arms first.
fn help_lines(tracker: Tracker) -> Text {
  layout = Layout.new(tracker)
  var to_help = List<ArmId>(), named_by = List.filled(tracker.tracks.size, List<ArmId>())
  for id, track in tracker.tracks {
    reason = report.reason_for(tracker, layout, id, was_interrupted: false)
    if track.state is :faulty(_) or reason?.might_be_touching == true { to_help.push(id) }
    if reason is some(given) {
      for named in given.named { named_by[named].push(id) }
    }
  }

  to_help
    .map(id => (id, count_held_up(named_by, id)))
    .sorted_by(((id, count)) => (-count, id))
    .map(((id, count)) => "Help {tracker.sculpture.arms[id].name}: holds up {count}\n")
    .join("")
}

// An arm holds up every other arm whose reason names it, or names an arm that it holds up.
fn count_held_up(named_by: [List<ArmId>], arm: ArmId) -> Int {
  var is_reached = List.filled(named_by.size, false), to_visit: List<ArmId> = [arm], count = 0
  is_reached[arm] = true
  while to_visit.pop() is some(visited) {
    for held in named_by[visited] {
      if is_reached[held] { continue }
      is_reached[held] = true
      to_visit.push(held)
      count += 1
    }
  }

  count
}

// A motor that stopped answering may not have finished its move.
fn careful_lines(tracker: Tracker) -> Text {
  var text = ""
  for arm, track in tracker.tracks {
    if track.state is :faulty(:silent) {
      text.add("Careful: {tracker.sculpture.arms[arm].name} may still be moving\n")
    }
  }

  text
}
