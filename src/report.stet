// Says how each arm ended up.
import unicode
import ./layout { Goal, Layout }
import ./sculpture { Arm, ArmId }
import ./tracker { Fault, Track, Tracker, came_down, fits_trail, peak_tells_the_descent }

pub table Outcome | heading: Str {
  posed           | "In the opening pose"
  stalled         | "Stalled"
  needs_a_hand    | "Need a helping hand"
}

// What's said of an arm that has failed, here and in the commentary.
pub table words_for(fault: Fault) -> Str {
  :stalled => "stalled"
  :silent  => "stopped answering"
  :lost    => "wasn't where it was thought to be"
}

// Why an arm needs a hand, and the arms that this names.
pub data Reason { text: Text, named: List<ArmId> = [], might_be_touching: Bool = false }

pub fn outcome_of(track: Track, arm: Arm) -> Outcome {
  proved require fits_trail(track)
  claim (result == :posed) == is_posed(track, arm)
  claim (result == :stalled) == (track.state == :faulty(:stalled))

  proof peak_tells_the_descent(track.trail, arm)
  if track.is_posed(arm) { return :posed }
  if track.state is :faulty(:stalled) { :stalled } else { :needs_a_hand }
}

pub fn is_all_posed(tracker: Tracker) -> Bool {
  claim result == has_every_arm_posed(tracker)

  arms_with(tracker, :posed).size == tracker.tracks.size
}

// Has a section for each outcome, with a line for each of its arms. None of them may be moving.
pub fn text(tracker: Tracker, was_interrupted: Bool) -> Text {
  layout = Layout.new(tracker)
  var report = ""
  for outcome in Outcome.all {
    rows = arms_with(tracker, outcome).map(arm => row_for(tracker, layout, arm, was_interrupted))
    report.add("{outcome.heading}: {rows.size} of {tracker.tracks.size}\n")
    report.add(unicode.format_table(rows, []))
  }

  report
}

fn arms_with(tracker: Tracker, outcome: Outcome) -> List<ArmId> {
  // So each arm is in one section of the report, and is there just once.
  claim result == range_list(0, tracker.tracks.size).filter(id => {
    outcome_of(tracker.tracks[id], tracker.sculpture.arms[id]) == outcome
  })

  var arms = List<ArmId>()
  for id, track in tracker.tracks {
    if outcome_of(track, tracker.sculpture.arms[id]) == outcome { arms.push(id) }
  }

  arms
}

fn row_for(tracker: Tracker, layout: Layout, id: ArmId, was_interrupted: Bool) -> List<Text> {
  var row: List<Text> = ["  {tracker.sculpture.arms[id].name}", "at {tracker.tracks[id].range}"]
  if reason_for(tracker, layout, id, was_interrupted) is some(reason) { row.push(reason.text) }
  row
}

// The report gives no reason for an arm that's posed or stalled.
pub fn reason_for(tracker: Tracker, layout: Layout, id: ArmId, was_interrupted: Bool) -> Reason? {
  track = tracker.tracks[id]
  arm = tracker.sculpture.arms[id]
  if outcome_of(track, arm) is not :needs_a_hand { return none }
  if track.state is :faulty(fault) { return Reason { text: words_for(fault) } }
  if touching(layout, id) is some(reason) { return reason }
  if was_interrupted { return Reason { text: "was interrupted" } }

  goal: Goal = if track.is_homed { :pose } else { :switch }
  blockers = layout.blockers(id, layout.way_to(id, goal))
  immovable = blockers.filter(blocker => not layout.is_movable[blocker])
  if not immovable.is_empty() {
    return Reason {
      text: "can't get past {names(layout, immovable)} to its {goal.name}",
      named: immovable,
    }
  }

  // The planner may have given up, so there could still be a way.
  Reason { text: "found no way past {names(layout, blockers)} to its {goal.name}", named: blockers }
}

// Returns none if the arm is clear of all its neighbors.
pub fn touching(layout: Layout, id: ArmId) -> Reason? {
  named = layout.blockers(id, layout.places[id].range)
  if named.is_empty() { return none }
  Reason { text: "might be touching {names(layout, named)}", named, might_be_touching: true }
}

fn names(layout: Layout, arms: [ArmId]) -> Text {
  arms.map(arm => layout.sculpture.arms[arm].name).join(", ")
}

// The rest of this file defines the words that the claims use.

spec fn is_posed(track: Track, arm: Arm) -> Bool {
  track.state == :resting
    and track.is_homed
    and track.range.low == arm.pose
    and track.range.high == arm.pose
    and (arm.overshoot == 0 or came_down(track.trail, arm))
}

pub spec fn has_every_arm_posed(tracker: Tracker) -> Bool {
  every id, arm in tracker.sculpture.arms { is_posed(tracker.tracks[id], arm) }
}
