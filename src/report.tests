import ./simulator { wake_with_troubles }

pub fn expect_each_arm_once(tracker: Tracker) {
  reported = text(tracker, was_interrupted: false)
  for arm in tracker.sculpture.arms { expect reported.count("\n  {arm.name} ") == 1 }
}

// A reason that says that an arm is blocked has to name one or more of the sculpture's arms.
pub fn expect_blockers_named(tracker: Tracker) {
  for line in text(tracker, was_interrupted: false).lines() {
    blockers = blockers_after(" past ", line) else continue
    expect not blockers.is_empty()
    expect blockers.all(name => tracker.sculpture.arms.any(arm => arm.name == name))
  }
}

// The names in a reason such as "can't get past kite, owl to its pose", or none if the line doesn't
// have the phrase.
fn blockers_after(phrase: Str, line: Str) -> List<Str>? {
  rest = try line.cut_text(phrase).1
  rest.cut_text(" to its ").0.words().map(word => word.trim_suffix(","))
}

// A healthy neighbor might have stepped aside, in some way that the planner didn't find.
test "an arm is only said to be unable to get past neighbors that have failed" (seed: u64) {
  tracker = wake_with_troubles(seed).tracker
  for line in text(tracker, was_interrupted: false).lines() {
    blockers = blockers_after("can't get past ", line) else continue
    expect not blockers.is_empty()
    for name in blockers {
      expect tracker.sculpture.arms.find_where(arm => arm.name == name) is some(id)
        and tracker.tracks[id].state is :faulty(_)
    }
  }
}
