import ./samples { facts, tracker_for }

const heron = 0
const wren = 1

fn tracker_with_wren_near(range: Str) -> Tracker {
  tracker_for("""
    arm heron travel 900 near 200..350 pose 600
    arm wren  travel 500 near {range}  pose 0
    collide heron 100..150 with wren 300..400
    """)
}

fn Tracker.range(self, arm: ArmId) -> Text { "{@tracks[arm].range}" }

test "a sweep may come within one step of a neighbor that might be in the way" {
  var tracker = tracker_with_wren_near(each("250..300", "400..450", "0..500"))
  expect not tracker.start(heron, -50)
  expect not tracker.start(heron, -400)  // This would end beyond the zone, but has to cross it.
  expect tracker.start(heron, -49)
  expect tracker.range(heron) == "151..350"
}

test "a moving arm blocks its whole sweep until it replies" {
  var tracker = tracker_with_wren_near("450..460")
  expect tracker.start(wren, -200)
  expect not tracker.start(heron, -100) and not tracker.start(wren, 1)

  tracker.finish(wren, :finished)
  expect tracker.range(wren) == "250..260"
  expect tracker.start(heron, -100)
}

test "an arm that stalls or stops answering goes on blocking its whole sweep" {
  var tracker = tracker_with_wren_near("450..460")
  expect tracker.start(wren, -200)
  tracker.finish(wren, each(Reply.stalled, :no_answer))
  expect tracker.range(wren) == "250..460"
  expect not tracker.start(heron, -100) and not tracker.start(wren, 1)
}

test "arms that might already be touching can't move, even apart" {
  var tracker = tracker_for("""
    arm heron travel 9 near 4..5 pose 0
    arm wren  travel 9 near 4..5 pose 0
    collide heron 5..9 with wren 5..9
    """)
  expect not tracker.start(each(heron, wren), each(-1, 1))
}

test "an arm isn't sent where it might pass the end of its travel" {
  var tracker = tracker_with_wren_near("0")
  expect not tracker.start(heron, 551)
  expect tracker.start(heron, 550)
}

test "only the switch homes an arm" {
  var tracker = tracker_with_wren_near("0")
  expect tracker.start(heron, -350)
  tracker.finish(heron, :finished)
  expect facts(tracker.tracks[heron]) == facts(Track { range: Span.at(0), is_homed: false })

  expect tracker.start(heron, -1)
  tracker.finish(heron, :hit_switch)
  expect facts(tracker.tracks[heron]) == facts(Track { range: Span.at(0), is_homed: true })
}

test "after an impossible reply, an arm might be anywhere" {
  var tracker = tracker_with_wren_near("0")
  (steps, reply) = each((-199, Reply.hit_switch), (1, :hit_switch), (-351, :finished))
  expect tracker.start(heron, steps)
  tracker.finish(heron, reply)
  expect tracker.range(heron) == "0..900" and tracker.tracks[heron].state == :faulty(:lost)
}

test "a reply leaves just the positions that it could be true of, or else the whole travel" {
  low = each(0..4)
  high = low + each(0..3)
  steps = each(-7, -6, -5, -4, -3, -2, -1, 1, 2)
  reply = each(Reply.finished, :hit_switch)
  var tracker = tracker_for("arm a travel 9 near {low}..{high} pose 0")
  expect tracker.start(0, steps)
  tracker.finish(0, reply)

  var ends = List<Int>()
  for start in low..=high {
    if reply is :finished and start + steps >= 0 { ends.push(start + steps) }
    if reply is :hit_switch and start + steps <= 0 { ends.push(0) }
  }

  expect tracker.tracks[0].range == Span { low: ends.min() else 0, high: ends.max() else 9 }
  expect tracker.tracks[0].state == if ends.is_empty() { :faulty(:lost) } else { :resting }
}

// Wren was homed, and then failed on its way from 0 to 350.
fn tracker_with_failed_wren(reply: Reply) -> Tracker {
  var tracker = tracker_with_wren_near("0")
  expect tracker.start(wren, -1)
  tracker.finish(wren, :hit_switch)
  expect tracker.start(wren, 350)
  tracker.finish(wren, reply)
  tracker
}

test "an arm that's put blocks its new range instead, and has to find its switch again" {
  var tracker = tracker_with_wren_near("0")
  expect tracker.start(wren, -1)
  tracker.finish(wren, :hit_switch)
  range = Span { low: 400, high: 500 }
  expect tracker.put(wren, range)
  expect facts(tracker.tracks[wren]) == facts(Track { range, is_homed: false, state: :resting })
  expect not tracker.start(heron, -100)
}

test "a stalled or lost arm that's put out of the way is still failed" {
  (reply, fault) = each((Reply.stalled, Fault.stalled), (:hit_switch, :lost))
  var tracker = tracker_with_failed_wren(reply)
  expect tracker.put(wren, Span.at(7))
  expect facts(tracker.tracks[wren])
    == facts(Track { range: Span.at(7), is_homed: false, state: :faulty(fault) })
  expect not tracker.start(wren, -1) and tracker.start(heron, -100)
}

test "an arm that stopped answering can't be put until it's fixed" {
  var tracker = tracker_with_failed_wren(:no_answer)
  expect not tracker.put(wren, Span.at(7)) and tracker.range(wren) == "0..350"
  expect tracker.fix(wren) and tracker.put(wren, Span.at(7))
}

test "an arm that's fixed keeps its range, may move, and has to find its switch again" {
  (reply, range) = each((Reply.stalled, "0..350"), (:no_answer, "0..350"), (:hit_switch, "0..500"))
  var tracker = tracker_with_failed_wren(reply)
  expect not tracker.fix(heron)
  expect tracker.fix(wren) and not tracker.fix(wren)
  expect tracker.range(wren) == range and not tracker.tracks[wren].is_homed
  expect not tracker.start(heron, -100) and tracker.start(wren, -1)
}

// Makes the moves with a motor that tells the truth, from position 0.
fn is_posed_after(pose: Int, moves: [Int]) -> Bool {
  text = "arm a travel 99 near 0 pose {pose}\novershoot a 20"
  var tracker = tracker_for(text), position = 0
  for steps in moves {
    expect tracker.start(0, steps)
    expect not tracker.tracks[0].is_posed(tracker.sculpture.arms[0])
    position = max(position + steps, 0)
    tracker.finish(0, if position == 0 { :hit_switch } else { :finished })
  }

  tracker.tracks[0].is_posed(tracker.sculpture.arms[0])
}

test is_posed_after {
  50, [-1, 50]               => false
  50, [-1, 69, -19]          => false
  50, [-1, 70, -20]          => true
  50, [-1, 99, -9, -30, -10] => true
  50, [70, -20]              => false
  50, [-1, 70, -10, 1, -11]  => false
  50, [-1, 70, -21, 1]       => false
  50, [-1, 70, -20, 1, -1]   => false
  50, [-1, 70, -20, -1, 1]   => false
  50, [-1, 70, -20, 20, -20] => true
  0, [-1]                    => false
  0, [30, -30]               => false
  0, [-1, 19, -19]           => false
  0, [-1, 20, -20]           => true
}

test "an overshoot from before a put or a fix doesn't count" {
  text = "arm a travel 99 near 0 pose 0\novershoot a 20"
  var tracker = tracker_for(text)
  is_fixed = each(false, true)
  last_reply: Reply = if is_fixed { :stalled } else { :finished }
  for (steps, reply) in [(-1, Reply.hit_switch), (40, :finished), (-10, last_reply)] {
    expect tracker.start(0, steps)
    tracker.finish(0, reply)
  }

  expect if is_fixed { tracker.fix(0) } else { tracker.put(0, Span.at(30)) }
  expect tracker.start(0, -41)
  tracker.finish(0, :hit_switch)
  expect tracker.tracks[0].is_homed and not tracker.tracks[0].is_posed(tracker.sculpture.arms[0])
}
