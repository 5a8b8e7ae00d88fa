// Sculptures for the tests, from a description or at random.
import random { Rng }
import ./description
import ./draft { Draft }
import ./sculpture { Arm, Collision, Sculpture, Zone }
import ./simulator { Setup, Trouble }
import ./span { Span }
import ./tracker { Reply, State, Track, Tracker }

// What's known of the described sculpture before any arm has moved.
pub fn tracker_for(text: Str) -> Tracker { Tracker.new(description.parse(text).sculpture) }

pub fn draft_for(text: Str) -> Draft { Draft.new(tracker_for(text)) }

// It's small and crowded, so that arms often get in each other's way.
pub fn random_sculpture(edit rng: Rng, arm_count: Int, travel: Int) -> Sculpture {
  var arms = List<Arm>(), collisions = List<Collision>()
  for index in 0..arm_count {
    rough_range = random_span(edit rng, travel, max_width: travel / 4)
    arms.push(Arm { name: "arm{index}", travel, rough_range, pose: rng.below(travel + 1) })
  }

  for _ in 0..rng.below(4 * arm_count) {
    first = random_zone(edit rng, arm_count, travel)
    second = random_zone(edit rng, arm_count, travel)
    if first.arm == second.arm { continue }
    if [first, second].all(zone => zone.span.has(arms[zone.arm].pose)) { continue }

    // Arms that start out tangled never move, which tests little, so only a few are kept.
    is_tangled = [first, second].all(zone => zone.span.overlaps(arms[zone.arm].rough_range))
    if not is_tangled or rng.chance(0.1) { collisions.push(Collision { first, second }) }
  }

  Sculpture { arms, collisions }
}

// Gives about this share of the arms an overshoot, of any size that fits.
pub fn with_overshoots(edit rng: Rng, sculpture: Sculpture, share: F64) -> Sculpture {
  arms = sculpture.arms.map(arm => {
    room = arm.travel - arm.pose
    Arm { ..arm, overshoot: if room > 0 and rng.chance(share) { 1 + rng.below(room) } else { 0 } }
  })

  Sculpture { ..sculpture, arms }
}

// Adds a fourth arm, which blocks some of the trio's overshoots if it's at 2 or more.
pub fn with_blocker(trio: Sculpture) -> Sculpture {
  blocker = Arm { name: "blocker", travel: 5, rough_range: Span.at(1), pose: 0 }
  blocks = List.filled_by(3, arm => Collision {
    first: Zone { arm, span: Span.at(trio.arms[arm].top()) },
    second: Zone { arm: 3, span: Span { low: 2 + arm, high: 3 + arm } },
  })

  Sculpture { arms: trio.arms + [blocker], collisions: trio.collisions + blocks }
}

fn random_zone(edit rng: Rng, arm_count: Int, travel: Int) -> Zone {
  arm = rng.below(arm_count)
  Zone { arm, span: random_span(edit rng, travel, max_width: travel / 2) }
}

pub fn random_span(edit rng: Rng, travel: Int, max_width: Int) -> Span {
  width = rng.below(max_width + 1)
  low = rng.below(travel - width + 1)
  Span { low, high: low + width }
}

pub fn arm_line(arm: Arm) -> Text {
  "arm {arm.name} travel {arm.travel} near {arm.rough_range} pose {arm.pose}"
}

pub fn collide_line(sculpture: Sculpture, collision: Collision) -> Text {
  zones = [collision.first, collision.second]
  "collide " + zones.map(zone => "{sculpture.arms[zone.arm].name} {zone.span}").join(" with ")
}

pub fn description_of(sculpture: Sculpture) -> Text {
  var text = ""
  for arm in sculpture.arms {
    text.add("{arm_line(arm)}\n")
    if arm.overshoot > 0 { text.add("overshoot {arm.name} {arm.overshoot}\n") }
  }

  for collision in sculpture.collisions { text.add("{collide_line(sculpture, collision)}\n") }
  text
}

// One move of a dance: where each arm might be while it's made.
type Frame = List<Span>

// A sculpture in which every arm can be homed and posed, though often only by taking turns. The
// arms first do a random dance, and then collisions are packed wherever it didn't go. Arms only
// collide if they're at most `reach` places apart.
pub fn solvable_sculpture(edit rng: Rng, arm_count: Int, travel: Int, reach: Int) -> Sculpture {
  rough_ranges = List.filled_by(arm_count, _ => random_span(edit rng, travel, travel / 4))
  frames = dance(edit rng, rough_ranges, travel)
  arms = List.filled_by(arm_count, id => Arm {
    name: "arm{id}",
    travel,
    rough_range: rough_ranges[id],
    pose: frames[frames.size - 1][id].low,
  })

  var collisions = List<Collision>()
  for _ in 0..30 * arm_count {
    first = random_zone(edit rng, arm_count, travel)
    neighbor = (first.arm + 1 + rng.below(reach)) % arm_count
    second = Zone { arm: neighbor, span: random_span(edit rng, travel, max_width: travel / 2) }
    is_used = frames.any(frame => {
      [first, second].all(zone => zone.span.overlaps(frame[zone.arm]))
    })

    if first.arm != second.arm and not is_used { collisions.push(Collision { first, second }) }
  }

  Sculpture { arms, collisions }
}

// Moves one arm at a time until all have been to their switches, and then for a while longer. In
// the last frame they're at rest.
fn dance(edit rng: Rng, rough_ranges: [Span], travel: Int) -> List<Frame> {
  var ranges = copy rough_ranges, frames = List<Frame>(), turns = List<(Int, Bool)>()
  for arm in 0..ranges.size { turns.extend([(arm, true), (arm, false), (arm, false)]) }
  rng.shuffle(edit turns)
  for (arm, is_homing) in turns {
    width = ranges[arm].high - ranges[arm].low
    low = rng.below(travel - width + 1)
    end = if is_homing { Span.at(0) } else { Span { low, high: low + width } }
    ranges[arm] = ranges[arm].joined_with(end)
    frames.push(ranges)
    ranges[arm] = end
  }

  frames + [ranges]
}

// A row of arms that have to stay close to their neighbors. Each one's travel is cut into bands,
// and neighbors collide if they're more than a few bands apart. So every arm can be homed and
// posed, but only if they all go together.
pub fn linked_row(edit rng: Rng, arm_count: Int, band_count: Int) -> Sculpture {
  slack = 2 + rng.below(band_count / 4)
  start_band = rng.below(band_count)
  band_widths = List.filled_by(arm_count, _ => 2 + rng.below(20))
  var arms = List<Arm>(), collisions = List<Collision>(), pose_band = rng.below(band_count)
  for id, width in band_widths {
    rough_range = Span { low: start_band * width, high: start_band * width + rng.below(width) }
    pose_band = (pose_band - slack + rng.below(2 * slack + 1)).clamp(0, band_count - 1)
    pose = pose_band * width + rng.below(width)
    arms.push(Arm { name: "arm{id}", travel: band_count * width - 1, rough_range, pose })
  }

  for id in 1..arm_count {
    for (behind, ahead) in [(id - 1, id), (id, id - 1)] {
      for band in 0..band_count - slack - 1 {
        own = Span { low: band * band_widths[behind], high: (band + 1) * band_widths[behind] - 1 }
        too_far = Span { low: (band + slack + 1) * band_widths[ahead], high: arms[ahead].travel }
        collisions.push(Collision {
          first: Zone { arm: behind, span: own },
          second: Zone { arm: ahead, span: too_far },
        })
      }
    }
  }

  Sculpture { arms, collisions }
}

pub fn random_setup(edit rng: Rng) -> Setup {
  steps = rng.below(40)
  troubles: List<Trouble> = [:stalls_after(steps), :silent_after(steps), :dead_switch]
  Setup { trouble: if rng.chance(0.3) { rng.choice(troubles) } else { none } }
}

// All of a track but its trail, which only claims can read or compare.
pub fn facts(track: Track) -> (Span, Bool, State, Int) {
  (track.range, track.is_homed, track.state, track.peak)
}

// A run that's partway through, with some arms homed or moved, and some stalled, silent or lost.
pub fn partway_through(edit rng: Rng, sculpture: Sculpture) -> Tracker {
  var tracker = Tracker.new(sculpture)
  for _ in 0..rng.below(10 * sculpture.arms.size) {
    arm = rng.below(sculpture.arms.size)
    steps = if rng.chance(0.6) { -1 - rng.below(3) } else { 1 + rng.below(3) }
    reaches_switch = tracker.tracks[arm].range.low + steps <= 0
    if not tracker.start(arm, steps) { continue }

    reply: Reply = match rng.below(100) {
      0 | 1 => :stalled
      2 => :no_answer
      3 => :hit_switch
      else => if reaches_switch { :hit_switch } else { :finished }
    }

    tracker.finish(arm, reply)
  }

  tracker
}

// There is a way for f, but only the deep search finds it.
pub const hard_six = """
  arm a travel 12 near 11..12 pose 0
  arm b travel 12 near 5..7   pose 9
  arm c travel 12 near 2      pose 9
  arm d travel 12 near 5..8   pose 4
  arm e travel 12 near 4      pose 5
  arm f travel 12 near 2..4   pose 11
  collide d 1 with b 0..4
  collide d 8..11 with f 5..8
  collide d 3..5 with b 11..12
  collide e 6..7 with c 6..8
  collide c 8..11 with e 1
  collide b 12 with f 7..12
  collide c 5..8 with f 8..10
  collide e 3 with f 10..11
  collide f 3..4 with c 6
  collide d 1..7 with a 3..7
  collide e 2..8 with b 11..12
  collide a 2..8 with c 7..9
  collide b 8..11 with f 0
  collide f 6..7 with d 0..3
  collide a 0..2 with f 4..9
  """
