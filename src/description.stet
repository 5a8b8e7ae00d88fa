// Reads the file that describes a sculpture. README.md gives its format.
//
// Anything that isn't understood is refused, since a skipped line could be a collision.
import ./sculpture { Arm, ArmId, Collision, Sculpture, Zone }
import ./simulator { Setup, Trouble }
import ./span { Position, Span, max_position }

const expected_simulate =
  "expected: simulate NAME at STEPS | stalling after STEPS | silent after STEPS | without switch"

// An editor may start a new line at one of these, although a comment would run on past it.
const stray_breaks: List<Char> = ['\r', '\u{b}', '\u{c}', '\u{85}', '\u{2028}', '\u{2029}']

// There's a setup for each arm, which only the simulator reads.
pub data Description { sculpture: Sculpture, setups: List<Setup> }

pub data InvalidLine { number: Int, message: Text }

// What's wrong with a line whose number isn't known yet.
pub data Mistake { message: Text }

// What the lines so far have said.
type Reader {
  arms: List<Arm> = [],
  ids: Map<Text, ArmId> = Map(),
  collisions: List<Collision> = [],
  setups: List<Setup> = [],
}
  claim every name, id in @ids { id < @arms.size and @arms[id].name == name }
  claim every id, arm in @arms { @ids.get(arm.name) == id }

pub fn parse(text: Str) -> Description {
  // The sculpture has just the arms and the collisions that the lines give, in the same order.
  claim if succeeds {
    are_arms(lines_of("arm", text.lines()), result.sculpture.arms)
  }

  claim if succeeds {
    are_collisions(
      lines_of("collide", text.lines()),
      result.sculpture.arms,
      result.sculpture.collisions,
    )
  }

  // An arm has just the overshoot that a line gives it.
  claim if succeeds {
    are_overshoots(lines_of("overshoot", text.lines()), result.sculpture.arms)
  }

  // No line is passed over, as a misspelled one might be.
  claim if succeeds {
    every line in text.lines() { is_known(words_of(line)) }
  }

  // A name can mean only one arm.
  claim if succeeds { have_own_names(result.sculpture.arms) }

  var reader = Reader {}
  lines = text.lines()
  for index, line in lines {
    invariant are_arms(lines_of("arm", lines[..index]), reader.arms)
    invariant are_collisions(lines_of("collide", lines[..index]), reader.arms, reader.collisions)
    invariant are_overshoots(lines_of("overshoot", lines[..index]), reader.arms)

    reader.add_line(words_before_comment(line)) catch mistake {
      fail InvalidLine { number: index + 1, message: mistake.message }
    }
  }

  sculpture = Sculpture { arms: reader.arms, collisions: reader.collisions }
  Description { sculpture, setups: reader.setups }
}

pub fn words_before_comment(line: Str) -> List<Str> {
  claim if succeeds { result == words_of(line) }

  (content, comment) = line.cut('#')
  if comment is some(remark) and remark.trim_end().char_list().any(c => stray_breaks.has(c)) {
    refuse("the comment has a line break that isn't LF or CR LF, and could hide a line")
  }

  content.words().list()
}

fn Reader.add_line(edit self, words: [Str]) {
  claim if succeeds { is_known(words) }
  claim if succeeds {
    if begins_with(words, "arm") {
      @arms.size == (old @arms).size + 1
        and @arms[..@arms.size - 1] == old @arms
        and spells_arm(words, @arms[@arms.size - 1])
        and @arms[@arms.size - 1].overshoot == 0
    } else if begins_with(words, "overshoot") {
      adds_overshoot(words, old @arms, @arms)
    } else {
      @arms == old @arms
    }
  }

  claim if succeeds {
    if begins_with(words, "collide") {
      @collisions.size == (old @collisions).size + 1
        and @collisions[..@collisions.size - 1] == old @collisions
        and spells_collision(words, @arms, @collisions[@collisions.size - 1])
    } else {
      @collisions == old @collisions
    }
  }

  match words {
    [] => {}
    ["arm", name, "travel", travel, "near", near, "pose", pose] =>
      @add_arm(name, parse_position(travel), parse_span(near), parse_position(pose))
    ["arm", ..] => refuse("expected: arm NAME travel STEPS near LOW..HIGH pose STEPS")
    ["collide", first, first_span, "with", second, second_span] =>
      @add_collision(@zone(first, first_span), @zone(second, second_span))
    ["collide", ..] => refuse("expected: collide NAME LOW..HIGH with NAME LOW..HIGH")
    ["overshoot", name, steps] => @set_overshoot(name, steps)
    ["overshoot", ..] => refuse("expected: overshoot NAME STEPS")
    ["simulate", name, "at", position] => @set_position(name, parse_position(position))
    ["simulate", name, "stalling", "after", steps] =>
      @set_trouble(name, :stalls_after(parse_position(steps)))
    ["simulate", name, "silent", "after", steps] =>
      @set_trouble(name, :silent_after(parse_position(steps)))
    ["simulate", name, "without", "switch"] => @set_trouble(name, :dead_switch)
    ["simulate", ..] => refuse(expected_simulate)
    else => refuse("a line has to start with arm, collide, overshoot or simulate")
  }
}

fn Reader.add_arm(edit self, name: Str, travel: Position, rough_range: Span, pose: Position) {
  if name.char_list().any(c => c.is_unsafe_to_print()) { refuse("the name can't be printed") }
  if @ids.has(name) { refuse("there's already an arm named {name}") }
  check_within_travel(rough_range, name, travel)
  check_within_travel(Span.at(pose), name, travel)

  @ids[name] = @arms.size
  @arms.push(Arm { name, travel, rough_range, pose })
  @setups.push(Setup {})
}

fn Reader.add_collision(edit self, first: Zone, second: Zone) {
  one = @arms[first.arm]
  other = @arms[second.arm]
  if first.arm == second.arm { refuse("{one.name} can't collide with itself") }
  if first.span.has(one.pose) and second.span.has(other.pose) {
    refuse("{one.name} and {other.name} would collide in the opening pose")
  }

  @collisions.push(Collision { first, second })
}

fn Reader.set_overshoot(edit self, name: Str, text: Str) {
  id = @id_of(name)
  arm = @arms[id]
  if arm.overshoot > 0 { refuse("{name} already has an overshoot") }

  steps = text.parse_digits(10) else refuse(expected_overshoot(text))
  if steps == 0 { refuse(expected_overshoot(text)) }
  if steps > arm.travel - arm.pose {
    refuse("{steps} above its pose goes past the end of {name}'s travel, at {arm.travel}")
  }

  @arms[id].overshoot = Position(steps)
}

fn expected_overshoot(found: Str) -> Text {
  "expected a whole number of steps, 1 or more, but found \"{found}\""
}

fn Reader.set_position(edit self, name: Str, position: Position) {
  arm = @id_of(name)
  range = @arms[arm].rough_range
  if not range.has(position) {
    refuse("{position} is outside {name}'s rough range, {range}")
  }

  if @setups[arm].position is not none { refuse("{name} already has a simulated position") }

  @setups[arm].position = position
}

fn Reader.set_trouble(edit self, name: Str, trouble: Trouble) {
  arm = @id_of(name)
  if @setups[arm].trouble is not none { refuse("{name} already has a simulated fault") }

  @setups[arm].trouble = trouble
}

fn Reader.zone(self, name: Str, text: Str) -> Zone {
  claim if succeeds { spells_zone(name, text, @arms, result) }

  arm = @id_of(name)
  span = parse_span(text)
  check_within_travel(span, name, @arms[arm].travel)
  Zone { arm, span }
}

fn Reader.id_of(self, name: Str) -> ArmId {
  @ids.get(name) else refuse("no earlier line has an arm named {name}")
}

pub fn check_within_travel(span: Span, name: Str, travel: Position) {
  if span.high > travel {
    refuse("{span} goes past the end of {name}'s travel, at {travel}")
  }
}

// Reads LOW..HIGH, or a single position.
pub fn parse_span(text: Str) -> Span {
  claim if succeeds { spells_span(text, result) }

  (first, last) = text.cut_text("..")
  low = parse_position(first)
  high = parse_position(last else first)
  if low > high { refuse("{text} has its high end first") }
  Span { low, high }
}

fn parse_position(text: Str) -> Position {
  claim if succeeds { spells_number(text, result) }

  if text.parse_digits(10) is some(number) and Position.of(number) is some(position) {
    return position
  }

  refuse("expected a whole number of steps from 0 to {max_position}, but found \"{text}\"")
}

pub fn refuse(message: Str) -> never { fail Mistake { message } }

// The rest of this file defines the words that the claims use.

pub spec fn words_of(line: [u8]) -> [List<u8>] { line.cut('#').0.word_list() }

spec fn begins_with(words: [List<u8>], keyword: [u8]) -> Bool {
  words.size > 0 and words[0] == keyword
}

spec fn is_known(words: [List<u8>]) -> Bool {
  words.size == 0
    or begins_with(words, "arm")
    or begins_with(words, "collide")
    or begins_with(words, "overshoot")
    or begins_with(words, "simulate")
}

spec fn lines_of(keyword: [u8], lines: [Str]) -> [Str] {
  lines.filter(line => begins_with(words_of(line), keyword))
}

spec fn spells_number(word: [u8], number: Int) -> Bool { word.parse_digits(10) == number }

pub spec fn spells_span(word: [u8], span: Span) -> Bool {
  dots = first_split_index(word, "..", 0)
  if dots < 0 {
    spells_number(word, span.low) and span.high == span.low
  } else {
    spells_number(word[..dots], span.low) and spells_number(word[dots + 2..], span.high)
  }
}

// arm NAME travel STEPS near LOW..HIGH pose STEPS
spec fn spells_arm(words: [List<u8>], arm: Arm) -> Bool {
  words.size == 8
    and words[1] == arm.name
    and spells_number(words[3], arm.travel)
    and spells_span(words[5], arm.rough_range)
    and spells_number(words[7], arm.pose)
}

spec fn spells_zone(name: [u8], span: [u8], arms: [Arm], zone: Zone) -> Bool {
  zone.arm < arms.size and arms[zone.arm].name == name and spells_span(span, zone.span)
}

// collide NAME LOW..HIGH with NAME LOW..HIGH
spec fn spells_collision(words: [List<u8>], arms: [Arm], collision: Collision) -> Bool {
  words.size == 6
    and spells_zone(words[1], words[2], arms, collision.first)
    and spells_zone(words[4], words[5], arms, collision.second)
}

// overshoot NAME STEPS
spec fn spells_overshoot(words: [List<u8>], arm: Arm) -> Bool {
  words.size == 3
    and words[1] == arm.name
    and spells_number(words[2], arm.overshoot)
    and arm.overshoot >= 1
}

// One arm that had no overshoot now has the one that the words give, and nothing else has changed.
spec fn adds_overshoot(words: [List<u8>], before: [Arm], after: [Arm]) -> Bool {
  after.size == before.size and any id, arm in after {
    spells_overshoot(words, arm)
      and before[id] == Arm { ..arm, overshoot: 0 }
      and every other in 0..after.size { other == id or after[other] == before[other] }
  }
}

spec fn are_arms(lines: [Str], arms: [Arm]) -> Bool {
  arms.size == lines.size and every at, line in lines { spells_arm(words_of(line), arms[at]) }
}

spec fn are_collisions(lines: [Str], arms: [Arm], collisions: [Collision]) -> Bool {
  collisions.size == lines.size
    and every at, line in lines { spells_collision(words_of(line), arms, collisions[at]) }
}

spec fn are_overshoots(lines: [Str], arms: [Arm]) -> Bool {
  (every line in lines {
    any arm in arms { spells_overshoot(words_of(line), arm) }
  })
    and every arm in arms {
      arm.overshoot == 0 or any line in lines { spells_overshoot(words_of(line), arm) }
    }
}

spec fn have_own_names(arms: [Arm]) -> Bool {
  every id, arm in arms {
    every earlier in 0..id { arms[earlier].name != arm.name }
  }
}
