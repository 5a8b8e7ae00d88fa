// Reads the file that describes a sculpture. README.md gives its format.
//
// Anything that isn't understood is refused, since a skipped line could be a collision.
import ./sculpture { Arm, ArmId, Collision, Sculpture, Zone }
import ./simulator { Setup, Trouble }
import ./span { Position, Span, max_position }

const expected_simulate =
  "expected: simulate NAME at STEPS | stalling after STEPS | silent after STEPS | without switch"

// An editor may start a new line at one of these, although a comment would run on past it.
const stray_breaks: List<Char> = ['\r', '\u{b}', '\u{c}', '\u{85}', '\u{2028}', '\u{2029}']

// There's a setup for each arm, which only the simulator reads.
pub data Description { sculpture: Sculpture, setups: List<Setup> }

pub data InvalidLine { number: Int, message: Text }

// What's wrong with a line whose number isn't known yet.
type Mistake { message: Text }

// What the lines so far have said.
type Reader {
  arms: List<Arm> = [],
  ids: Map<Text, ArmId> = Map(),
  collisions: List<Collision> = [],
  setups: List<Setup> = [],
}

pub fn parse(text: Str) -> Description {
  var reader = Reader {}
  for index, line in text.lines() {
    reader.add_line(words_before_comment(line)) catch mistake {
      fail InvalidLine { number: index + 1, message: mistake.message }
    }
  }

  sculpture = Sculpture { arms: reader.arms, collisions: reader.collisions }
  Description { sculpture, setups: reader.setups }
}

fn words_before_comment(line: Str) -> List<Str> {
  (content, comment) = line.cut('#')
  if comment is some(remark) and remark.trim_end().char_list().any(c => stray_breaks.has(c)) {
    refuse("the comment has a line break that isn't LF or CR LF, and could hide a line")
  }

  content.words().list()
}

fn Reader.add_line(edit self, words: [Str]) {
  match words {
    [] => {}
    ["arm", name, "travel", travel, "near", near, "pose", pose] =>
      @add_arm(name, parse_position(travel), parse_span(near), parse_position(pose))
    ["arm", ..] => refuse("expected: arm NAME travel STEPS near LOW..HIGH pose STEPS")
    ["collide", first, first_span, "with", second, second_span] =>
      @add_collision(@zone(first, first_span), @zone(second, second_span))
    ["collide", ..] => refuse("expected: collide NAME LOW..HIGH with NAME LOW..HIGH")
    ["simulate", name, "at", position] => @set_position(name, parse_position(position))
    ["simulate", name, "stalling", "after", steps] =>
      @set_trouble(name, :stalls_after(parse_position(steps)))
    ["simulate", name, "silent", "after", steps] =>
      @set_trouble(name, :silent_after(parse_position(steps)))
    ["simulate", name, "without", "switch"] => @set_trouble(name, :dead_switch)
    ["simulate", ..] => refuse(expected_simulate)
    else => refuse("a line has to start with arm, collide or simulate")
  }
}

fn Reader.add_arm(edit self, name: Str, travel: Position, rough_range: Span, pose: Position) {
  if name.char_list().any(c => c.is_unsafe_to_print()) { refuse("the name can't be printed") }
  if @ids.has(name) { refuse("there's already an arm named {name}") }
  check_within_travel(rough_range, name, travel)
  check_within_travel(Span.at(pose), name, travel)

  @ids[name] = @arms.size
  @arms.push(Arm { name, travel, rough_range, pose })
  @setups.push(Setup {})
}

fn Reader.add_collision(edit self, first: Zone, second: Zone) {
  one = @arms[first.arm]
  other = @arms[second.arm]
  if first.arm == second.arm { refuse("{one.name} can't collide with itself") }
  if first.span.has(one.pose) and second.span.has(other.pose) {
    refuse("{one.name} and {other.name} would collide in the opening pose")
  }

  @collisions.push(Collision { first, second })
}

fn Reader.set_position(edit self, name: Str, position: Position) {
  arm = @id_of(name)
  range = @arms[arm].rough_range
  if not range.has(position) {
    refuse("{position} is outside {name}'s rough range, {range}")
  }

  if @setups[arm].position is not none { refuse("{name} already has a simulated position") }

  @setups[arm].position = position
}

fn Reader.set_trouble(edit self, name: Str, trouble: Trouble) {
  arm = @id_of(name)
  if @setups[arm].trouble is not none { refuse("{name} already has a simulated fault") }

  @setups[arm].trouble = trouble
}

fn Reader.zone(self, name: Str, text: Str) -> Zone {
  arm = @id_of(name)
  span = parse_span(text)
  check_within_travel(span, name, @arms[arm].travel)
  Zone { arm, span }
}

fn Reader.id_of(self, name: Str) -> ArmId {
  @ids.get(name) else refuse("no earlier line has an arm named {name}")
}

fn check_within_travel(span: Span, name: Str, travel: Position) {
  if span.high > travel {
    refuse("{span} goes past the end of {name}'s travel, at {travel}")
  }
}

// Reads LOW..HIGH, or a single position.
fn parse_span(text: Str) -> Span {
  (first, last) = text.cut_text("..")
  low = parse_position(first)
  high = parse_position(last else first)
  if low > high { refuse("{text} has its high end first") }
  Span { low, high }
}

fn parse_position(text: Str) -> Position {
  if text.parse_digits(10) is some(number) and Position.of(number) is some(position) {
    return position
  }

  refuse("expected a whole number of steps from 0 to {max_position}, but found \"{text}\"")
}

fn refuse(message: Str) -> never { fail Mistake { message } }
