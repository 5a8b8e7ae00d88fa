import random { Rng }
import ./samples

const two_arms = """
  # A comment, and then a blank line.

  arm heron travel 900 near 200..350 pose 600
  arm wren  travel 500 near 40       pose 0    # Another comment.

  """

// What's wrong with a fifth line after `two_arms`.
fn mistake_in(line: Str) -> Text {
  _ = parse(two_arms + line) catch e {
    expect e.number == 5
    return e.message
  }

  "nothing"
}

test "arms and collisions are read" {
  sculpture = parse(two_arms + "collide wren 0..120 with heron 400..500\r\n").sculpture
  expect sculpture.arms == [
    Arm { name: "heron", travel: 900, rough_range: Span { low: 200, high: 350 }, pose: 600 },
    Arm { name: "wren", travel: 500, rough_range: Span.at(40), pose: 0 },
  ]
  expect sculpture.collisions == [
    Collision {
      first: Zone { arm: 1, span: Span { low: 0, high: 120 } },
      second: Zone { arm: 0, span: Span { low: 400, high: 500 } },
    },
  ]
}

test "a line that isn't understood is refused" {
  expect mistake_in("colide wren 1 with heron 1")
    == "a line has to start with arm, collide, overshoot or simulate"
  expect mistake_in("arm kite travel 9")
    == "expected: arm NAME travel STEPS near LOW..HIGH pose STEPS"
  expect mistake_in("collide wren 1 with heron 1 2")
    == "expected: collide NAME LOW..HIGH with NAME LOW..HIGH"
}

test "a comment can't swallow what looks like the next line" {
  stray = each("\r", "\u{b}", "\u{c}", "\u{85}", "\u{2028}", "\u{2029}")
  expect mistake_in("# Their wings cross.{stray}collide wren 1 with heron 1")
    == "the comment has a line break that isn't LF or CR LF, and could hide a line"
  expect mistake_in("# Nothing follows this one.\r\r\n") == "nothing"
}

test "an arm can have one simulated position and one fault" {
  text = two_arms + "simulate heron at 350\nsimulate heron silent after 7\n"
  expect parse(text).setups == [Setup { position: 350, trouble: :silent_after(7) }, Setup {}]
  expect parse(
    text + each("simulate heron at 200", "simulate heron without switch")
  ) fails InvalidLine { number: 7, .. }
  expect mistake_in("simulate heron at 351") == "351 is outside heron's rough range, 200..350"
  expect mistake_in("simulate heron stalling") == expected_simulate
}

test "an arm can have one overshoot, which has to fit in its travel" {
  text = two_arms + "overshoot heron 300  # Worn gears.\n"
  expect parse(text).sculpture.arms.map(arm => arm.overshoot) == [300, 0]
  expect parse(text + "overshoot heron {each(1, 300)}") fails InvalidLine {
    number: 6,
    message: "heron already has an overshoot",
  }

  expect mistake_in("overshoot heron 301")
    == "301 above its pose goes past the end of heron's travel, at 900"
}

test "an overshoot is one or more whole steps, for an arm that's been described" {
  bad = each("0", "00", "-1", "+1", "1.5", "1..2", "ten")
  expect mistake_in("overshoot wren {bad}")
    == "expected a whole number of steps, 1 or more, but found \"{bad}\""
  expect mistake_in("overshoot wren {each("4294967296", "99999999999999999999")}") != "nothing"
  expect mistake_in(each("overshoot wren", "overshoot wren 1 2"))
    == "expected: overshoot NAME STEPS"
  expect mistake_in("overshoot kite 1") == "no earlier line has an arm named kite"
}

test "positions are whole steps" {
  bad = each("-1", "1.5", "4294967296", "99999999999999999999", "ten")
  expect mistake_in("arm kite travel {bad} near 0 pose 0")
    == "expected a whole number of steps from 0 to 4294967295, but found \"{bad}\""
}

test mistake_in {
  "arm kite travel 9 near 0..9 pose 9"    => "nothing"
  "arm kite travel 9 near 0..10 pose 9"   => "0..10 goes past the end of kite's travel, at 9"
  "arm kite travel 9 near 0..9 pose 10"   => "10 goes past the end of kite's travel, at 9"
  "arm kite travel 9 near 5..4 pose 9"    => "5..4 has its high end first"
  "arm wren travel 9 near 0 pose 0"       => "there's already an arm named wren"
  "arm \u{1b}[2J travel 9 near 0 pose 0"  => "the name can't be printed"
  "collide wren 1 with kite 1"            => "no earlier line has an arm named kite"
  "collide wren 1 with wren 2"            => "wren can't collide with itself"
  "collide heron 1 with wren 501"         => "501 goes past the end of wren's travel, at 500"
  "collide wren 0..9 with heron 600..700" => "wren and heron would collide in the opening pose"
}

// Writes the sculpture as a person might: with comments, blank lines, both line endings and single
// positions, and with each collide line as early as its arms and its order allow.
fn untidy_text(edit rng: Rng, sculpture: Sculpture) -> Text {
  var lines = List<Text>(), arms_written = 0
  for collision in sculpture.collisions {
    while arms_written <= max(collision.first.arm, collision.second.arm) {
      lines.push(samples.arm_line(sculpture.arms[arms_written]))
      arms_written += 1
    }

    lines.push(samples.collide_line(sculpture, collision))
  }

  for arm in sculpture.arms[arms_written..] { lines.push(samples.arm_line(arm)) }

  gaps = [" ", "  ", "\t"]
  endings = ["\n", "\r\n", "\n\n  ", "# collide arm0 1 with arm1 1\n", " #\r\n"]
  var text = ""
  for line in lines {
    text.add(line.replace(" ", gaps[rng.below(gaps.size)]) + endings[rng.below(endings.size)])
  }

  if rng.chance(0.5) { text.trim_end() } else { text }
}

// With two arms, a pair has many lines and some repeat. With sixty, far-apart arms collide.
test "a sculpture that's written out reads back with every arm and collision" (seed: u64) {
  var rng = random.new(seed)
  (arm_count, travel) = each((2, 3), (7, 30), (60, max_position))
  var sculpture = samples.random_sculpture(edit rng, arm_count, travel)
  sculpture = Sculpture { ..sculpture, collisions: sculpture.collisions + sculpture.collisions }
  expect parse(untidy_text(edit rng, sculpture)).sculpture == sculpture
}
