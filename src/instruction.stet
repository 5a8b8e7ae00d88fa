// Reads a line that the sculptor types during a pause. Ranges and comments are as in a description.
import ./description { refuse, spells_span, words_of }
import ./sculpture { Arm, ArmId }
import ./span { Span }

pub type Instruction = put(ArmId, Span) | fix(ArmId) | go

// Returns none if the line is blank or just a comment.
pub fn parse(line: [u8], arms: [Arm]) -> Instruction? {
  claim if succeeds { spells(words_of(line), arms, result) }

  text = line.utf8() else refuse("the line isn't UTF-8 text")
  match description.words_before_comment(text) {
    [] => none
    ["put", name, range] => {
      arm = id_of(name, arms)
      span = description.parse_span(range)
      description.check_within_travel(span, name, arms[arm].travel)
      :put(arm, span)
    }
    ["put", ..] => refuse("expected: put NAME LOW..HIGH")
    ["fix", name] => :fix(id_of(name, arms))
    ["fix", ..] => refuse("expected: fix NAME")
    ["go"] => :go
    ["go", ..] => refuse("expected nothing after go")
    else => refuse("a line has to start with put, fix or go")
  }
}

fn id_of(name: Str, arms: [Arm]) -> ArmId {
  arms.find_where(arm => arm.name == name) else refuse("there's no arm named {name}")
}

// The rest of this file defines the words that the claims use.

pub spec fn spells(words: [List<u8>], arms: [Arm], instruction: Instruction?) -> Bool {
  match instruction {
    none => words.size == 0
    some(:put(arm, range)) => words.size == 3
      and words[0] == "put"
      and is_named(arms, arm, words[1])
      and spells_span(words[2], range)
      and range.high <= arms[arm].travel
    some(:fix(arm)) => words.size == 2 and words[0] == "fix" and is_named(arms, arm, words[1])
    some(:go) => words.size == 1 and words[0] == "go"
  }
}

spec fn is_named(arms: [Arm], arm: ArmId, name: [u8]) -> Bool {
  arm < arms.size and arms[arm].name == name
}
