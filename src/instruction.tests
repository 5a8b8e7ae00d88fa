fn two_arms() -> List<Arm> {
  description.parse(
    "arm heron travel 900 near 0 pose 0\narm go travel 500 near 0 pose 0"
  ).sculpture.arms
}

fn mistake_in(line: [u8]) -> Text {
  arms = two_arms()
  _ = parse(line, arms) catch e { return e.message }
  "nothing"
}

test "ranges, comments and blank lines are as in a description" {
  arms = two_arms()
  expect parse("put heron 0..900", arms) == :put(0, Span { low: 0, high: 900 })
  expect parse(" put\tgo  500# go", arms) == :put(1, Span.at(500))
  expect parse("fix go  # It was a twig.", arms) == :fix(1)
  expect parse("go ", arms) == :go
  expect parse(each("", " \t", "# go"), arms) is none
}

test mistake_in {
  "put go 0..501"      => "0..501 goes past the end of go's travel, at 500"
  "put heron 5..4"     => "5..4 has its high end first"
  "put heron 5.."      => "expected a whole number of steps from 0 to 4294967295, but found \"\""
  "put heron 4 5"      => "expected: put NAME LOW..HIGH"
  "put heron"          => "expected: put NAME LOW..HIGH"
  "put kite 4"         => "there's no arm named kite"
  "fix Heron"          => "there's no arm named Heron"
  "fix heron go"       => "expected: fix NAME"
  "go heron"           => "expected nothing after go"
  "Go"                 => "a line has to start with put, fix or go"
  "go # So.\rput go 1" => "the comment has a line break that isn't LF or CR LF, and could hide a line"
}

test "a line that isn't UTF-8 isn't understood, even in its comment" {
  expect mistake_in(concat(["go # ", [255]])) == "the line isn't UTF-8 text"
}
