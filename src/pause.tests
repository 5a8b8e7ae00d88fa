import ./samples { facts, tracker_for }

// Heron is healthy, kite has stalled, and owl has stopped answering.
fn new_pause() -> Pause {
  var tracker = tracker_for("""
    arm heron travel 900 near 500 pose 0
    arm kite  travel 900 near 500 pose 0
    arm owl   travel 900 near 500 pose 0
    """)
  expect tracker.start(1, -50) and tracker.start(2, -50)
  tracker.finish(1, :stalled)
  tracker.finish(2, :no_answer)
  Pause.new(tracker)
}

fn what_is_known(pause: Pause) -> Text {
  "{pause.tracker.sculpture} {pause.tracker.tracks.map(track => facts(track))} {pause.was_helped}"
}

// Has a + for each line that's accepted, and a - for each that isn't.
fn verdicts(lines: Str) -> Text {
  var pause = new_pause(), marks = ""
  for line in lines.split(';') {
    before = what_is_known(pause)
    _ = pause.hear(line) catch _ {
      expect what_is_known(pause) == before
      marks.add("-")
      continue
    }

    marks.add("+")
  }

  marks
}

test verdicts {
  "go"                                 => "+"
  "put heron 9;put kite 9;fix kite;go" => "++++"
  "put owl 9;fix owl;put owl 9"        => "-++"
  "fix heron;fix kite;fix kite"        => "-+-"
  "put heron 901;go;go"                => "--+"
  "oops;oops;go;go"                    => "---+"
  "oops;fix kite;;# Sorry.;go;go"      => "-+++-+"
  "oops;go;put owl 9;go;go"            => "----+"
  "oops;go;fix kite;go"                => "--++"
  "go now;go;go"                       => "--+"
}

test "only a put or a fix counts as help" {
  (line, is_help) = each(("put heron 500", true), ("fix kite", true), ("go", false), ("", false))
  var pause = new_pause()
  _ = pause.hear(line)
  expect pause.was_helped == is_help
}
