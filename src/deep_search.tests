import ./samples { draft_for }

fn havens_among(zones: [Str]) -> List<Position> {
  lines = zones.map(zone => "collide a {zone} with b 5\n").join("")
  text = "arm a travel 9 near 0 pose 0\narm b travel 9 near 0 pose 0\n{lines}"
  havens(draft_for(text).layout, arm: 0, width: 0)
}

test havens_among {
  ["2..3", "6..7"]         => [0, 4, 8]
  ["2..3", "3..5", "4..9"] => [0, 6]
  ["0..2", "0..3"]         => [0, 4]
  ["0..2", "0..3", "4..6"] => [0, 3, 7]
}
