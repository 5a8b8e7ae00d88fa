import ./description

// The plan for a sculpture, with a word such as "a>0" for each leg.
fn plan_for(text: Str) -> Text {
  sculpture = description.parse(text).sculpture
  legs = plan(Tracker.new(sculpture))
  legs.map(leg => "{sculpture.arms[leg.arm].name}>{leg.target}").join(" ")
}

test "an arm finds its switch before it's posed, even if it seems to be there already" {
  expect plan_for("arm a travel 99 near 50 pose 50") == "a>0 a>50"
  expect plan_for("arm a travel 99 near 0 pose 0") == "a>0"
}

test "an arm waits for a neighbor that's leaving anyway" {
  expect plan_for("""
    arm a travel 99 near 50..60 pose 0
    arm b travel 99 near 50..60 pose 0
    collide a 10..20 with b 60..70
    """)
    == "b>0 a>0"
}

test "a row of neighbors goes in two waves" {
  expect plan_for("""
    arm a travel 99 near 50..60 pose 0
    arm b travel 99 near 50..60 pose 0
    arm c travel 99 near 50..60 pose 0
    arm d travel 99 near 50..60 pose 0
    collide a 10..20 with b 10..20
    collide b 10..20 with c 10..20
    collide c 10..20 with d 10..20
    """)
    == "a>0 c>0 b>0 d>0"
}

test "arms that might already be touching are left alone" {
  expect plan_for("""
    arm a travel 99 near 50..60 pose 0
    arm b travel 99 near 50..60 pose 0
    arm c travel 99 near 50..60 pose 0
    collide a 60..70 with b 60..70
    """)
    == "c>0"
}

test "an arm whose pose is in a neighbor's way lets it by first" {
  expect plan_for("""
    arm a travel 99 near 0 pose 50
    arm b travel 99 near 0 pose 90
    collide a 40..60 with b 40..60
    """)
    == "a>0 b>0 b>90 a>50"
}

test "a neighbor is nudged away from its switch, just far enough for all of its range" {
  expect plan_for("""
    arm a travel 99 near 50..60 pose 0
    arm b travel 99 near 20..30 pose 99
    collide a 10..20 with b 0..40
    collide a 45..70 with b 5..10
    """)
    == "b>41 a>0 b>0 b>99"
}

test "a neighbor isn't nudged where it might pass the end of its travel" {
  expect plan_for("""
    arm a travel 99 near 50..60 pose 99
    arm b travel 50 near 20..30 pose 50
    collide a 10..20 with b 0..40
    collide a 21..98 with b 5..10
    """)
    == ""
}

test "an arm that's nudged out of its pose goes back" {
  expect plan_for("""
    arm a travel 99 near 0 pose 50
    arm b travel 99 near 0 pose 0
    collide a 20..30 with b 0..9
    """)
    == "a>0 b>0 b>10 a>50 b>0"
}

test "a nudge passes down a row of forty, and back" {
  var text = ""
  for arm in 0..40 {
    text.add("arm a{arm} travel 99 near 0 pose {if arm == 0 { 50 } else { 0 }}\n")
  }

  for arm in 0..39 { text.add("collide a{arm} 5..9 with a{arm + 1} 0..20\n") }

  aside = List.filled_by(39, i => "a{39 - i}>21").join(" ")
  back = List.filled_by(39, i => "a{i + 1}>0").join(" ")
  expect plan_for(text).ends_with("{aside} a0>50 {back}")
}
