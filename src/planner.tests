import ./description

// The plan for a sculpture, with a word such as "a>0" for each leg.
fn plan_for(text: Str) -> Text {
  sculpture = description.parse(text).sculpture
  legs = plan(Tracker.new(sculpture))
  legs.map(leg => "{sculpture.arms[leg.arm].name}>{leg.target}").join(" ")
}

test "an arm finds its switch before it's posed, even if it seems to be there already" {
  expect plan_for("arm a travel 99 near 50 pose 50") == "a>0 a>50"
  expect plan_for("arm a travel 99 near 0 pose 0") == "a>0"
}

test "an arm waits for a neighbor that's leaving anyway" {
  expect plan_for("""
    arm a travel 99 near 50..60 pose 0
    arm b travel 99 near 50..60 pose 0
    collide a 10..20 with b 60..70
    """)
    == "b>0 a>0"
}

test "a row of neighbors goes in two waves" {
  expect plan_for("""
    arm a travel 99 near 50..60 pose 0
    arm b travel 99 near 50..60 pose 0
    arm c travel 99 near 50..60 pose 0
    arm d travel 99 near 50..60 pose 0
    collide a 10..20 with b 10..20
    collide b 10..20 with c 10..20
    collide c 10..20 with d 10..20
    """)
    == "a>0 c>0 b>0 d>0"
}

test "arms that might already be touching are left alone" {
  expect plan_for("""
    arm a travel 99 near 50..60 pose 0
    arm b travel 99 near 50..60 pose 0
    arm c travel 99 near 50..60 pose 0
    collide a 60..70 with b 60..70
    """)
    == "c>0"
}
