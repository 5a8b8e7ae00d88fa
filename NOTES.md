# Notes

## Open questions
None.

## Rules that must always hold
1. My arms never hit each other: a move starts only if its whole sweep is clear of every position
   that the neighbors might occupy.
2. An arm is always inside the range that's kept for it, if what I type is true. Ranges are whole
   motor steps, and shrink only on evidence, which is a motor's reply or my `put`.
3. An arm that stops answering, or stalls, blocks everything that it could have reached, until I put
   or fix it. One that stopped answering can't be put until it's fixed, and until then every pause
   warns me of it.
4. No arm is driven past the far end of its travel.
5. An arm is reported in the opening pose only if it's exactly there, and has found its switch since
   I last put or fixed it. If it has an overshoot, it then came down to the pose from at least that
   far above without turning back, and hasn't moved since.
6. An arm that a pause reports as posed only leaves its pose if the run will bring it back. So it's
   posed in the next report too, unless I put it, or a new fault or a signal comes. If a fault comes
   while it's making room, it gets its pose back before any other arm, if a way is found. An arm
   that no pause has reported as posed has no such promise. If its overshoot has become blocked
   since it made it, it may still be nudged, from its pose so that another can find its switch, or
   on its way down, and may not get back until the neighbor in its way is helped. But the deep
   search takes no arm's pose away.
7. Arms that can't collide move at the same time, and a neighbor that can step aside is nudged,
   unless that would break rule 6.
8. The run always ends, or with `--hands` pauses for me, and each report names every arm once.
9. Nothing starts moving while my hands may be in the sculpture. A pause begins only when every move
   has ended or its motor has fallen silent, and no move starts until my `go` is accepted.

## Other rules

### Descriptions
- A description is refused if it has no arms, a line that isn't understood, an opening pose that
  collides, a simulated position outside the rough range, or two faults for one arm.
- It's also refused if a comment goes on after a line break other than LF or CR LF, such as a lone
  CR, since what follows would look like a line of its own and be ignored.

### Moves, plans and faults
- An arm has to press its switch even if its rough range is a single position.
- If two arms' ranges reach into the same collision, they might be touching. Neither is moved, even
  away from the other, until a `put` tells them apart.
- An arm that can't reach its switch or its pose stays where it is, unless it's nudged. When a fault
  leaves room for only one of two arms' poses, the planner picks one, and it may not be the choice
  that poses the most arms.
- Planning as a whole has no time limit. Meanwhile the arms stand still and nothing is printed.
  Thousands of `collide` lines for one arm can make a plan take a minute.
- Ctrl-C during a plan abandons it, and the report says that the arms were interrupted.
- A chain of nudges, each making room for the last, is at most 1,000 arms long. A longer one is left
  to the searches.
- A motor counts as silent once a move has taken twice its expected time, and one more second. Its
  arm is reported as needing a hand, and not as stalled.

### Overshoots
- An overshoot is part of the way to the pose, so neighbors are nudged out of it. If it can't be
  cleared, the arm's reason names the arms in the way "to its pose".
- An arm may wait on its way down from an overshoot, as for a neighbor or a new plan, and needn't
  start again unless it goes up or below its pose.

### The commentary
- It says "overshot to 220" when an arm goes up to exactly the top of its overshoot, even if that
  also makes room. A stop partway up or down to let a neighbor move is making room.
- If a neighbor's fault stops an arm just as it's passing its pose, the report may call it posed
  although the commentary never said "reached its pose".

### Pauses
- A posed arm stays posed when a neighbor is put where they might be touching. Only the neighbor is
  reported as touching, and gets a `Help` line.
- An arm may be put in the way of one that stopped answering, although that motor may still be
  finishing its move and hit it. The `put` is answered with "might be touching".
- A line that isn't UTF-8 isn't understood. Input that can't be read counts as its end, after a
  message. If a pause's output can't be written, the run ends there with exit code 3.
