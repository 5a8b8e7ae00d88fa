# Notes

## Open questions
None.

## Rules that must always hold
1. My arms never hit each other: a move starts only if its whole sweep is clear of every position
   that the neighbors might occupy.
2. An arm is always inside the range that's kept for it, if what I type is true. Ranges are whole
   motor steps, and shrink only on evidence, which is a motor's reply or my `put`.
3. An arm that stops answering, or stalls, blocks everything that it could have reached, until I put
   or fix it. One that stopped answering can't be put until it's fixed.
4. No arm is driven past the far end of its travel.
5. An arm is reported in the opening pose only if it found its switch and is exactly there. One that
   I've put or fixed has to find its switch again.
6. Arms that can't collide move at the same time, and a neighbor that can step aside is nudged,
   unless that would break rule 12.
7. The run always ends, or with `--hands` pauses for me, and each report names every arm once.
8. Nothing starts moving while my hands may be in the sculpture. A pause begins only when every move
   has ended or its motor has fallen silent, and no move starts until my `go` is accepted.
9. An arm with an overshoot is reported in the opening pose only if, after finding its switch, it
   came down to the pose from at least that far above without turning back, and hasn't moved since.
10. A sculpture with no `overshoot` lines wakes as it did before there were any, apart from rules 11
    and 12, the deep search, and the trips that are left out or cut shorter (README.md).
11. Every pause warns me of each arm that stopped answering and isn't fixed.
12. An arm that a pause reports as posed is posed in the next report too, unless I put it, or a new
    fault or a signal comes. It only leaves its pose if the run will bring it back.

## Other rules
- If two arms' ranges reach into the same collision, they might be touching. Neither is moved, even
  away from the other, until a `put` tells them apart.
- A stalled motor may have lost steps, so its arm's range is the whole sweep of the move that
  stalled. It isn't tried again until it's fixed.
- An arm that stops answering is reported as needing a hand, and not as stalled.
- Planning as a whole has no time limit, and the arms stand still meanwhile. Only its deep search
  has one (README.md). Thousands of `collide` lines for one arm can make a plan take a minute.
- A chain of nudges, each making room for the last, is at most 1,000 arms long. A longer one is left
  to the searches.
- The deep search takes no arm's pose away. It only homes or poses another if the posed ones get
  back.
- A motor counts as silent once a move has taken twice its expected time, and one more second.
- After a fault, no move starts until those under way have ended and there's a new plan.
- If a motor's reply contradicts its arm's range, as when a switch closes too early, the arm is
  taken to be anywhere in its travel. It has failed, and isn't moved again until it's fixed.
- Ctrl-C during a plan abandons it, and the report says that the arms were interrupted.
- An arm has to press its switch even if its rough range is a single position.
- An arm that can't reach its switch or its pose stays where it is, unless it's nudged. When a fault
  leaves room for only one of two arms' poses, the planner picks one, and it may not be the choice
  that poses the most arms.
- A description is refused if it has no arms, a line that isn't understood, an opening pose that
  collides, a simulated position outside the rough range, or two faults or two overshoots for one
  arm.
- It's also refused if a comment goes on after a line break other than LF or CR LF, such as a lone
  CR, since what follows would look like a line of its own and be ignored.
- If a new fault comes while an arm that the last pause reported as posed is making room, that arm
  gets its pose back before any other, if a way is found.
- A posed arm stays posed when a neighbor is put where they might be touching. Only the neighbor is
  reported as touching, and gets a `Help` line.
- In a pause, a line that isn't UTF-8 isn't understood. Input that can't be read counts as its end,
  after a message. If a pause's output can't be written, the run ends there with exit code 3.
- A line that was typed before a pause counts in it. So a spare `go` ends the next pause at once,
  and a `put` that was typed while the arms were moving is believed.
- An arm may be put in the way of one that stopped answering, although that motor may still be
  finishing its move and hit it. The `put` is answered with "might be touching".
- An overshoot is part of the way to the pose, so neighbors are nudged out of it. If it can't be
  cleared, the arm stays where it is, and its reason names the arms in the way "to its pose".
- An arm may wait on its way down from an overshoot, as for a neighbor or a new plan, and needn't
  start again unless it goes up or below its pose.
- The commentary says "overshot to 220" when an arm goes up to exactly the top of its overshoot,
  even if that also makes room. A stop partway up or down to let a neighbor move is making room.
- An arm whose overshoot has become blocked since it made it, as by a stalled neighbor, may still be
  nudged if no pause has reported it as posed: from its pose so that another can find its switch, or
  on its way down. It may then not get back to its pose until that neighbor is helped.
