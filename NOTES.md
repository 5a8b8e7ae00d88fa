# Notes

## Open questions
- **Two arms may already be touching when the power returns.** If both rough ranges reach into the
  same collision, no sweep of either arm is clear, even one that leads away. Neither is moved, and
  both need a hand.
- **Does a stalled motor know how far it got?** We assume not, since a stalling motor loses steps.
  Its range stays the whole sweep of the move that stalled, and it isn't tried again.
- **Is an arm that stops answering "stalled"?** It's reported as needing a hand, since nobody knows
  whether it has stopped.
- **How long may the planner look for a way?** Its search has a limit (below), so it can ask for a
  hand where a way exists. On crowded sculptures, ten times the limit left out about half as many
  arms, and took about five times as long. Planning as a whole has no limit, and the arms stand
  still meanwhile. For forty arms, it took under a second with hundreds of `collide` lines, and up
  to a minute with 38,000.

## Rules that must always hold
1. My arms never hit each other: a move starts only if its whole sweep is clear of every position
   that the neighbors might occupy.
2. An arm is always inside the range that's kept for it. Ranges are whole motor steps, and shrink
   only on evidence.
3. An arm that stops answering, or stalls, blocks everything that it could have reached, for the
   rest of the run.
4. No arm is driven past the far end of its travel.
5. An arm is reported in the opening pose only if it found its switch and is exactly there.
6. Arms that can't collide move at the same time, and a neighbor that can step aside is nudged.
7. The run always ends, and its report names every arm once.

## Other rules
- The search for arms that have to take turns gives up on an arm after 200,000 trial legs. In a
  crowded sculpture, even a small one, an arm may then need a hand although a way exists. An arm
  that it couldn't home is tried again once the others are posed, but with only 2,000 trial legs.
- A chain of nudges, each making room for the last, is at most 1,000 arms long.
- A motor counts as silent once a move has taken twice its expected time, and one more second.
- After a fault, no move starts until those under way have ended and there's a new plan.
- If a motor's reply contradicts its arm's range, as when a switch closes too early, the arm is
  taken to be anywhere in its travel. It needs a hand, and isn't moved again.
- Ctrl-C during a plan abandons it, and the report says that the arms were interrupted.
- An arm has to press its switch even if its rough range is a single position.
- An arm that can't reach its switch or its pose stays where it is, unless it's nudged. When a fault
  leaves room for only one of two arms' poses, the planner picks one, and it may not be the choice
  that poses the most arms.
- A description is refused if it has no arms, a line that isn't understood, an opening pose that
  collides, a simulated position outside the rough range, or two faults for one arm.
- It's also refused if a comment goes on after a line break other than LF or CR LF, such as a lone
  CR, since what follows would look like a line of its own and be ignored.
