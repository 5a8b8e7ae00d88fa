# Reviews

## 2027-01-08, at 56940d1
One small bug. I saw no collision, panic or hang, and no arm that was wrongly called posed.

**Tried,** on the built program:
- 15,000 random sculptures of two to five arms, most with overshoots, against a search of every
  sequence of steps (up to 300,000 states). It never posed one more arm than the program did.
- 100,000 small sessions with stalls, dead switches, `put`, `fix` and `go`.
- 3,000 rings of forty arms, and 800 rows that have to stay close, with up to 15,000 `collide` lines.
  None took more than 8 s to plan and run at top speed.
- Suspending the program in mid-run, a blocked, closed or full output, closed input, a byte order
  mark, CR LF, wide names, and odd or huge numbers in `overshoot` lines.

### Bug: an overshoot can go far too high, and is then called making room

    arm wren  travel 900 near 400 pose 800
    arm heron travel 900 near 0..50 pose 200
    overshoot heron 20
    collide wren 800..900 with heron 0..99
    collide wren 0..100 with heron 100..600

**Right:** heron goes to 220 and comes down, and the commentary says "heron overshot to 220". The
ticket has an arm go STEPS past its pose, and says not to call that making room. Nobody needs heron
any higher: wren has found its switch and is at 101 by then, and only goes up from there.

**Seen:** heron goes 401 steps past its pose, and no overshoot is told.

    1.3s  wren moved to 101 to make room
    2.6s  heron moved to 601 to make room
    3.0s  wren reached its pose
    3.6s  heron reached its pose

The extra steps count toward a fault. With `simulate heron stalling after 400` added, heron is
reported as stalled at 350..400 and the exit code is 1. With the two `arm` lines swapped as well, it
overshoots to 220 and both arms are posed. It makes the needless trip to 601 without the `overshoot`
line too. It's rare: 9 of about 30,000 random sculptures of two or three arms went higher than needed.

### For the owner to decide
README.md or NOTES.md names the first five, so I don't count them as bugs.

1. **Should a pause warn you that a motor may still be running?** It prints `Waiting for go` while an
   arm that stopped answering may still be finishing its move, and accepts a `put` of another arm
   into its path, with only "might be touching". That could hurt a hand or an arm.
2. **Should a line that was typed early count?** A spare `go` ends the next pause at once, so the
   arms can start just as you reach in. Only the README's advice prevents that.
3. **Should the search try for longer?** Of 3,000 crowded sculptures of three to eight arms that were
   built to have a way, 91 left an arm unposed, and 70 did without their overshoots. One with five
   arms and 15 `collide` lines gave up after 0.02 s. In a scratch copy with 9,000,000 trial legs in
   place of 200,000, that one was posed just as quickly, and only 11 of the 3,000 failed.
4. **Should a posed arm give up its pose for good, so that another can find its switch?** Here, with
   `--hands`, heron and wren are posed. After `put wren 150` and `go`, heron ends at 199 and needs a
   hand, so helping one arm has cost another its pose.

       arm heron travel 900 near 0 pose 200
       arm kite  travel 900 near 0 pose 500
       arm wren  travel 900 near 0 pose 0
       collide heron 210..900 with kite 400..500
       collide heron 200..900 with wren 100
       overshoot heron 20
       simulate kite stalling after 420

5. **Should a long plan say that it's under way?** The 38,000-line sculpture in test/run.sh stood
   still and silent for 45 s, including an arm that has no neighbors.
6. **Should `Help` see through a posed arm?** Here it says "Help kite: holds up 0", and owl "found no
   way past wren". Yet `fix kite` is all that owl needs. That follows the README's way of counting,
   but it can send you to the wrong arm.

       arm kite travel 900 near 500 pose 100
       arm wren travel 900 near 0 pose 0
       arm owl  travel 900 near 0 pose 700
       collide kite 400..600 with wren 50..900
       collide owl 300..400 with wren 0..99
       simulate kite stalling after 0

7. **Should every posed arm get "reached its pose"?** If a neighbor's fault stops an arm just as it's
   passing its pose, the report rightly calls it posed, but the commentary never does.
