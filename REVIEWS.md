# Reviews

## 2027-01-08, at 56940d1
One small bug. I saw no collision, panic or hang, and no arm that was wrongly called posed.

**Tried,** on the built program:
- 15,000 random sculptures of two to five arms, most with overshoots, against a search of every
  sequence of steps (up to 300,000 states). It never posed one more arm than the program did.
- 100,000 small sessions with stalls, dead switches, `put`, `fix` and `go`.
- 3,000 rings of forty arms, and 800 rows that have to stay close, with up to 15,000 `collide` lines.
  None took more than 8 s to plan and run at top speed.
- Suspending the program in mid-run, a blocked, closed or full output, closed input, a byte order
  mark, CR LF, wide names, and odd or huge numbers in `overshoot` lines.

### Bug: an overshoot can go far too high, and is then called making room

    arm wren  travel 900 near 400 pose 800
    arm heron travel 900 near 0..50 pose 200
    overshoot heron 20
    collide wren 800..900 with heron 0..99
    collide wren 0..100 with heron 100..600

**Right:** heron goes to 220 and comes down, and the commentary says "heron overshot to 220". The
ticket has an arm go STEPS past its pose, and says not to call that making room. Nobody needs heron
any higher: wren has found its switch and is at 101 by then, and only goes up from there.

**Seen:** heron goes 401 steps past its pose, and no overshoot is told.

    1.3s  wren moved to 101 to make room
    2.6s  heron moved to 601 to make room
    3.0s  wren reached its pose
    3.6s  heron reached its pose

The extra steps count toward a fault. With `simulate heron stalling after 400` added, heron is
reported as stalled at 350..400 and the exit code is 1. With the two `arm` lines swapped as well, it
overshoots to 220 and both arms are posed. It makes the needless trip to 601 without the `overshoot`
line too. It's rare: 9 of about 30,000 random sculptures of two or three arms went higher than needed.

### For the owner to decide
README.md or NOTES.md names the first five, so I don't count them as bugs.

1. **Should a pause warn you that a motor may still be running?** It prints `Waiting for go` while an
   arm that stopped answering may still be finishing its move, and accepts a `put` of another arm
   into its path, with only "might be touching". That could hurt a hand or an arm.
2. **Should a line that was typed early count?** A spare `go` ends the next pause at once, so the
   arms can start just as you reach in. Only the README's advice prevents that.
3. **Should the search try for longer?** Of 3,000 crowded sculptures of three to eight arms that were
   built to have a way, 91 left an arm unposed, and 70 did without their overshoots. One with five
   arms and 15 `collide` lines gave up after 0.02 s. In a scratch copy with 9,000,000 trial legs in
   place of 200,000, that one was posed just as quickly, and only 11 of the 3,000 failed.
4. **Should a posed arm give up its pose for good, so that another can find its switch?** Here, with
   `--hands`, heron and wren are posed. After `put wren 150` and `go`, heron ends at 199 and needs a
   hand, so helping one arm has cost another its pose.

       arm heron travel 900 near 0 pose 200
       arm kite  travel 900 near 0 pose 500
       arm wren  travel 900 near 0 pose 0
       collide heron 210..900 with kite 400..500
       collide heron 200..900 with wren 100
       overshoot heron 20
       simulate kite stalling after 420

5. **Should a long plan say that it's under way?** The 38,000-line sculpture in test/run.sh stood
   still and silent for 45 s, including an arm that has no neighbors.
6. **Should `Help` see through a posed arm?** Here it says "Help kite: holds up 0", and owl "found no
   way past wren". Yet `fix kite` is all that owl needs. That follows the README's way of counting,
   but it can send you to the wrong arm.

       arm kite travel 900 near 500 pose 100
       arm wren travel 900 near 0 pose 0
       arm owl  travel 900 near 0 pose 700
       collide kite 400..600 with wren 50..900
       collide owl 300..400 with wren 0..99
       simulate kite stalling after 0

7. **Should every posed arm get "reached its pose"?** If a neighbor's fault stops an arm just as it's
   passing its pose, the report rightly calls it posed, but the commentary never does.

## 2027-01-08, second review, at 7ca67ea
One small bug. The bug above is still open. I saw no collision, panic or hang.

**Tried,** on the built program, where the first review didn't look:
- 40,000 small sculptures with no overshoots, against a build from before there were any. Each had
  the same report, and the same commentary for each arm.
- 40,000 more, each also run with its `collide` lines doubled, with its lines shuffled, with faults
  in unrelated arms, and with a bare `go`. None of those posed fewer arms, and a bare `go` moved none.
- 72,000 small `--hands` sessions and 4,000 with forty arms, replayed to see if each posed arm that
  moved had to.
- 400 walls of forty turning arms, with `collide` lines worked out from their geometry. Also rows
  that have to stay close, with and without a stall, and 20,000 free arms.
- A real terminal, with Ctrl-C, Ctrl-D and Ctrl-S, half-typed lines, a silent motor and a hangup.
  Also `nohup`, a link, `/dev/stdin`, a file given twice or cut short, the report piped back in, odd
  names and ranges, and the options' limits.

### Bug: after `go`, a posed arm can leave its pose although nobody needs the room
Run this with `--hands`, and type `fix kite` and `go` in the pause:

    arm heron travel 900 near 0 pose 600
    arm wren  travel 900 near 0 pose 800
    arm kite  travel 900 near 700 pose 0
    collide kite 300..400 with wren 300..849
    collide wren 850..900 with heron 500..900
    collide kite 300..400 with heron 200..499
    simulate kite stalling after 0

**Right:** heron stays at 600. README.md says that posed arms "only move to make room", as the ticket
for `--hands` did. Wren goes down to 299, kite finds its switch, and wren goes back. Heron at 600 is
in the way of none of that.

**Seen:** heron goes away and comes back before kite has moved at all, and wren's trip to 849 lets
nobody by.

    2.1s  wren moved to 849 to make room
    2.3s  heron moved to 499 to make room
    2.3s  heron moved to 500 to make room
    2.5s  heron reached its pose
    3.5s  wren moved to 299 to make room
    4.8s  kite found its switch
    5.4s  wren reached its pose

With `simulate heron stalling after 650` added, that trip costs heron its pose: it's reported as
stalled at 500..550, and the exit code is 1, where all three could have been posed. It's rare: 3 of
the 72,000 small sessions, and none of the large ones. Like the bug above it's a needless trip, but it
breaks another rule, and the build from before overshoots does it too.

### For the owner to decide
These go on from the seven above.

8. **Should a second Ctrl-C lose the report?** Run examples/quartet.txt with `--speed 20`, and press
   Ctrl-C after a second and again 0.3 s later. The program ends at once, in the middle of its moves,
   and prints no report. That's the library's way of stopping, but README.md doesn't mention it, and
   nothing shows that the first Ctrl-C was heard.
9. **Should a description have to show that it's whole?** One that's cut short can still be valid.
   The first 44 lines of examples/aviary.txt have no `collide` line, so all forty arms move at once,
   and are posed without a warning. Real arms could collide. A closing line would catch that.

More on two of the earlier questions:
- **Question 3, the search's limit,** matters on lifelike sculptures too. With no fault, at least 27 of
  the 400 walls left an arm out although all forty can be posed. A scratch copy with 9,000,000 trial
  legs posed those, most in under a second. It took up to 37 s on walls where it still failed.
- **Question 5, the silent plan,** is much longer after a stall. A row of forty arms with 6,864
  `collide` lines took 0.4 s at top speed, and 12 s when its middle arm stalled.
