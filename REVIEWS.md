# Reviews

Each review describes the commit that it names. The two bugs below have since been fixed.

## 2027-01-08, at 4ca1670

One small bug, which errs on the safe side. No panic, no lost file and no unsafe verdict was found.

### Tried
- 1,500 random yards of curves and spurs, with `allow` lines and about 18,000 trains. Geometry that
  was written for this review measured the air from each fitting train to the other fitting trains,
  and to traffic on the tracks that it doesn't name. Each "too close", amount to spare, row order,
  exit code and verdict on the plan was checked too. Each yard was also run empty, a train at a
  time, and mirrored, turned and moved to map coordinates. All agreed.
- Trains at exactly the clearance and 1 mm under it, listed twice, far off the rails, and with no
  `at`.
- Loops and ladders whose joins only just meet or only just miss, and 3 km curves side by side, a
  millimeter at a time around the least spacing (10 s at worst). test/large.sh passes, in 18 s.
- Markup and odd Unicode in names, odd numbers, other line endings, a yard file doubled, and one cut
  at every byte. Saving the plan over the yard by a link, a full disk, and the output piped back in.
- Three plans, looked at in a browser.

### Bugs

**1. Beside a join that meets only within the tolerance, clear track counts as fouled, and a car can
be lost.** This loop's last curve has rounded figures, and the report calls the loop closed:

    clearance 0.6
    end-margin 5
    car length 10.9 width 3.3 bogies 7
    locomotive length 22.6 width 3.1 bogies 14.2
    track Main at 0 0 heading 0
      straight 100
      switch W facing left radius 1200 angle 1:12
      straight 987
      switch E trailing left radius 1200 angle 1:12
      straight 100
    siding Loop from W locomotives 2
      curve right radius 1200 angle 1:12
      straight adjustable
      curve right radius 1198 angle 4.77
      join E
    train Ore on Loop locomotives 2 cars 87

- Right: the far limit is 1090.4 m, the capacity is 87 cars, and Ore fits. A car or a locomotive
  that stands up to 1090.2 m leaves 0.619 m to traffic on Main, up to 1090.3 m 0.611 m, and up to
  1090.4 m 0.602 m. NOTES.md says that no usable track is given away beyond rounding (rule 2), and
  that fouls are found to within a centimeter of air. Even with that centimeter, Ore fits.
- Seen: limits of "96.7 to 1090.1 m", "86 cars + 2 locomotives", "DOES NOT FIT: 0.1 m too long" and
  exit code 1. So 19 mm to spare counted as a foul. With `radius 1200 angle 1:12` for the last
  curve, which leaves a millimeter less air, the limit is 1090.4 m and Ore fits.

### For the owner to decide
These follow NOTES.md or the ticket, or no rule covers them, but could mislead a planner. The first
four were seen on a 3 km loop with limits of 49.4 to 3035.1 m, which may block a spur at 1284 m.

- **A train "fits" with another standing on top of it.** With two rakes of 2 locomotives and 100
  cars, at 100 and at 10, the first "fits, with 1850.5 m to spare" and the second is only "39.4 m
  past a limit". Nothing says that they overlap for a kilometer, and moving the second by 39.4 m
  fails both. The exit code is 1. This is the second open question in NOTES.md.
- **The amount to spare isn't room for another train.** Rakes of 100 cars at 100 and 120 cars at
  1500, each with 2 locomotives, have "497.3 m to spare", but the longest free length is 264.8 m.
- **A rake on each side of a spur's switch needs an `allow` line,** though neither blocks the spur.
  Without it, the first of those two is "1227 m past a limit", on track that's clear.
- **A train that shuts another track in isn't said to block it.** Those two rakes close both ways to
  the spur, and neither verdict names it.
- **A train of cars alone can be said to block a track that only a locomotive would foul.** A
  verdict goes by any vehicle anywhere in the train's span, and not by the vehicles where they
  stand. Five cars on a siding 4 m inside a main line of 200 m radius leave it 0.625 m, and get
  "blocks Main".
- **On a yard that runs north and south, the overview's labels can't be matched to their tracks.**
  Give examples/mulga-flat.yard `heading 90`: the labels stack in one column, and their lines run
  along the tracks and over each other. The strips below are still plain.

## 2027-01-08, a second review, at 3a51d3b

One more bug, which costs only time. The code hasn't changed, so the bug above is still open.

### Tried
- 1,500 random yards with joins, which the first review's random yards lacked: 2,020 closed joins
  and 669 gaps, with buffer stops, vehicles of 6 to 28 m, end margins up to 80 m, and `allow` lines
  in half of them. Separate geometry checked each length, adjustable straight, gap and its wording,
  the capacity of 3,394 sidings, and what 2,884 fitting trains block. It checked that the limits are
  safe to a millimeter, and give away no track that has 16 mm of air to spare. All agreed. The
  closed joins are mostly exact, so this says nothing of the bug above.
- Run times for 2 to 12 roads side by side, straight and curved, changing the radius or the spacing.
- Options in other orders, pipes and devices as files, and twelve runs saving one plan at once.
- Two plans with gaps, crossings and trains that don't fit, looked at in a browser.

### Bugs

**1. Curved sidings at the least spacing that clears take minutes.** A planner who moves two roads
together, to find how close they can be, ends at this yard:

    clearance 0.6
    end-margin 5
    car length 10.9 width 3.3 bogies 7
    locomotive length 22.6 width 3.1 bogies 14.2
    siding Inner at 0 0 heading 0 locomotives 2
      curve left radius 2000 angle 86
    siding Outer at 0 -3.907 heading 0 locomotives 2
      curve left radius 2003.907 angle 86

- Right: 270 cars on each, within seconds. The same yard takes 0.4 s with the roads 3.906 m apart,
  1.7 s at 3.908 m and 0.03 s at 4 m.
- Seen: the right answer after 126 s, with nothing printed until then. Twelve such roads were
  stopped unfinished after 500 s.
- Round figures can do it too. Twelve half circles 4 m apart, with radii of 190 to 234 m, take 72 s.
  Two 3 km curves with radii of 30000 and 30003.9 m take 91 s, and two of 270° with radii of 300 and
  303.95 m take 33 s.

### For the owner to decide
- **A main line that's listed only as far as its last switch makes a siding look longer, with no
  warning.** NOTES.md says that track beyond an open end fouls nothing, but neither README.md nor
  the report does, and this errs on the unsafe side. With the first four lines above:

      track Main at 0 0 heading 0
        straight 100
        switch W facing left radius 190 angle 1:12
      siding Spur from W locomotives 0
        straight 300
        buffer
      train Ore on Spur locomotives 0 cars 25

  The near limit is 34.9 m, Ore fits, and the exit code is 0. If the real main line goes straight
  on, Ore's first car is 2.5 m from its center, and would be hit. With `straight 100` after the
  switch, the limit is 54.8 m and Ore is "16.6 m too long".
- **`--svg` replaces another yard's file without a word.** In a folder with two yards,
  `--svg *.yard` saves the second's plan over the first. Only the yard being read is protected.
- **Ends that miss are only a gap if there's a `join`.** A loop that's listed as two sidings, one
  from each switch, and whose halves end 1.5 m apart, gets two "open" ends and exit code 0.
- **A strip doesn't color a vehicle that's past a limit,** though the legend says that those are
  red. Only the overview and the close-ups do. The verdict below the strip is right.
