# Notes

## Rules that must always hold
1. A car or a locomotive that stands between the stopping limits leaves the clearance to anything
   that passes on another track, unless its siding is allowed to block that track. That includes
   the overhang of both on curves, and traffic on the 100 m beyond a running track's open ends.
2. The stopping limits give away no usable track, beyond rounding.
3. A siding's capacity is the most whole cars that fit between its limits with the locomotives.
4. A train is marked as fitting only if all of it stands between the stopping limits. Its verdict
   names every track that it fouls, and its siding is allowed to block all that are named.
5. A train marked as fitting leaves the clearance to every other train that fits, and to every other
   train on its own siding, whatever that train's verdict.
6. Every train that's listed has exactly one verdict, the same in the report and on the plan.
7. Closing a loop changes the length of its one adjustable straight, and nothing else. Track ends
   are never bent or moved together, and those that fail to meet are shown with their gap.
8. Saving a plan never destroys a yard file.

## Other rules

### Loops and gaps
- An adjustable straight gets the length, to the millimeter and never below 0, that leaves the
  smallest gap. If it joins a switch in its own track, it has to come after that switch.
- A gap is headed with its distance, or with its angle, to 0.001°, if its ends are within 5 mm.
- A loop with a gap keeps its capacity, for the rails as they lie.
- A branch that its track fails to reach counts as a short running track. It can be fouled, and
  allowing a siding to block that track doesn't let it block the branch.

### Fouling
- A passing vehicle is on a track while either bogie is. So it needs room behind a switch's toe, and
  runs straight off an open end, or off the 100 m beyond a running track's.
- No passing vehicle goes beyond a buffer stop, on its own track or on the next.
- Tracks that cross are on one level, and foul each other.
- A track that comes back beside itself fouls itself. Traffic that's nearer by rail than half a
  circle of its tightest curve is only ahead or behind.
- Clearance is judged to the nearest millimeter. Sway and cant have to be included in it.
- Fouls are found to within a centimeter of air, on the safe side. So on curves of about 100 m
  radius or less, a few millimeters to spare can count as a foul. A few centimeters can, where both
  of a vehicle's bogies cross joins that barely meet at once.
- A clearance that's longer than a vehicle is accepted. If it's more than two or three times a
  siding's tightest radius, traffic that's only ahead counts as passing, and nothing can stand.

### Limits and clear track
- If a siding has several clear stretches, its limits and capacity are those of the longest.
- The limits hold for both kinds of vehicle, even on a siding that allows for no locomotives. So
  where only a locomotive would foul, a stretch counts as far as it's too short to hold one.
- The end margin is kept from an end that's beyond a siding's switch too, by the shortest way there,
  even if the siding may block that track.
- A clear stretch has to hold a car. One that begins where a locomotive would foul is only drawn as
  clear if it's the one that counts.
- Outside a siding's limits, track is only drawn as clear if it blocks nothing.
- The stretches that block nothing are those that would be drawn as usable or clear without the
  siding's `allow` lines, and lie wholly between its limits. One inside another isn't listed again.
- Where a track is only grazed, the stretches on each side can overlap. The plan then has nothing to
  color there, but a train that stands across the place still names the track.
- A close-up never gives an allowed track as a limit's reason. It gives the toe of the siding's
  switch only in a yard that has an `allow` line, and only if no track and no end margin sets the
  same limit. Any other limit that no track sets is put down to the end of the rails.

### Trains
- A train's length is the sum of its vehicles' lengths, measured along the center line. Its
  locomotives are toward the siding's start.
- Trains' names don't have to differ.
- A train that's too long and has no `at` is drawn up to the far limit.
- Beyond an end of its siding, a train stands as if the rails ran straight on. Its vehicles there
  can be too close to another train, even those that aren't drawn.
- The overview and the close-ups draw each vehicle that has any part on its siding, in red if it's
  past a limit. A strip draws no vehicle in red.
- A verdict doesn't name a track that the train only cuts off, and doesn't foul.
- A train that doesn't fit doesn't name what it blocks.
- A train that's too close names one other train: the first listed that's too close along the rails,
  or else the first that has any vehicle within the clearance of any of its own.

### Bounds
- The clearance is from 0.001 to 10 m, and the end margin from 0 to 100 km.
- A vehicle's dimensions are from 1 to 100 m. Its width and bogie spacing are at most its length.
- A straight is from 0.001 m to 100 km, and a radius from the longer vehicle's length to 100 km.
- A curve's angle is from 0.001° to 360°, a switch's from 0.5° to 45°, and a heading within ±360°.
- A coordinate is within ±10,000 km, a train's `at` from 0 to 10,000 km, and a count up to 100,000.
- A yard is refused if the switches within a vehicle's length of a track's end lead over 32 ways.
- No `allow` line may be repeated.

### Saving the plan
- If the file that `--svg` names isn't empty and can't be read, it's left alone, with exit code 3.
- `--svg /dev/stdout` and `/dev/stderr` add to that stream, even if it goes to an ordinary file. A
  link of the user's own to one of them is judged by that file.
