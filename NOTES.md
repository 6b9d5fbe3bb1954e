# Notes

## Rules that must always hold
1. A car or a locomotive that stands between the stopping limits leaves the clearance to anything
   that passes on another track, with the overhang of both on curves, unless its siding is allowed
   to block that track.
2. The stopping limits give away no usable track, beyond rounding.
3. A siding's capacity is the most whole cars that fit between its limits with the locomotives.
4. A train is marked as fitting only if all of it stands between the stopping limits.
5. Closing a loop changes the length of its one adjustable straight, and nothing else.
6. Track ends that fail to meet are shown with their gap, and are never bent together.
7. A train marked as fitting leaves the clearance to anything passing on every other track, except
   those that its verdict names, and its siding is allowed to block all of those.
8. Two trains marked as fitting always leave the clearance between them. A train marked as fitting
   leaves it to every other train on its siding too, whatever that train's verdict.
9. Nothing that `allow` brings shows in the report or the plan of a yard with no `allow` line.
10. Every train that's listed has exactly one verdict, the same in the report and on the plan.
11. Nothing that sharing a siding brings shows in the report or the plan of a yard with at most one
    train on each siding.
12. The stopping limits keep the clearance from traffic on the 100 m beyond a running track's open
    ends, unless the siding may block that track.
13. Saving a plan never destroys a yard file.

## Other rules
- A train stands across a switch only by `allow`. Otherwise a siding with a switch in it has several
  clear stretches, and its stopping limits and capacity are those of the longest.
- A loop with a gap keeps its capacity, for the rails as they lie.
- Ends meet if they're within 5 mm and 0.01°. Even then, nothing is moved.
- A gap is headed with its distance, or with its angle, to 0.001°, if its ends are within 5 mm.
- An adjustable straight gets the length, to the millimeter and never below 0, that leaves the
  smallest gap. If it joins a switch in its own track, it has to come after that switch.
- A branch that its track fails to reach counts as a short running track, and can be fouled.
- The limits hold for both kinds of vehicle, even on a siding that allows for no locomotives. So where
  only a locomotive would foul, a stretch counts as far as it's too short to hold one.
- A passing vehicle is on a track while either bogie is. So it needs room behind a switch's toe, and
  runs straight off an open end, or off the 100 m beyond a running track's. Track beyond that isn't
  known, and fouls nothing.
- The end margin is kept from an end that's beyond a siding's switch too, by the shortest way there.
- No passing vehicle goes beyond a buffer stop, on its own track or on the next.
- A track that comes back beside itself fouls itself. Traffic that's nearer by rail than half a
  circle of its tightest curve is only ahead or behind.
- Tracks that cross are on one level, and foul each other.
- Clearance is judged to the nearest millimeter. Sway and cant have to be included in it.
- Fouls are found to within a centimeter of air, on the safe side. Limits are then rounded inward to
  0.1 m. So on curves of about 100 m radius or less, a few millimeters to spare can count as a foul.
  A few centimeters can, where both of a vehicle's bogies cross joins that barely meet at once.
- A clearance that's longer than a vehicle is accepted. If it's more than two or three times a
  siding's tightest radius, traffic that's only ahead counts as passing, and nothing can stand.
- A clear stretch has to hold a car. One that begins where a locomotive would foul is only drawn as
  clear if it's the one that counts.
- A train's length is the sum of its vehicles' lengths, measured along the center line.
- A train's locomotives are toward the siding's start. A train that's too long and has no `at` is
  drawn up to the far limit.
- Beyond an end of its siding, a train stands as if the rails ran straight on. The overview and the
  close-ups draw each vehicle that has any part on its siding, in red if it's past a limit.
- No radius may be less than a vehicle's length, and no width or bogie spacing more than it.
- A piece's length or radius is at most 100 km, a coordinate 10,000 km, the clearance 10 m and a
  count 100,000. A vehicle's dimensions are from 1 to 100 m, and a switch's angle from 0.5° to 45°.
- A yard is refused if the switches within a vehicle's length of a track's end lead over 32 ways.
- If the file that `--svg` names isn't empty and can't be read, it's left alone, with exit code 3.
- `--svg /dev/stdout` and `/dev/stderr` add to that stream, even if it goes to an ordinary file. A
  link of the user's own to one of them is judged by that file.

## Blocking
- `allow A to block B` has A's limits, capacity and verdict worked out as if nothing passed on B. The
  end margin, a branch that B fails to reach and a track that branches from B all still count.
- No siding may block itself, no two may block each other, and no `allow` line may be repeated.
- A train blocks a track if a car or a locomotive would foul it anywhere within the train's span,
  widened to the 0.1 m marks. That isn't a fault.
- A train that fits and has no `at` stands with its far end on a mark, where it blocks the fewest
  tracks, and as far along as that lets it.
- The stretches that block nothing are those that would be drawn as usable or clear without the
  siding's `allow` lines, and lie wholly between its limits. One inside another isn't listed again.
- Where a track is only grazed, the stretches on each side can overlap. The plan then has nothing to
  color there, but a train that stands across the place still names the track.
- A verdict names the tracks that a train fouls, and not those that it only cuts off behind them.
- Outside a siding's limits, track is only drawn as clear if it blocks nothing.
- A close-up never gives an allowed track as a limit's reason. It gives the toe of the siding's
  switch only if no other track and no end margin sets the same limit.

## Sharing a siding
- A siding takes any number of trains if each has an `at`. Their names don't have to differ.
- A train between the limits is too close to another if there's less than the clearance between
  them, along the rails or between any two of their vehicles. So on a curve, where the inner corners
  come together, they need a little more than the clearance along the rails. Vehicles beyond an end
  of the siding count too, even those that aren't drawn.
- A train that's too close doesn't name what it blocks, or count against the amount to spare.
- The verdict names one other train: the first listed that's too close along the rails, or else the
  first whose vehicles are.
- The amount to spare is the usable length less all the trains that fit. It includes the room between
  them.
