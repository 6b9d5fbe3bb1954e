# Notes

## Open questions
- **May a train stand across a switch in the middle of its own siding?** The spec says that cars
  near a switch block the next track, so here it may not. Such a siding has several clear
  stretches, and its stopping limits and capacity are those of the longest.
- **Does a loop that fails to close have a capacity?** The spec asks for the capacity of every
  siding, so it gets one, for the rails as they lie. Its gap is shown beside it.
- **Is a centimeter fine enough?** On curves of about 100 m radius or less, a few millimeters of air
  to spare can count as a foul. That costs a few tenths of a meter where tracks graze, and a whole
  siding that curves beside another at just the least spacing. Searching to a millimeter gives that
  track back, but takes a minute or more for such a siding.
- **Should a clearance that's longer than a vehicle be refused?** It's accepted. If it's more than
  two or three times a siding's tightest radius, traffic that's only ahead counts as passing, and
  the siding has nowhere to stand.

## Rules that must always hold
1. A car or a locomotive that stands between the stopping limits leaves the clearance to anything
   that passes on another track, with the overhang of both on curves.
2. The stopping limits give away no usable track, beyond rounding.
3. A siding's capacity is the most whole cars that fit between its limits with the locomotives.
4. A train is marked as fitting only if all of it stands between the stopping limits.
5. Closing a loop changes the length of its one adjustable straight, and nothing else.
6. Track ends that fail to meet are shown with their gap, and are never bent together.

## Other rules
- Ends meet if they're within 5 mm and 0.01°. Even then, nothing is moved.
- An adjustable straight gets the length, to the millimeter and never below 0, that leaves the
  smallest gap. If it joins a switch in its own track, it has to come after that switch.
- A branch that its track fails to reach counts as a short running track, and can be fouled.
- The limits hold for both kinds of vehicle, even on a siding that allows for no locomotives. So where
  only a locomotive would foul, a stretch counts as far as it's too short to hold one.
- A passing vehicle is on a track while either bogie is. So it needs room behind a switch's toe, and
  runs straight off an open end. Track beyond that isn't known, and fouls nothing.
- The end margin is kept from an end that's beyond a siding's switch too, by the shortest way there.
- No passing vehicle goes beyond a buffer stop, on its own track or on the next.
- A track that comes back beside itself fouls itself. Traffic that's nearer by rail than half a
  circle of its tightest curve is only ahead or behind.
- Tracks that cross are on one level, and foul each other.
- Clearance is judged to the nearest millimeter. Sway and cant have to be included in it.
- Fouls are found to within a centimeter of air, on the safe side. Limits are then rounded inward to
  0.1 m.
- A clear stretch has to hold a car. One that begins where a locomotive would foul is only drawn as
  clear if it's the one that counts.
- A train's length is the sum of its vehicles' lengths, measured along the center line.
- A siding takes one train. Its locomotives are toward the siding's start, and without `at` it's
  drawn up to the far limit.
- No radius may be less than a vehicle's length, and no width or bogie spacing more than it.
- A piece's length or radius is at most 100 km, a coordinate 10,000 km, the clearance 10 m and a
  count 100,000. A vehicle's dimensions are from 1 to 100 m, and a switch's angle from 0.5° to 45°.
- A yard is refused if the switches within a vehicle's length of a track's end lead over 32 ways.
