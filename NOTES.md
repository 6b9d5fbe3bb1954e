# Notes

## Open questions
- **May a train stand across a switch in the middle of its own siding?** The spec says that cars
  near a switch block the next track, so here it may not. Such a siding has several clear
  stretches, and its stopping limits and capacity are those of the longest.
- **Does a loop that fails to close have a capacity?** The spec asks for the capacity of every
  siding, so it gets one, for the rails as they lie. Its gap is shown beside it.

## Rules that must always hold
1. A car or a locomotive that stands between the stopping limits leaves the clearance to anything
   that passes on another track, with the overhang of both on curves.
2. The stopping limits give away no usable track, beyond rounding.
3. A siding's capacity is the most whole cars that fit between its limits with the locomotives.
4. A train is marked as fitting only if all of it stands between the stopping limits.
5. Closing a loop changes the length of its one adjustable straight, and nothing else.
6. Track ends that fail to meet are shown with their gap, and are never bent together.
