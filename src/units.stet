// Distances along a track are exact, so that no car is gained or lost by a rounding error. Only the
// geometry uses floats.

pub type Meters = Decimal(3)

// Rounds to the nearest millimeter.
pub fn to_meters(distance: F64) -> Meters {
  Meters.units((distance * 1000.0).round().to_int() else panic("a yard's distances are finite"))
}

// Returns the number as a person would write it, such as 12.5 for 12.500.
pub fn figure(distance: Meters) -> Text { distance.text().without_trailing_zeros() }

// A part of a track, with both of its ends. They're measured from the track's start.
pub data Span { start: Meters, end: Meters }

pub fn Span.length(self) -> Meters { @end - @start }

pub fn Span.middle(self) -> F64 { F64(@start + @end) / 2.0 }

pub fn Span.covers(self, other: Span) -> Bool { @start <= other.start and other.end <= @end }

expect to_meters(100.1 + 200.2) == 300.3
expect figure(12.5) == "12.5" and figure(100) == "100" and figure(0) == "0"
