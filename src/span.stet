// Times, and stretches of time.

// Microseconds. A record may hold any 64-bit time, so this is wide enough that shifting such times
// and adding them up can't overflow.
pub type Micros = i128

// The instants from `start` up to, but not including, `end`.
pub data Span { start: Micros, end: Micros } where start <= end

pub fn Span.length(self) -> Micros { @end - @start }

pub fn Span.plus(self, shift: Micros) -> Span { Span { start: @start + shift, end: @end + shift } }
