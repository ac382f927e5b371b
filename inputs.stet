// Describes the files that the daemon keeps. The library never sees their contents.

// A stretch of time that includes both of its ends.
pub data Span { from: Moment, to: Moment }

pub fn Span.contains(self, other: Span) -> Bool { @from <= other.from and other.to <= @to }

// The daemon's own number for a file.
pub type InputId = u64

// Where an input comes from. The daemon numbers its tide gauges and rivers as it likes.
pub type Source = sea_state | wind | gauge(u32) | river(u32)

pub data Input {
  id: InputId,
  source: Source,
  // The time of the newest observations behind it, from which its age is counted. That's a weather
  // run's analysis time, or a station's last reading. For a sea state, it's the `as_of` of the
  // oldest wind that drove the run that saved it. It's never the time that the file arrived.
  as_of: Moment,
  // The times that it has values for. For a sea state, those that a run can start from. Leave
  // out the starting hour of the run that saved it, or that forecast could be rerun from its own
  // output.
  covers: Span,
}

pub fn Input.is_sea_state_for(self, start: Moment) -> Bool {
  @source is :sea_state and @covers.from <= start <= @covers.to
}
