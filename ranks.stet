// Says which forecasts and runs come first when there aren't computers enough for all.

import ./timetable { Timetable }

// From first to last.
pub type Group =
  | urgent  // It's unpublished, its last launch has come, and its run begins before it's due.
  | early   // It's unpublished, and its last launch hasn't come.
  | behind  // It's unpublished, and neither of those.
  | rerun

// `began` is when the forecast's run began, or `now` if it has none.
pub fn group(
  timetable: Timetable,
  start: Moment,
  began: Moment,
  now: Moment,
  is_published: Bool,
) -> Group {
  if is_published { return :rerun }
  if now < timetable.last_launch(start) { return :early }
  if began < timetable.due(start) { :urgent } else { :behind }
}

// The lowest comes first. No two periods have the same rank.
pub type Rank = (Int, Int)

// Forecasts that aren't yet due go by their deadlines. Of the others, the latest is of most use.
pub fn Group.rank(self, start: Moment) -> Rank {
  match self {
    :urgent | :early => (Int(self), start.micros())
    :behind | :rerun => (Int(self), -start.micros())
  }
}

pub table may_displace(wanting: Group, running: Group) -> Bool {
  :urgent           | :early or :behind or :rerun => true
  :early or :behind | :rerun                      => true
  _                 | _                           => false
}
