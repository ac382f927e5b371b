// A plain version of how computers are shared, which takes one forecast at a time. It's for the
// random daemon's settings, and calls none of the library's code.

import /orders { RunId }
import ./settings { last_launch }

pub type Standing = urgent | early | behind | rerun

// A run that's under way, or a forecast that wants a computer.
pub data Entry { start: Moment, standing: Standing, run: RunId? }

pub fn standing(
  start: Moment,
  due: Moment,
  began: Moment,
  now: Moment,
  is_published: Bool,
) -> Standing {
  if not is_published and now >= last_launch(start) and began < due { return :urgent }
  if not is_published and now < last_launch(start) { return :early }
  if not is_published { :behind } else { :rerun }
}

fn is_ahead(entry: Entry, other: Entry) -> Bool {
  if entry.standing != other.standing { return Int(entry.standing) < Int(other.standing) }
  if entry.standing is :urgent | :early { return entry.start < other.start }
  entry.start > other.start
}

fn may_displace(entry: Entry, holder: Entry) -> Bool {
  match entry.standing {
    :urgent => holder.standing is not :urgent
    :early | :behind => holder.standing is :rerun
    :rerun => false
  }
}

pub data Rota {
  holders: List<Entry>,
  wanting: List<Entry>,
  // The running forecasts that would want a computer again, if they were displaced.
  returning: List<Entry>,
  displaced: List<RunId> = [],
  queue: List<Moment> = [],
}

pub fn Rota.share(edit self, computers: Int) {
  while @holders.size > computers { @displace_last() }
  while not @wanting.is_empty() {
    @wanting.sort_with(is_ahead)
    @holders.sort_with(is_ahead)
    entry = @wanting.remove(0)
    if @holders.size < computers {
      @holders.push(entry)
    } else if @holders.last() is some(last) and may_displace(entry, last) {
      @displace_last()
      @holders.push(entry)
    } else {
      @queue.push(entry.start)
    }
  }
}

fn Rota.displace_last(edit self) {
  @holders.sort_with(is_ahead)
  last = @holders.pop() else panic("there's no run")
  @displaced.push(last.run else panic("it was displaced before it began"))
  @wanting += @returning.filter(entry => entry.start == last.start)
}
