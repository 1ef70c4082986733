// When each sled sets off in the replay of a day. Several are on the hill at once, but each is held
// at the gate for long enough that it never reaches ground that an earlier one has yet to pack.
import ./day { Day }
import ./run { Run }
import ./sled { ticks_per_second }

const headway = ticks_per_second * 5 / 2
const opening_hour = 8

// Times are in ticks since the hill opened. The day closes at `end`, just after the last run ends.
pub data Timetable { starts: List<Int>, end: Int }

pub type Stage = waiting | riding(tick: Int) | ended

pub fn schedule(day: Day) -> Timetable {
  var starts = List<Int>(), end = 0

  // For each meter of the track, the time from which the next sled may be on it.
  var free_from = List.filled(day.track.stations.size, 0)
  for run in day.runs {
    meters = run.trail.map(sled => day.track.meter_at(sled.along))
    var start = 0
    for tick, meter in meters { start = max(start, free_from[meter] - tick) }
    for tick, meter in meters { free_from[meter] = start + tick + headway }
    starts.push(start)
    end = max(end, start + run.trail.size + ticks_per_second)
  }

  Timetable { starts, end }
}

pub fn stage_of(run: Run, start: Int, now: Int) -> Stage {
  if now < start { return :waiting }
  if now - start < run.trail.size - 1 { :riding(now - start) } else { :ended }
}

// The replay is a time-lapse, in which a rider sets off on each hour.
pub fn starting_hour(position: Int) -> Int { opening_hour + position }

// The time of day, in minutes since midnight.
pub fn Timetable.minute_at(self, now: Int) -> Int {
  latest = @starts.find_last_where(start => start <= now) else return opening_hour * 60
  next = @starts.get(latest + 1) else @end
  starting_hour(latest) * 60 + 60 * (now - @starts[latest]) / (next - @starts[latest])
}

pub fn clock_face(minute: Int) -> Text { "{minute / 60}:{(minute % 60).zero_pad(2)}" }
