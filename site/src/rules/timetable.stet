// When each sled sets off in the replay of a day. Several are on the hill at once, but each is held
// at the gate for long enough that it never reaches ground that an earlier one has yet to pack.
import ./day { Day }
import ./run { Run }
import ./sled { ticks_per_second }

const headway = ticks_per_second * 5 / 2
const opening_hour = 8

// Times are in ticks since the hill opened. The day closes at `end`, just after the last run ends.
pub data Timetable { starts: List<Int>, end: Int }

pub type Stage = waiting | riding(tick: Int) | ended

pub fn schedule(day: Day) -> Timetable {
  claim result.starts.size == day.runs.size

  // A sled comes to a meter of the track only well after each earlier one was last there.
  claim every later in 0..day.runs.size {
    every earlier in 0..later { keeps_behind(day, result.starts, later, earlier) }
  }

  // The day doesn't close until every run has been shown to its end.
  claim every i, run in day.runs { stage_of(run, result.starts[i], result.end) == :ended }

  var starts = List<Int>(), end = 0

  // For each meter of the track, the time from which the next sled may be on it.
  var free_from = List.filled(day.track.stations.size, 0)
  for done, run in day.runs {
    invariant starts.size == done and free_from.size == day.track.stations.size

    // The sleds so far keep their distance, which is what the whole timetable has to do.
    invariant every later in 0..done {
      every earlier in 0..later { keeps_behind(day, starts, later, earlier) }
    }

    invariant every i in 0..done {
      every tick, sled in day.runs[i].trail {
        starts[i] + tick + headway <= free_from[day.track.meter_at(sled.along)]
      }
    }

    meters = run.trail.map(sled => day.track.meter_at(sled.along))
    var start = 0
    for tick, meter in meters {
      invariant start >= 0 and every past in 0..tick { free_from[meters[past]] <= start + past }

      start = max(start, free_from[meter] - tick)
    }

    for tick, meter in meters { free_from[meter] = start + tick + headway }

    starts.push(start)
    end = max(end, start + run.trail.size + ticks_per_second)
  }

  Timetable { starts, end }
}

// Wherever the two runs share a meter, the later sled is there at least 2.5 s after the earlier.
spec fn keeps_behind(day: Day, starts: [Int], later: Int, earlier: Int) -> Bool {
  require 0 <= earlier < later < starts.size <= day.runs.size

  every tick, sled in day.runs[later].trail {
    every leaders_tick, leader in day.runs[earlier].trail {
      if day.track.meter_at(sled.along) == day.track.meter_at(leader.along) {
        starts[later] + tick >= starts[earlier] + leaders_tick + 100
      }
    }
  }
}

pub fn stage_of(run: Run, start: Int, now: Int) -> Stage {
  if now < start { return :waiting }
  if now - start < run.trail.size - 1 { :riding(now - start) } else { :ended }
}

// The replay is a time-lapse, in which a rider sets off on each hour.
pub fn starting_hour(position: Int) -> Int { opening_hour + position }

// The time of day, in minutes since midnight.
pub fn Timetable.minute_at(self, now: Int) -> Int {
  latest = @starts.find_last_where(start => start <= now) else return opening_hour * 60
  next = @starts.get(latest + 1) else @end
  starting_hour(latest) * 60 + 60 * (now - @starts[latest]) / (next - @starts[latest])
}

pub fn clock_face(minute: Int) -> Text { "{minute / 60}:{(minute % 60).zero_pad(2)}" }
