// The latest day on the hill. It's worked out in full when the hill opens, and then played back.
import ../rules/course { Course }
import ../rules/day { Day, send_down }
import ../rules/progress { earned_by }
import ../rules/rider { queue }
import ../rules/sled { ticks_per_second }
import ../rules/timetable { Stage, Timetable, schedule, stage_of }
import ../rules/volcano { Volcano }
import ./workshop

pub data Recording { volcano: Volcano, course: Course, day: Day, timetable: Timetable }

// The last day that was sent on a volcano, and the last one before it that had another course.
type Sent { last: Frozen<Recording>, before: Frozen<Recording>? }

var latest: Frozen<Recording>? = none
var sent = Map<Volcano, Sent>()
var playhead = 0.0
var wants_to_play = false
pub var pace = 2

pub live recording: Frozen<Recording>? = if @latest?.volcano == workshop.volcano {
  @latest
} else {
  none
}

// The day that the recording is compared with.
pub live earlier: Frozen<Recording>? = @sent.get(workshop.volcano)?.before

// Once the course has been changed, its old day stays on show as a guide, with every run over.
pub live is_current = @recording?.course == workshop.course
pub live is_outdated = @recording is not none and not @is_current
pub live end = @recording?.timetable.end else 0
pub live now = if @is_current { @playhead.to_int_clamped(0, @end) } else { @end }
pub live is_over = @recording is not none and @now == @end
pub live is_playing = @wants_to_play and @is_current and not @is_over

pub live stages: List<Stage> = List.filled_by(queue.size, position => {
  shown = @recording else return :waiting
  stage_of(shown.day.runs[position], shown.timetable.starts[position], @now)
})

pub live started = @stages.count(stage => stage is not :waiting)

// The positions in the queue of the riders whose runs are over.
pub live ended: List<Int> = List.filled_by(queue.size, i => i).filter(i => @stages[i] is :ended)

pub live minute = if @recording is some(shown) and @is_current {
  shown.timetable.minute_at(@now)
} else {
  timetable.starting_hour(0) * 60
}

task play {
  run while @is_playing

  var last_frame = await Window.next_frame()
  loop {
    frame = await Window.next_frame()

    // A hidden tab gets no frames, so a long gap counts as a short one.
    seconds = min(frame - last_frame, 100.0) / 1000.0
    last_frame = frame
    @playhead += seconds * F64(ticks_per_second * @pace)
  }
}

task award_stars {
  run while @is_over
  restart on @recording?.course

  shown = @recording else return
  workshop.award(shown.volcano, earned_by(shown.day.runs, shown.volcano))
}

// Starts a day on freshly raked cinders.
pub fn open_hill() {
  day = send_down(queue, workshop.track)
  timetable = schedule(day)
  fresh =
    Frozen.of(Recording { volcano: workshop.volcano, course: workshop.course, day, timetable })
  last = @sent.get(fresh.volcano)?.last
  before = if last?.course == fresh.course { @earlier } else { last }
  @sent[fresh.volcano] = Sent { last: fresh, before }
  @latest = fresh
  @playhead = 0.0
  @wants_to_play = true
}

pub fn play_or_pause() {
  if @is_current and not @is_over { @wants_to_play = not @wants_to_play } else { open_hill() }
}

pub fn skip_to_evening() {
  if not @is_current { open_hill() }
  seek(@end)
}

pub fn seek(tick: Int) {
  @wants_to_play = false
  @playhead = F64(tick)
}

pub fn change_pace() {
  @pace = if @pace == 4 { 1 } else { @pace * 2 }
}
