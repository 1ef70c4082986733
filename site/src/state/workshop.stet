// The volcano that's chosen, and the course that's being built on it.
import storage
import extra/undo
import ../picture/camera { Camera }
import ../rules/course { Bend, Course }
import ../rules/progress { Best, Progress }
import ../rules/track { survey }
import ../rules/volcano { Volcano }

// Undo would erase another tab's work, so its history ends when that tab saves.
live saved = storage.slot("cinder-run", Progress {}, on.outside_change: forget_history())

pub var volcano = @saved.value.last_visited
pub live progress = @saved.value
pub live kept = @progress.course_on(@volcano)

// A change that's still being made, as during a drag. It's one step to undo once it's kept.
var draft: Course? = none
var history = undo.History<Course>.new()
var chosen_bend = 0

pub live course = @draft else @kept
pub live track = survey(@volcano.hill(), @course)
pub live camera = Camera(@volcano.hill())
pub live can_undo = @history.can_undo()
pub live can_redo = @history.can_redo()

// There's a selected bend whenever there are any.
pub live selected: Int? = if @course.bends.is_empty() {
  none
} else {
  min(@chosen_bend, @course.bends.size - 1)
}

pub fn visit(chosen: Volcano) {
  if chosen == @volcano { return }
  @volcano = chosen
  @saved.change(it => it.last_visited = chosen)
  @chosen_bend = 0
  forget_history()
}

fn forget_history() {
  @draft = none
  @history.clear()
}

fn save(changed: Course) {
  here = @volcano
  @saved.change(it => it.courses[here] = changed)
}

pub fn award(where_earned: Volcano, earned: Best) {
  @saved.change(it => it.award(where_earned, earned))
}

pub fn select(index: Size) { @chosen_bend = index }

pub fn try_out(changed: Course) {
  @draft = if changed == @kept { none } else { changed }
}

pub fn drop_draft() { @draft = none }

pub fn keep_draft() {
  changed = @draft.take() else return
  @history.record(@kept)
  save(changed)
}

pub fn keep(changed: Course) {
  try_out(changed)
  keep_draft()
}

// Returns false if there's no room for it.
pub fn add(bend: Bend) -> Bool {
  var changed = copy @course
  @chosen_bend = changed.add(bend) else return false
  keep(changed)
  true
}

pub fn nudge(index: Size, across: Int, down: Int) {
  var changed = copy @course
  changed.move(index, changed.bends[index].x + across, changed.bends[index].y + down)
  keep(changed)
}

pub fn remove_selected() {
  var changed = copy @course
  changed.remove(@selected else return)
  keep(changed)
}

pub fn step_back() {
  @draft = none
  var earlier = copy @kept
  if @history.undo(edit earlier) { save(earlier) }
}

pub fn step_forward() {
  @draft = none
  var later = copy @kept
  if @history.redo(edit later) { save(later) }
}
