// The volcano that's chosen, and the course that's being built on it.
import storage
import extra/undo
import ../picture/camera { Camera }
import ../rules/course { Bend, Course }
import ../rules/nudge { Nudge }
import ../rules/progress { Best, Progress }
import ../rules/track { survey }
import ../rules/volcano { Volcano }

// This tab's steps on a volcano, and the course that they left there.
type Edits { history: undo.History<Course>, latest: Course }

live saved = storage.slot("cinder-run", Progress {}, on.outside_change: forget_overtaken_edits())

pub var volcano = @saved.value.last_visited
pub live progress = @saved.value
pub live kept = @progress.course_on(@volcano)

// What a drag would make of the course. It's one step to undo once it's kept. Any other edit starts
// from `kept`, so that it can't save what the drag was only passing through.
var draft: Course? = none
var edits = Map<Volcano, Edits>()
var chosen_bend = 0

live history = @edits.get(@volcano)?.history else undo.History<Course>.new()

pub live course = @draft else @kept
pub live track = survey(@volcano.hill(), @course)
pub live camera = Camera(@volcano.hill())
pub live can_undo = @history.can_undo()
pub live can_redo = @history.can_redo()

// There's a selected bend whenever there are any.
pub live selected: Int? = if @course.bends.is_empty() {
  none
} else {
  min(@chosen_bend, @course.bends.size - 1)
}

pub fn visit(chosen: Volcano) {
  if chosen == @volcano { return }
  @volcano = chosen
  @saved.change(it => it.last_visited = chosen)
  @chosen_bend = 0
  @draft = none
}

// Undo would erase another tab's work, so a volcano's history ends when that tab changes its
// course.
fn forget_overtaken_edits() {
  @draft = none
  now = @progress
  @edits.retain((where_made, made) => made.latest == now.course_on(where_made))
}

fn save(changed: Course, steps: undo.History<Course>) {
  here = @volcano
  @edits[here] = Edits { history: steps, latest: changed }
  @saved.change(it => it.courses[here] = changed)
}

pub fn award(where_earned: Volcano, earned: Best) {
  @saved.change(it => it.award(where_earned, earned))
}

pub fn select(index: Size) { @chosen_bend = index }

pub fn try_out(changed: Course) {
  @draft = if changed == @kept { none } else { changed }
}

pub fn drop_draft() { @draft = none }

pub fn keep_draft() {
  changed = @draft.take() else return
  var steps = copy @history
  steps.record(@kept)
  save(changed, steps)
}

pub fn keep(changed: Course) {
  try_out(changed)
  keep_draft()
}

// Returns false if there's no room for it.
pub fn add(bend: Bend) -> Bool {
  var changed = copy @kept
  @chosen_bend = changed.add(bend) else return false
  keep(changed)
  true
}

pub fn move_by(index: Size, across: Int, down: Int) {
  bend = @kept.bends.get(index) else return
  var changed = copy @kept
  changed.move(index, bend.x + across, bend.y + down)
  keep(changed)
}

pub fn try_nudge(index: Size, advised: Nudge) {
  keep(advised.applied_to(@course.bends, index) else panic("the advice is for another course"))
}

pub fn remove_selected() {
  @draft = none
  var changed = copy @kept
  changed.remove(@selected else return)
  keep(changed)
}

pub fn step_back() {
  @draft = none
  var earlier = copy @kept, steps = copy @history
  if steps.undo(edit earlier) { save(earlier, steps) }
}

pub fn step_forward() {
  @draft = none
  var later = copy @kept, steps = copy @history
  if steps.redo(edit later) { save(later, steps) }
}
