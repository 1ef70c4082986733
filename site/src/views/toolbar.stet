import icons { Icon }
import ../state/workshop

pub view Toolbar() {
  <div class="toolbar" role="group" aria-label="Course">
    <button
      class="ghost icon"
      aria-label="Undo"
      data-tip="Undo"
      disabled={not workshop.can_undo}
      on.click={workshop.step_back()}
    >
      <Icon name={icons.undo_2}/>
    </button>
    <button
      class="ghost icon"
      aria-label="Redo"
      data-tip="Redo"
      disabled={not workshop.can_redo}
      on.click={workshop.step_forward()}
    >
      <Icon name={icons.redo_2}/>
    </button>
    <button
      class="ghost icon"
      aria-label="Start over"
      data-tip="Start over"
      disabled={workshop.course == workshop.volcano.first_course()}
      on.click={workshop.keep(workshop.volcano.first_course())}
    >
      <Icon name={icons.eraser}/>
    </button>
  </div>
}
