import icons { Icon }
import ../state/workshop
import ./help { HelpDialog }
import ./sharing { ShareDialog }

pub view Toolbar() {
  var is_sharing = false
  var is_helping = false

  live first_course = workshop.volcano.first_course()

  <div class="toolbar" role="group" aria-label="Course">
    <Tool label="Undo" disabled={not workshop.can_undo} on.click={workshop.step_back()}>
      <Icon name={icons.undo_2}/>
    </Tool>
    <Tool label="Redo" disabled={not workshop.can_redo} on.click={workshop.step_forward()}>
      <Icon name={icons.redo_2}/>
    </Tool>
    <Tool
      label="Start over"
      disabled={workshop.course == @first_course}
      on.click={workshop.keep(@first_course)}
    >
      <Icon name={icons.eraser}/>
    </Tool>
    <Tool label="Share" on.click={@is_sharing = true}><Icon name={icons.share_2}/></Tool>
    <Tool label="How to play" on.click={@is_helping = true}>
      <Icon name={icons.circle_question_mark}/>
    </Tool>
  </div>
  if @is_sharing { <ShareDialog on.close={@is_sharing = false}/> }
  if @is_helping { <HelpDialog on.close={@is_helping = false}/> }
}

view Tool(label: Str, children: view(), ...button) {
  <button class="ghost icon" aria-label={label} data-tip={label} ...>children()</button>
}
