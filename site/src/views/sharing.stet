// Sending a course to a friend, and opening one that was sent.
import browser
import router
import widgets/dialog { Dialog }
import widgets/toasts
import ../rules/link
import ../state/workshop

// The address is tidied first, so that a reload doesn't open the link again over newer work.
pub action open_link() {
  skip if running

  code = router.query("run") else return
  router.replace("/")
  (volcano, course) = link.read_code(code) else {
    toasts.show("That link's course is damaged, so here's your own.", kind: :error)
    return
  }

  own = workshop.progress.course_on(volcano)
  if own != course and own != volcano.first_course() {
    detail = "It takes the place of your own course on {volcano.title}."
    is_wanted = await dialog.confirm(
      "Open the shared course?",
      detail: detail,
      accept: "Open it",
      decline: "Keep mine",
    )
    if not is_wanted { return }
  }

  workshop.visit(volcano)
  workshop.keep(course)
}

pub view ShareDialog(on.close) {
  var origin = window.location.origin
  var notice = ""

  live address = "{@origin}/?run={link.code_for(workshop.volcano, workshop.course)}"

  action copy_link() {
    skip if running

    is_copied = await Clipboard.write(@address)
    @notice = if is_copied {
      "Copied."
    } else {
      "This browser wouldn't copy it, so select it above."
    }
  }

  <Dialog aria-label="Share this course" on.close={on.close()}>
    <div class="stack">
      <h2>"Share this course"</h2>
      <label>
        "Anyone who opens this link can ride it" <input id="link" readonly value={@address}/>
      </label>
      <div class="row">
        <button class="primary" autofocus on.click={copy_link()}>"Copy the link"</button>
        <button on.click={on.close()}>"Close"</button>
        <span role="status">{@notice}</span>
      </div>
    </div>
  </Dialog>
}
