import ../rules/volcano { Volcano }
import ../state/workshop
import ./toolbar { Toolbar }

pub view Masthead() {
  <header>
    <h1>"Banking the " <em>"Cinder Run"</em></h1>
    <div class="segmented" role="group" aria-label="Volcano">
      for volcano in Volcano.all {
        <button aria-pressed={volcano == workshop.volcano} on.click={workshop.visit(volcano)}>
          {volcano.title}
        </button>
      }
    </div>
    <Toolbar/>
  </header>
}
