import ../rules/volcano { Volcano }
import ../state/workshop
import ./toolbar { Toolbar }

pub view Masthead() {
  <header>
    <h1>"Banking the " <em>"Cinder Run"</em></h1>
    <div class="segmented" role="group" aria-label="Volcano">
      for volcano in Volcano.all {
        <button
          aria-label={volcano.title}
          aria-pressed={volcano == workshop.volcano}
          on.click={workshop.visit(volcano)}
        >
          {volcano.title}
          <Stars count={workshop.progress.best_on(volcano).stars}/>
        </button>
      }
    </div>
    <Toolbar/>
  </header>
}

view Stars(count: Int) {
  <span class="stars" role="img" aria-label="{count} of 3 stars">
    <span class="earned">{"★".repeat(count)}</span>{"★".repeat(3 - count)}
  </span>
}
