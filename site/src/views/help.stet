import widgets/dialog { Dialog }
import widgets/shortcuts
import ../state/commands { commands }

pub view HelpDialog(on.close) {
  <Dialog aria-label="How to play" style.width="40rem" on.close={on.close()}>
    <div class="stack">
      <h2 tabindex="-1" autofocus>"How to play"</h2>
      <p>
        "Carve one run that brings the timid beginners, Pip and Mo, to the bottom, and still thrills Bruno, the heavy daredevil who goes last."
      </p>
      <ul>
        <li>
          <b>"Sleds pack the cinders. "</b>
          "Pip has loose, slow ground. By Bruno's turn the line is fast. Each day starts freshly raked."
        </li>
        <li>
          <b>"Tilt holds a fast sled. "</b>"But a slow one slides off the inside of a steep bank."
        </li>
        <li>
          <b>"Width forgives a skid. "</b>"But it's less of a thrill, and spreads the packing out."
        </li>
        <li><b>"Long crossings are flat. "</b>"They slow everyone, and Pip may stall on one."</li>
        <li><b>"Riders brake by their own nerve, "</b>"and only for what they can see ahead."</li>
        <li>
          <b>"Thrill comes from fast, hard cornering. "</b>
          "The Thrill tab has each bend's share, for Bruno or the rider you pick, and its gain or loss since the last different course that you sent. Click a bar to select its bend. The hill's Thrill view draws that rider's line, brighter the faster it earned."
        </li>
        <li>
          <b>"If Bruno wants more, "</b>
          "the advice names the small change that gives him most, with everyone who finished still finishing. “Try it” makes the change, and then you send the riders. Undo takes it back."
        </li>
        <li>
          <b>"If a rider goes over an edge, "</b>
          "the advice names the nearest tilt that cures it, and the least greater width, if there are any. It doesn't try narrowing, or both sliders together."
        </li>
        <li>
          <b>"If a bend needs moving, "</b>
          "after a stall, or a spill that neither tilting nor widening cures by itself, the advice names the 2 m move that gets that rider closest to the finish, if one will do. “Try it” moves the bend."
        </li>
      </ul>
      <p class="muted">
        "A finger draws only after you press “Draw”, under the hill. That lasts for one stroke, or until you press it again. Otherwise a swipe scrolls and a pinch zooms, and neither changes the course. Tapping to add a bend and dragging a number need no button, and nor does a mouse."
      </p>
      <p class="muted">
        "The arrow keys move a bend whose number has the focus, and Shift moves it further."
      </p>
      <shortcuts.Sheet commands={commands}/>
      <button class="primary" on.click={on.close()}>"Got it"</button>
    </div>
  </Dialog>
}
