// The width and the tilt of the selected bend.
import icons { Icon }
import ../rules/course { Bend, Tilt, Width, least_tilt, most_tilt, narrowest, widest }
import ../rules/track { is_outside_on_left }
import ../state/carving
import ../state/workshop
import ./cross_section { CrossSection }

pub view BendEditor() {
  <section class="panel" aria-label="Bends" tabindex="-1">
    if workshop.selected is some(selected) {
      <div class="bar">
        <h2>"Bend"</h2>
        for index in 0..workshop.course.bends.size {
          <button
            class="plain chip"
            aria-label="Edit bend {index + 1}"
            aria-pressed={index == selected}
            on.click={workshop.select(index)}
          >
            "{index + 1}"
          </button>
        }
        <div class="end">
          <AddButton/>
          <button class="ghost small" on.click={workshop.remove_selected()}>
            <Icon name={icons.trash_2}/>"Remove"
          </button>
        </div>
      </div>
      <Sliders index={selected} bend={workshop.course.bends[selected]}/>
    } else {
      <div class="bar"><h2>"No bends yet"</h2><div class="end"><AddButton/></div></div>
    }
    <p class="muted">
      "Drag on the slope to draw, click it to add a bend, or drag a number. A finger draws only after you press Draw, for one stroke. Swipes scroll."
    </p>
  </section>
}

// The new bend's number gets the focus, so that the arrow keys can move it.
view AddButton() {
  live spare = workshop.course.spare_bend()

  fn add() {
    if @spare is some(bend) and workshop.add(bend) and workshop.selected is some(index) {
      Window.focus("bend-{index}")
    }
  }

  <button class="ghost small" aria-label="Add a bend" disabled={@spare is none} on.click={add()}>
    <Icon name={icons.plus}/>"Add"
  </button>
}

view Sliders(index: Int, bend: Bend) {
  fn reshape(width: Int, tilt: Int) {
    carving.slide(index, Width.of(width) else return, Tilt.of(tilt) else return)
  }

  fn hold(event: PointerEvent) {
    if event.button == 0 { carving.hold_slider(event.id) }
  }

  <div class="shape">
    <CrossSection bend={bend} is_outside_on_left={is_outside_on_left(workshop.course, index)}/>
    <div class="sliders">
      <label for="width">"Width"</label>
      <input
        id="width"
        type="range"
        min={narrowest}
        max={widest}
        value={Int(bend.width)}
        on.pointerdown={hold(event)}
        on.input={reshape(value, bend.tilt)}
      />
      <output for="width">"{bend.width} m"</output>
      <label for="tilt">"Tilt"</label>
      <input
        id="tilt"
        type="range"
        min={least_tilt}
        max={most_tilt}
        value={Int(bend.tilt)}
        on.pointerdown={hold(event)}
        on.input={reshape(bend.width, value)}
      />
      <output for="tilt">"{bend.tilt}°"</output>
    </div>
  </div>
}
