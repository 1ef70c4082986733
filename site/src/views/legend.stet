// Chooses what's laid over the course, and says how to read it.
import ../state/replay
import ../state/viewing { Overlay }

pub view Legend() {
  if replay.recording is not none {
    <div class="legend">
      <div class="segmented" role="group" aria-label="Overlay">
        for overlay in Overlay.all {
          <button
            class="small"
            aria-pressed={overlay == viewing.overlay}
            on.click={viewing.show(overlay)}
          >
            {overlay.label}
          </button>
        }
      </div>
      match viewing.overlay {
        :tracks => <p>"Morning"<span class="ramp hours"></span>"Evening"</p>
        :ground => <p>"Loose"<span class="ramp glaze"></span>"Fast"</p>
      }
    </div>
  }
}
