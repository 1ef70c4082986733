// Chooses what's laid over the course, and says how to read it.
import ../rules/rider { queue }
import ../state/replay
import ../state/viewing { Overlay }

pub view Legend() {
  if replay.recording is not none {
    <div class="legend">
      <div class="segmented" role="group" aria-label="Overlay">
        for overlay in Overlay.all {
          <button
            class="small"
            aria-pressed={overlay == viewing.overlay}
            on.click={viewing.show(overlay)}
          >
            {overlay.label}
          </button>
        }
      </div>
      match viewing.overlay {
        :tracks => <p>"Morning"<span class="ramp hours"></span>"Evening"</p>
        :ground => <p>"Loose"<span class="ramp glaze"></span>"Fast"</p>
        :thrill => <p>"No thrill"<span class="ramp heat"></span>"Most"</p>
      }
      if viewing.overlay == :thrill {
        name = queue[viewing.featured].name
        <p>
          if replay.ended.has(viewing.featured) {
            "Where {name} earned thrill"
          } else {
            "Waiting for {name}'s run to end"
          }
        </p>
      } else if viewing.spotlight is some(position) and replay.ended.has(position) {
        <p><span class="bead"></span>"Where {queue[position].name} braked"</p>
      }
    </div>
  }
}
