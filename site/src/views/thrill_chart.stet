// One rider's thrill, with a bar for each bend's share of it.
import ../picture/hours { color_of }
import ../rules/rider { queue }
import ../rules/shares { gains_since, shares_of }
import ../state/replay { Recording }
import ../state/viewing
import ../state/workshop
import ./rider_key { RiderKey }

// A full bar is the largest share, but at least this, so that a point or two looks small.
const least_full_bar = 10

pub view ThrillChart() {
  <div class="thrill-chart">
    <RiderKey positions={List.filled_by(queue.size, i => i)}/>
    if replay.recording is some(shown) and replay.ended.has(viewing.featured) {
      <Shares shown={shown} position={viewing.featured}/>
    } else {
      <p class="empty">
        "{queue[viewing.featured].name}'s thrill will be shown here once the run is over."
      </p>
    }
  </div>
}

view Shares(shown: Recording, position: Int) {
  live shares = shares_on(shown, position)
  live gains =
    gains_since(replay.earlier.map(earlier => shares_on(earlier, position)) else [], @shares)

  run = shown.day.runs[position]
  goal = if run.rider.role == :daredevil { " of {shown.volcano.thrill_wanted}" } else { "" }
  full_bar = max(@shares.max() else 0, least_full_bar)

  <p class="total" role="status">"{run.rider.name}'s total: "<b>"{run.thrill}{goal}"</b></p>
  <div>
    for bend, share in @shares key bend {
      gain = @gains[bend]
      change = if gain == 0 { "" } else if gain > 0 { " (+{gain})" } else { " ({gain})" }

      // An old day's bends may since have moved or gone.
      <button
        class="plain bend"
        aria-label="Bend {bend + 1}: {share} thrill{change}"
        aria-pressed={replay.is_current and workshop.selected == bend}
        disabled={replay.is_outdated}
        on.click={workshop.select(bend)}
      >
        <span>"Bend {bend + 1}"</span>
        <span class="groove">
          <span
            class="fill"
            style.width="{100 * share / full_bar}%"
            style.background-color={color_of(position)}
          ></span>
        </span>
        <span class="share">
          <b>"{share}"</b>
          <span class={if gain > 0 { "gain" } else { "loss" }}>
            {change}
          </span>
        </span>
      </button>
    }
  </div>
}

fn shares_on(recording: Recording, position: Size) -> List<Int> {
  shares_of(recording.day.runs[position], recording.day.track)
}
