// A row of names in the riders' colors. Each picks its rider out.
import ../picture/hours { color_of }
import ../rules/rider { queue }
import ../state/viewing

pub view RiderKey(positions: [Int]) {
  <div class="key" role="group" aria-label="Pick out a rider">
    for position in positions {
      <button
        class="plain"
        style.color={color_of(position)}
        aria-pressed={viewing.spotlight == position}
        on.click={viewing.toggle_spotlight(position)}
      >
        {queue[position].name}
      </button>
    }
  </div>
}
