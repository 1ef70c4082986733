// What the player has chosen to look at.
import ../rules/rider { daredevil_position }

pub table Overlay | label: Str {
  tracks          | "Tracks"
  ground          | "Packed ground"
  thrill          | "Thrill"
}

pub var overlay = Overlay.tracks

pub fn show(chosen: Overlay) { @overlay = chosen }

// The position in the queue of the rider whose line is picked out from the rest.
pub var spotlight: Int? = none

// The rider whose thrill is shown.
pub live featured = @spotlight else daredevil_position

pub fn toggle_spotlight(position: Int) {
  @spotlight = if @spotlight == position { none } else { position }
}
