// What the player has chosen to look at.

pub table Overlay | label: Str {
  tracks          | "Tracks"
  ground          | "Packed ground"
}

pub var overlay = Overlay.tracks

pub fn show(chosen: Overlay) { @overlay = chosen }

// The position in the queue of the rider whose line is picked out from the rest.
pub var spotlight: Int? = none

pub fn toggle_spotlight(position: Int) {
  @spotlight = if @spotlight == position { none } else { position }
}
