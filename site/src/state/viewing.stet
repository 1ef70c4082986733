// What the player has chosen to look at.

pub table Overlay | label: Str {
  tracks          | "Tracks"
  ground          | "Packed ground"
}

pub var overlay = Overlay.tracks

pub fn show(chosen: Overlay) { @overlay = chosen }
