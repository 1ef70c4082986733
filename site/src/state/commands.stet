// The keyboard shortcuts.
import widgets/shortcuts { Command }
import ./carving
import ./replay
import ./workshop

pub type Shortcut = play | skip | undo | redo | remove | cancel

pub const commands: List<Command<Shortcut>> = [
  Command { id: :play, label: "Send the riders, or pause", keys: "p" },
  Command { id: :skip, label: "Skip to sunset", keys: "s" },
  Command { id: :undo, label: "Undo", keys: "mod+z" },
  Command { id: :redo, label: "Redo", keys: "mod+shift+z" },
  Command { id: :remove, label: "Remove the selected bend", keys: "delete" },
  Command { id: :cancel, label: "Cancel a drag", keys: "escape" },
]

pub fn obey(shortcut: Shortcut) {
  match shortcut {
    :play => replay.play_or_pause()
    :skip => replay.skip_to_evening()
    :undo => workshop.step_back()
    :redo => workshop.step_forward()
    :remove => workshop.remove_selected()
    :cancel => carving.cancel()
  }
}
