import widgets/shortcuts { Command }
import widgets/toasts { ToastList }
import widgets/tooltips { Tooltips }
import ./state/carving
import ./state/workshop
import ./views/bend_editor { BendEditor }
import ./views/legend { Legend }
import ./views/masthead { Masthead }
import ./views/records { Records }
import ./views/scoreboard { Scoreboard }
import ./views/slope { Slope }
import ./views/transport { Transport }

type Shortcut = undo | redo | remove | cancel

const commands: List<Command<Shortcut>> = [
  Command { id: :undo, label: "Undo", keys: "mod+z" },
  Command { id: :redo, label: "Redo", keys: "mod+shift+z" },
  Command { id: :remove, label: "Remove the selected bend", keys: "delete" },
  Command { id: :cancel, label: "Cancel a drag", keys: "escape" },
]

fn obey(shortcut: Shortcut) {
  match shortcut {
    :undo => workshop.step_back()
    :redo => workshop.step_forward()
    :remove => workshop.remove_selected()
    :cancel => carving.cancel()
  }
}

view Page() {
  var listener = shortcuts.Listener()

  <main class="game dark" on.keydown={if @listener.press(event, commands) is some(id) { obey(id) }}>
    <Masthead/>
    <div class="column"><div class="picture"><Slope/><Legend/></div><Transport/></div>
    <div class="column"><Scoreboard/><BendEditor/><Records/></div>
    <Tooltips/>
    <ToastList/>
  </main>
}
