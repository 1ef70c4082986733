import site
import widgets/dialog { ConfirmDialog }
import widgets/shortcuts
import widgets/toasts { ToastList }
import widgets/tooltips { Tooltips }
import ./state/carving
import ./state/commands { commands, obey }
import ./state/workshop
import ./views/bend_editor { BendEditor }
import ./views/legend { Legend }
import ./views/masthead { Masthead }
import ./views/records { Records }
import ./views/scoreboard { Scoreboard }
import ./views/sharing
import ./views/slope { Slope }
import ./views/transport { Transport }

const config = site.Config { wasm: ["site/src/rules/advice_wasm"] }

// A drag is saved when it's let go, and by nothing that happens on the way.
claim never uses workshop.keep_draft except [carving.release, workshop.keep]

task arrive { sharing.open_link() }

view Page() {
  var listener = shortcuts.Listener()

  <main class="game dark" on.keydown={if @listener.press(event, commands) is some(id) { obey(id) }}>
    <Masthead/>
    <div class="column hillside">
      <div class="picture"><Slope/><Legend/></div>
      <Transport/>
    </div>
    <div class="column"><Scoreboard/><BendEditor/><Records/></div>
    <Tooltips/>
    <ToastList/>
    <ConfirmDialog/>
  </main>
}
