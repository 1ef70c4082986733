import widgets/tooltips { Tooltips }
import ./views/bend_editor { BendEditor }
import ./views/masthead { Masthead }
import ./views/slope { Slope }

view Page() {
  <main class="game dark">
    <Masthead/>
    <div class="column"><Slope/></div>
    <div class="column"><BendEditor/></div>
    <Tooltips/>
  </main>
}
