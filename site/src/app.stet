import ./views/masthead { Masthead }
import ./views/slope { Slope }

view Page() {
  <main class="game dark">
    <Masthead/>
    <Slope/>
  </main>
}
