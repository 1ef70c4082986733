import ./views/slope { Slope }

view Page() {
  <main class="game dark">
    <h1>"Banking the Cinder Run"</h1>
    <Slope/>
  </main>
}
