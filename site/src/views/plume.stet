// Smoke that drifts from the crater. The style sheet moves it, so it costs no painting.
pub view Plume() {
  for puff in 0..6 {
    <span class="puff" aria-hidden="true" style.animation-delay="{-2.3 * F64(puff)}s"></span>
  }
}
