@import "stet/look";

@palette { color: #ff8a3d; gray: warm }

:root {
  --font-heading: "Iowan Old Style", Palatino, Georgia, "Liberation Serif", serif;
  --font-size: 14px;
  --ember: #ff9a52;
  --gold: #ffd24d;
  --bad: #ff7a85;
}

/* The picture is as large as the window's height allows, with the panel beside it. */
.game {
  display: grid;
  grid-template-columns: minmax(0, max(480px, (100dvh - 136px) * 10 / 9)) clamp(360px, 36vw, 460px);
  justify-content: center;
  align-items: start;
  gap: 12px 20px;
  padding: 12px 20px;
}

/* The hill stays in view while a short window scrolls through the riders, unless that would hold
   its controls out of sight. */
@media (min-width: 861px) and (min-height: 550px) {
  .hillside {
    position: sticky;
    top: 12px;
  }
}

@media (max-width: 860px) {
  .game {
    grid-template-columns: minmax(0, 1fr);
    padding: 12px;
  }
}

.column {
  display: grid;
  grid-template-columns: minmax(0, 1fr);
  gap: 10px;
}

.panel {
  display: grid;
  grid-template-columns: minmax(0, 1fr);
  gap: 6px;
  padding: 10px 14px;
  border: 1px solid #ffffff12;
  border-radius: 14px;
  outline: none;
  background: #231a18;
}

.panel h2 { font-size: 1.1rem }
.panel h2, .panel p { margin: 0 }
.picture { position: relative; container-type: inline-size }
.toolbar { display: flex }
.cross-section { border-radius: 8px }
